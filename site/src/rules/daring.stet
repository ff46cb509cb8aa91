// Dares in play: when one is won, and when the next is set.
part of game

// The walker can be on a flag for less than two frames, so this is done every millisecond.
fn Game.judge_dare(edit self, edit events: List<Event>) {
  walker = @world.walker
  @dare.end_try_on_mishap(walker, @world.country, @giggle.is_running())

  // Until a jump is judged, nobody knows whether the run still stands.
  if @underfoot_ms is not none { return }

  if @dare.is_done(walker, @world.country, @streak) {
    ribbon = Ribbon { number: @dare.number, word: @dare.goal.emblem() }
    @ribbons.push(ribbon)
    @dare = set_dare(ribbon.number + 1, @world, @found)
    events.push(:won(ribbon))
  } else {
    @dare.begin_try_on_flag(walker, @streak)
  }
}

pub fn Game.swap_dare(edit self) { @dare = @dare.another(@world, @found) }
