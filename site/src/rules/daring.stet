// Dares in play: when one is won, and when the next is set.
part of game

// What's true in the middle of a frame may not be at its end, so this is done every millisecond.
fn Game.judge_dare(edit self, edit events: List<Event>) {
  spec before = old self
  claim identical(self, Game { ..before, dare: @dare, ribbons: @ribbons })
  claim if before.has_earned_ribbon() {
    @has_next_dare(before)
      and @dare.goal.is_well_chosen(@dare.number, @world.walker, @world.country, @found, none)
  } else {
    @has_same_dare(before) and @dare.attempt == before.attempt_due()
  }

  claim every event in old events { events.has(event) }

  walker = @world.walker
  @dare.end_try_on_mishap(walker, @world.country, @giggle.is_running())

  // Until a jump is judged, nobody knows whether the run still stands.
  if @underfoot_ms is not none { return }

  if @dare.is_done(walker, @world.country, @streak) {
    ribbon = Ribbon { number: @dare.number, word: @dare.goal.emblem() }
    @ribbons.push(ribbon)
    @dare = set_dare(ribbon.number + 1, @world, @found)
    events.push(:won(ribbon))
  } else {
    @dare.begin_try_on_flag(walker, @streak)
  }
}

pub fn Game.swap_dare(edit self) {
  claim identical(self, Game { ..old self, dare: @dare })
  claim @dare.number == old @dare.number and @dare.attempt == :untried
  claim @dare.goal.is_well_chosen(
    @dare.number,
    @world.walker,
    @world.country,
    @found,
    old @dare.goal,
  )

  @dare = @dare.another(@world, @found)
}

// The walker has the run that the dare needs, and no jump waits to be judged.
spec fn Game.has_the_run(self) -> Bool {
  @underfoot_ms is none and @streak >= min(2 * @dare.number, 14)
}

spec fn Game.is_on_course(self) -> Bool {
  is_bay(@world.country, @world.walker) and not @giggle.is_running()
}

spec fn Game.has_earned_ribbon(self) -> Bool {
  match @dare.goal {
    :stand(flag, word) =>
      @world.walker == flag and @world.country.word_at(flag) == word and @has_the_run()
    :cross(_, _) =>
      @dare.attempt == :under_way(@world.walker) and @is_on_course() and @underfoot_ms is none
  }
}

// What becomes of the try at this moment.
spec fn Game.attempt_due(self) -> Attempt {
  is_trying = @dare.attempt is :under_way(_)
  if is_trying and @is_on_course() { return @dare.attempt }
  if @dare.goal is :cross(west, east) and @has_the_run() {
    if @world.walker == west { return :under_way(east) }
    if @world.walker == east { return :under_way(west) }
  }

  if not is_trying { return @dare.attempt }
  :ended(if is_bay(@world.country, @world.walker) { :tripped } else { :strayed })
}

pub spec fn Game.has_same_dare(self, before: Game) -> Bool {
  @ribbons == before.ribbons
    and @dare.number == before.dare.number
    and @dare.goal == before.dare.goal
}

pub spec fn Game.has_next_dare(self, before: Game) -> Bool {
  word = if before.dare.goal is :stand(_, named) { named } else { Word.bay }
  @ribbons == before.ribbons + [Ribbon { number: before.dare.number, word }]
    and @dare.number == before.dare.number + 1
    and @dare.attempt == :untried
}

// A frame wins one dare at most, and leaves none that's been earned unwon.
pub spec fn Game.has_dared_fairly(self, before: Game, ms: Int) -> Bool {
  if @dare.number != before.dare.number {
    steps_left = if @world.walker == before.world.walker { 1 } else { 0 }
    @has_next_dare(before)
      and @world.walker.paces_to(@dare.goal.nearer_flag(@world.walker)) >= 19 + steps_left
  } else {
    @has_same_dare(before) and (ms == 0 or not @has_earned_ribbon())
  }
}

// A try is under way. If the walker has got to its finish, it's only waiting for a jump to be
// judged, which will be before they can take another step.
pub spec fn Game.is_crossing_to(self, finish: Spot) -> Bool {
  @dare.goal is :cross(_, _)
    and @dare.attempt == :under_way(finish)
    and @is_on_course()
    and (@world.walker != finish or 0 < @ms_to_verdict() < @stride.left())
}

pub spec fn Game.ms_to_verdict(self) -> Int { grace_ms - (@underfoot_ms else grace_ms) }

// Only a win, a trip or a step off the bay ends a try, and nobody walks past the finish.
pub spec fn Game.has_kept_try(self, before: Game, ms: Int) -> Bool {
  every finish: Spot {
    if before.is_crossing_to(finish)
        and @dare.number == before.dare.number
        and not @giggle.is_running() {
      (@is_crossing_to(finish) or not is_bay(before.world.country, @world.walker))
        and (before.world.walker != finish
          or (@world.walker == finish and @ms_to_verdict() == before.ms_to_verdict() - ms))
    }
  }
}
