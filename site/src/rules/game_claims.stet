// The terms in which game.stet's claims are written. Most say what may happen in one frame.
part of game

// The chant's notice: a line is there for at least this long before it lands. That's five ticks at
// full speed, and longer than any frame.
pub const notice_ms = 125

// This game is what `before` may have become in `ms`, which is no longer than notice_ms.
pub spec fn Game.follows(self, before: Game, ms: Int) -> Bool {
  @has_kept_time(before, ms)
    and @has_kept_stride(before, ms)
    and @has_swept_land(before)
    and @has_swept_companion(before, ms)
}

pub spec fn Game.ticks_since(self, before: Game) -> Int {
  ticks = @world.tick - before.world.tick
  if ticks >= 0 { ticks } else { ticks + ticks_in_pass }
}

// A rope always changes the companion as it comes underfoot, and nothing else does.
pub spec fn Game.has_met_rope_since(self, before: Game) -> Bool {
  @world.companion != before.world.companion
}

// A clean jump can shorten the tick that's under way, so this much of it may already be used up.
spec fn Game.head_start_ms(self) -> Int { min(@since_tick_ms, shortest_tick_ms - 1) }

// A rope came underfoot `ms` ago. If the next one's pass has begun, or its drop, that was since.
spec fn Game.is_far_from_next_rope(self, ms: Int) -> Bool {
  if @drop_tick_ms is some(length) {
    length == longest_drop_tick_ms
      and @since_tick_ms < length
      and (@world.tick - aimed_tick) * longest_drop_tick_ms + @since_tick_ms < ms
  } else {
    @world.has_passed or @world.tick * shortest_tick_ms + @head_start_ms() < ms
  }
}

spec fn Game.is_in_same_sweep(self, before: Game) -> Bool {
  aimed_tick <= before.world.tick <= @world.tick
}

// No tick has been shorter than the shortest.
spec fn Game.has_kept_time(self, before: Game, ms: Int) -> Bool {
  @ticks_since(before) * shortest_tick_ms + @head_start_ms() <= before.head_start_ms() + ms
}

// Over one millisecond, outside a giggle, a tick comes just when it has lasted as long as the run
// says, or the call if the rope is dropping.
spec fn Game.has_kept_tempo(self, before: Game) -> Bool {
  lasted = before.since_tick_ms + 1
  if before.giggle.left() > 1 {
    @ticks_since(before) == 0 and @since_tick_ms == before.since_tick_ms
  } else if lasted < (before.drop_tick_ms else tick_ms(before.streak)) {
    @ticks_since(before) == 0 and @since_tick_ms == lasted
  } else {
    @ticks_since(before) == 1 and @since_tick_ms == 0
  }
}

// There's no new step until the last one is over.
spec fn Game.has_kept_stride(self, before: Game, ms: Int) -> Bool {
  before.stride.left() <= ms
    or (@world.walker == before.world.walker and @stride.left() == before.stride.left() - ms)
}

// The rows that those ticks reach have become their rhymes, and no other place has changed.
spec fn Game.has_swept_land(self, before: Game) -> Bool {
  (not @is_in_same_sweep(before) or @world.swath == before.world.swath) and every spot: Spot {
    @world.country.word_at(spot) == before.world.word_after(@ticks_since(before), spot)
  }
}

// The companion has changed once at most, and only by a rope that the walker was known to risk.
spec fn Game.has_swept_companion(self, before: Game, ms: Int) -> Bool {
  was = before.world
  if @has_met_rope_since(before) {
    @world.companion == was.companion.rhyme(was.swath.rope)
      and was.may_meet
      and not was.has_passed
      and was.tick + @ticks_since(before) >= first_sweeping_tick
      and (was.swath.covers(was.walker) or before.stride.left() <= ms)
      and (@world.has_passed or not @is_in_same_sweep(before))
  } else if @world.has_passed or not @is_in_same_sweep(before) {
    true
  } else if was.has_passed {
    false
  } else {
    // A walker who has only just stepped toward a wide rope has no time for a second step.
    was.may_meet
      or not @world.may_meet
      or (not @world.swath.covers(@world.walker) and @stride.left() > notice_ms - ms)
  }
}

spec fn Timer.left(self) -> Int { max(@length - @spent, 0) }

// The run moves only for a rope that has come underfoot, and each such rope is judged once. Nobody
// trips before its hundredth millisecond there.
pub spec fn Game.has_judged_fairly(self, before: Game, ms: Int) -> Bool {
  if before.underfoot_ms is none and not @has_met_rope_since(before) {
    @streak == before.streak
      and @underfoot_ms is none
      and @giggle.left() == max(before.giggle.left() - ms, 0)
  } else if @underfoot_ms is some(waited) {
    @streak == before.streak
      and (if before.underfoot_ms is some(earlier) { waited == earlier + ms } else { waited <= ms })
      and (ms == 0 or not @is_in_air())
  } else if @giggle.is_running() {
    @streak == 0
      and not @is_in_air()
      and @giggle.left() >= giggle_ms - ms
      and (before.underfoot_ms else 0) + ms >= 100
  } else {
    @streak == before.streak + 1 and before.is_in_air()
  }
}

// A hop on cue holds the walker up for just as long as that rope has yet to go by, and nothing else
// holds them up.
pub spec fn Game.has_held_up(self, before: Game) -> Bool {
  if not before.is_held_up { return not @is_held_up }
  @is_held_up == (@world.tick >= before.world.tick and not @world.has_passed)
    and not @giggle.is_running()
    and (@is_steady() or not @has_met_rope_since(before))
    and @run_if_clean() == before.run_if_clean() + (if @has_met_rope_since(before) { 1 } else { 0 })
}

// The run, counting a jump that waits to be judged.
pub spec fn Game.run_if_clean(self) -> Int {
  @streak + (if @underfoot_ms is none { 0 } else { 1 })
}

// The walker has stayed put, or has just taken one step that was asked for.
pub spec fn Game.has_walked(self, before: Game, ms: Int, ways: [Way]) -> Bool {
  @world.walker == before.world.walker
    or (@stride.left() > notice_ms - ms
      and any way in ways { @world.walker.is_beside(before.world.walker, way) })
}

// Each place that has changed is among the events, which is how it comes to be saved.
pub spec fn Game.has_reported(self, before: Game, events: [Event]) -> Bool {
  every spot: Spot {
    was = before.world.country.word_at(spot)
    @world.country.word_at(spot) == was or events.has(:brushed(spot, was))
  }
}

// The next tick has come or is `ms` nearer, and so is the next step.
pub spec fn Game.has_moved_on(self, before: Game, ms: Int, ways: [Way]) -> Bool {
  (@ticks_since(before) > 0 or @longest_lull() <= before.longest_lull() - ms)
    and (@world.walker != before.world.walker or @is_nearer_a_step(before, ms, ways))
}

spec fn Game.is_nearer_a_step(self, before: Game, ms: Int, ways: [Way]) -> Bool {
  every way in ways {
    every ahead: Spot {
      if ahead.is_beside(@world.walker, way) {
        @longest_wait(ahead) <= before.longest_wait(ahead) - ms
      }
    }
  }
}

// The next tick comes within this many milliseconds, even if the walker trips first.
pub spec fn Game.longest_lull(self) -> Int {
  claim 0 < result <= 1300

  (if @underfoot_ms is none { @giggle.left() } else { giggle_ms })
    + longest_tick_ms
    - @since_tick_ms
}

// A walker who keeps trying for the spot `ahead` takes a step within this many milliseconds.
pub spec fn Game.longest_wait(self, ahead: Spot) -> Int {
  world = @world
  if @stride.is_running() { return @stride.left() + 12_600 }
  if world.can_enter(ahead) { return @giggle.left() + 1 }

  // The onward rope will clear the way. Until it does, suppose that every rope trips the walker.
  is_coming = world.swath.covers(ahead) and world.swath.tick_at(ahead) > world.tick
  passes = if world.swath.rope == :back { 1 } else if is_coming { 0 } else { 2 }
  ticks = (passes + 1) * ticks_in_pass - 1 - world.tick
  trips = if world.has_passed { passes } else { passes + 1 }
  @longest_lull() + (ticks - 1) * longest_tick_ms + trips * giggle_ms + 1
}

// A call fixes the rope's aim and sets it dropping. It leaves the land, the chant, the walker, the
// run and the dare as they were.
spec fn Game.has_dropped_rope(self, before: Game) -> Bool {
  @is_dropping() and @world.has_skipped_to_aim(before.world) and identical(self, Game {
    ..before,
    world: @world,
    drop_tick_ms: @drop_tick_ms,
    since_tick_ms: @since_tick_ms,
    skipped_ticks: @skipped_ticks,
    call: @call,
  })
}

pub spec fn Game.has_just_aimed(self) -> Bool { @world.tick == aimed_tick and @since_tick_ms == 0 }

// How long until a rope that's in the air touches down, if nobody calls it or trips.
pub spec fn Game.ms_to_touchdown(self) -> Int { @ms_to_tick(first_sweeping_tick) }

// No giggle holds the ropes, and no jump that's waiting to be judged can start one.
pub spec fn Game.is_steady(self) -> Bool { not @giggle.is_running() and @underfoot_ms is none }

// The rope touches down just when it was due to. If the walker stays put, it also comes underfoot
// just when the countdown said that it would.
pub spec fn Game.has_counted_down(self, before: Game, ms: Int) -> Bool {
  if not before.is_steady() { return true }
  is_falling_on_time = before.world.tick >= first_sweeping_tick
    or if ms < before.ms_to_touchdown() {
      @world.tick < first_sweeping_tick
        and @is_steady()
        and @ms_to_touchdown() == before.ms_to_touchdown() - ms
    } else {
      @world.tick >= first_sweeping_tick
    }

  is_falling_on_time and @has_kept_to_countdown(before, ms)
}

spec fn Game.has_kept_to_countdown(self, before: Game, ms: Int) -> Bool {
  due = before.ms_to_rope() else return true
  if due == 0 or @world.walker != before.world.walker { return true }
  if ms >= due { return @has_met_rope_since(before) }
  not @has_met_rope_since(before) and @is_steady() and @ms_to_rope() == due - ms
}

pub proof fn frames_add_up(first: Game, second: Game, third: Game, ms: Int, more_ms: Int) {
  require 0 <= ms and 0 <= more_ms and ms + more_ms <= notice_ms
  require second.follows(first, ms) and third.follows(second, more_ms)
  claim third.follows(first, ms + more_ms)

  prove third.ticks_since(first) == second.ticks_since(first) + third.ticks_since(second)
  prove third.ticks_since(first) <= 5
  prove third.has_swept_land(first)
}
