// The country, the walker and the ropes, moved on one tick or one step at a time. This is where the
// brief's rules are kept. It knows nothing about time or jumping, which game.stet adds.
import ./country { Country }
import ./spot { Spot, Way }
import ./swath { Swath, Swing, Tick, aimed_tick, first_sweeping_tick, ticks_in_pass }
import ./verse { has_no_repeats, in_order_of, is_under, words_under }
import ./words { Footing, Word }

pub type World {
  pub readonly country: Country,
  pub readonly walker: Spot,
  // The boat that the walker set out in, or whatever it has become.
  pub readonly companion: Word,
  pub readonly swing: Swing,
  pub readonly swath: Swath,
  pub readonly tick: Tick,
  pub readonly verse: List<Word>,
  // Whether this rope has got as far as the walker's row. It has only one try at them.
  pub readonly has_passed: Bool,
  // Whether the walker might meet this rope: it's aimed at them, or they've stepped toward it.
  pub readonly may_meet: Bool = true,
}
  // Whatever the rope has yet to brush is already in the chant.
  claim every spot: Spot {
    if @swath.covers(spot) and @swath.tick_at(spot) > @tick { @verse.has(@country.word_at(spot)) }
  }
  claim if @swath.covers(@walker) and not @has_passed { @verse.has(@companion) }
  claim if @may_meet and not @has_passed { @verse.has(@companion) }
  // Otherwise it would take them two steps to get under it.
  claim @may_meet or @swath.paces_aside(@walker, @swing.side()) >= 2
  claim @may_meet or @swing.is_wide()
  // The chant has nothing else in it when the rope lands, and no line twice.
  claim if @tick < first_sweeping_tick {
    every word in @verse {
      is_under(word, @swath, @country) or (@may_meet and word == @companion)
    }
  }
  claim has_no_repeats(@verse)
  claim @swath.rope == @swing.rope
  claim if @tick < first_sweeping_tick { not @has_passed }
  claim if @tick < aimed_tick and @swing.rope == :onward { @swath.surrounds(@walker) }

pub fn World.new(take country: Country, walker: Spot, companion: Word) -> World {
  swath = Swing.first.aim_at(walker)
  verse = compose(swath, country, companion, true)
  World { country, walker, companion, swing: :first, swath, tick: 0, verse, has_passed: false }
}

fn compose(swath: Swath, country: Country, companion: Word, may_meet: Bool) -> List<Word> {
  claim every spot: Spot {
    if swath.covers(spot) { result.has(country.word_at(spot)) }
  }

  claim if may_meet { result.has(companion) }
  claim every word in result {
    is_under(word, swath, country) or (may_meet and word == companion)
  }

  claim has_no_repeats(result)

  verse = words_under(swath, country)
  if may_meet { [companion] + verse.filter(word => word != companion) } else { verse }
}

table can_cross(footing: Footing, companion: Word) -> Bool {
  :open  | _     => true
  :water | :boat => true
  :steep | :goat => true
  _      | _     => false
}

pub fn World.can_enter(self, spot: Spot) -> Bool {
  can_cross(@country.word_at(spot).footing, @companion)
}

pub fn World.is_clear(self, way: Way) -> Bool { @can_enter(@walker.beside(way)) }

// Returns false if the way is blocked.
pub fn World.step(edit self, way: Way) -> Bool {
  claim result == (old self).is_clear(way)
  claim @walker == if result { (old @walker).beside(way) } else { old @walker }

  // However far the walker wanders, nothing is changed or forgotten.
  claim identical(@country, old @country) and @companion == old @companion

  // A step doesn't turn the ropes. Once the aim is fixed, the only line that it can add to the
  // chant is the companion's.
  claim @tick == old @tick and @swing == old @swing and @has_passed == old @has_passed
  claim @may_meet == (old @may_meet or (result and way == @swing.side()))
  claim if @tick >= aimed_tick {
    @swath == old @swath
      and (@verse == old @verse
        or (not old @may_meet and @may_meet and @verse == old @verse + [@companion]))
  }

  if not @is_clear(way) { return false }
  @walker = @walker.beside(way)
  if way == @swing.side() { @may_meet = true }
  if @tick < aimed_tick {
    @swath = @swing.aim_at(@walker)
    @verse = in_order_of(@verse, compose(@swath, @country, @companion, @may_meet))
  } else if @may_meet and not @has_passed and not @verse.has(@companion) {
    @verse.push(@companion)
  }

  true
}

// Skips what's left of the ticks in which the rope follows the walker. They brush nothing.
pub fn World.fix_aim(edit self) {
  claim @has_skipped_to_aim(old self)

  @tick = max(@tick, aimed_tick)
}

pub spec fn World.has_skipped_to_aim(self, before: World) -> Bool {
  identical(self, World { ..before, tick: max(before.tick, aimed_tick) })
}

// Whether the rope will brush this spot on the next tick.
pub fn World.is_due(self, spot: Spot) -> Bool {
  @swath.covers(spot) and @swath.tick_at(spot) == @tick + 1
}

// What this spot will be when the rope has swept on for so many ticks.
pub spec fn World.word_after(self, ticks: Int, spot: Spot) -> Word {
  word = @country.word_at(spot)
  is_brushed = @swath.covers(spot) and @tick < @swath.tick_at(spot) <= @tick + ticks
  if is_brushed { word.rhyme(@swath.rope) } else { word }
}

spec fn World.has_reached_walker(self) -> Bool {
  @tick >= first_sweeping_tick and @swath.tick_at(@walker) <= @tick
}

// Turns the ropes by one tick, and returns true if one has just come under the walker's feet.
pub fn World.turn_ropes(edit self) -> Bool {
  spec before = old self

  // What the rope brushes becomes its rhyme, and every other place stays as it is.
  claim every spot: Spot {
    was = before.country.word_at(spot)
    @country.word_at(spot) == if before.is_due(spot) { was.rhyme(before.swath.rope) } else { was }
  }

  claim @companion
    == if result { before.companion.rhyme(before.swath.rope) } else { before.companion }
  claim @walker == before.walker
  claim if before.tick + 1 < ticks_in_pass {
    @tick == before.tick + 1
      and @swing == before.swing
      and @swath == before.swath
      and @verse == before.verse
      and @may_meet == before.may_meet
  } else {
    @tick == 0 and @swing.rope != before.swing.rope and @may_meet == @swath.covers(@walker)
  }

  // A rope meets the walker once, as it reaches their row, if they're on its ground.
  claim result == (@has_reached_walker() and not before.has_passed and @swath.covers(@walker))
  claim @has_passed == (@has_reached_walker() or (before.has_passed and @tick > 0))
  claim if result {
    before.verse.has(before.companion) and @tick >= first_sweeping_tick
  }

  if @tick + 1 == ticks_in_pass {
    @swing = @swing.next()
    @swath = @swing.aim_at(@walker)
    @may_meet = not @swing.is_wide()
    @verse = compose(@swath, @country, @companion, @may_meet)
    @tick = 0
    @has_passed = false
    return false
  }

  @tick += 1
  sweep_row(edit @country, @swath, @tick)
  if @has_passed or @tick < first_sweeping_tick or @swath.tick_at(@walker) > @tick { return false }

  @has_passed = true
  if not @swath.covers(@walker) { return false }
  @companion = @companion.rhyme(@swath.rope)
  true
}

fn sweep_row(edit country: Country, swath: Swath, tick: Tick) {
  claim every spot: Spot {
    was = (old country).word_at(spot)
    country.word_at(spot)
      == if swath.covers(spot) and swath.tick_at(spot) == tick {
        was.rhyme(swath.rope)
      } else {
        was
      }
  }

  spots = swath.spots()
  for brushed in spots {
    // Each spot in the row is brushed once, when its turn comes.
    invariant every spot: Spot {
      was = (old country).word_at(spot)
      is_done = swath.covers(spot) and swath.tick_at(spot) == tick and not _rest.has(spot)
      country.word_at(spot) == if is_done { was.rhyme(swath.rope) } else { was }
    }

    if swath.tick_at(brushed) == tick { country.brush(brushed, swath.rope) }
  }
}
