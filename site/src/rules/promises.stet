// The brief's promises, as claims about any world or game at all. The page never calls these
// functions. They act out what a walker would see, so that the prover can check it.
import ./game { FrameMs, Game, frames_add_up, notice_ms }
import ./hems { Room, lines_on }
import ./spot { Spot, Way }
import ./swath { aimed_tick, first_sweeping_tick, ticks_in_pass }
import ./verse { Line }
import ./words { Rope, Word, either_rope_clears_an_obstacle, every_rhyme_is_true }
import ./world { World }

// Every change is a true rhyme, and was in the chant before it landed.
pub fn watch_one_tick(edit world: World) {
  claim every spot: Spot {
    is_fair((old world).country.word_at(spot), world.country.word_at(spot), old world.verse)
  }

  claim is_fair(old world.companion, world.companion, old world.verse)

  spec rope = world.swath.rope

  // A tick only ever swaps a word for its rhyme, and words.stet proves that those are true.
  prove every word: Word { rhymes(word, word.rhyme(rope)) } by { every_rhyme_is_true(word, rope) }
  _ = world.turn_ropes()
}

// All that a player can do in one frame.
pub data Move { calls: Bool, hops: Bool, ms: FrameMs, ways: List<Way> }

// Whatever changes in the next 125 ms is in the chant now, with the rope that will change it. So
// each line is there for all of the last 125 ms before it lands, whatever the player does.
pub fn play_for_a_moment(edit game: Game, moves: [Move]) {
  spec start = old game.world
  claim every spot: Spot {
    was_chanted(start.country.word_at(spot), game.world.country.word_at(spot), start)
  }

  claim was_chanted(start.companion, game.world.companion, start)

  // A call that fixes the aim skips some ticks, so the moment is followed from the latest such
  // call. The drop takes all of the 125 ms, so it only lands in time if it was called at the very
  // start.
  var since = copy game, since_ms = 0, spent = 0
  for move in moves {
    invariant 0 <= since_ms <= spent <= notice_ms and game.follows(since, spent - since_ms)
    invariant if spent == 0 { identical(game.world, since.world) }
    invariant if since_ms == 0 {
      identical(since.world, start) or since.world.has_skipped_to_aim(start)
    } else {
      since.has_just_aimed() and has_kept_to_chant(since.world, start)
    }

    proof only_the_chant_lands(since, game, spent - since_ms)
    if spent + move.ms > notice_ms { break }
    is_aimed = game.world.tick >= aimed_tick
    if move.calls and game.call_rope() and not is_aimed {
      since = game
      since_ms = spent
    }

    if move.hops { _ = game.hop() }
    spec before = game
    _ = game.advance(move.ms, move.ways)
    proof frames_add_up(since, before, game, spent - since_ms, move.ms)
    spent += move.ms
  }

  proof only_the_chant_lands(since, game, spent - since_ms)
}

proof fn only_the_chant_lands(first: Game, second: Game, ms: Int) {
  require 0 <= ms <= notice_ms and second.follows(first, ms)
  claim has_kept_to_chant(second.world, first.world)
  claim if first.has_just_aimed() and ms < notice_ms {
    second.world.tick >= aimed_tick
      and second.world.companion == first.world.companion
      and every spot: Spot {
        second.world.country.word_at(spot) == first.world.country.word_at(spot)
      }
  }
}

spec fn has_kept_to_chant(world: World, start: World) -> Bool {
  was_chanted(start.companion, world.companion, start) and every spot: Spot {
    was_chanted(start.country.word_at(spot), world.country.word_at(spot), start)
  }
}

// The text that the border is given says just what each of those things becomes.
pub fn read_the_border(edit game: Game, moves: [Move], room: Room) -> List<Line> {
  spec start = old game.world
  claim every spot: Spot {
    was_written(start.country.word_at(spot), game.world.country.word_at(spot), result)
  }

  claim was_written(start.companion, game.world.companion, result)

  lines = whole_border(game.world.verse, game.world.swath.rope, room)
  play_for_a_moment(edit game, moves)
  lines
}

fn whole_border(verse: [Word], rope: Rope, room: Room) -> List<Line> {
  claim every word in verse { was_written(word, word.rhyme(rope), result) }

  lines_on(:top, verse, rope, room)
    + lines_on(:bottom, verse, rope, room)
    + lines_on(:left, verse, rope, room)
    + lines_on(:right, verse, rope, room)
}

spec fn was_written(was: Word, now: Word, lines: [Line]) -> Bool {
  now == was or any line in lines { line.was == was and line.now == now }
}

spec fn was_chanted(was: Word, now: Word, start: World) -> Bool {
  now == was or (start.verse.has(was) and now == was.rhyme(start.swath.rope))
}

spec fn is_fair(was: Word, now: Word, verse: [Word]) -> Bool {
  now == was or (rhymes(was, now) and verse.has(was))
}

spec fn rhymes(a: Word, b: Word) -> Bool { a.rime == b.rime and a.onset != b.onset }

// Once a rope's aim is fixed, each line about the land comes true, wherever the walker goes. They
// take the step in `steps`, if any, before each tick.
pub fn walk_through_a_sweep(edit world: World, steps: Map<Int, Way>) {
  require aimed_tick <= world.tick < first_sweeping_tick
  spec start = old world
  claim every word in start.verse {
    (start.may_meet and word == start.companion) or any spot: Spot {
      start.country.word_at(spot) == word
        and world.country.word_at(spot) == word.rhyme(start.swath.rope)
    }
  }

  while world.tick + 1 < ticks_in_pass {
    invariant world.swath == start.swath and world.tick >= start.tick
    invariant every spot: Spot {
      world.country.word_at(spot) == start.word_after(world.tick - start.tick, spot)
    }

    if steps.get(world.tick) is some(way) { _ = world.step(way) }
    _ = world.turn_ropes()
  }
}

// Hop while "Hop!" shows, and that rope doesn't trip you, however you walk, hop or call until it
// has gone by. If it comes underfoot, that's one clean jump.
pub fn hop_on_cue(edit game: Game, moves: [Move]) {
  proved require game.is_time_to_hop()
  claim not game.giggle.is_running()
  claim if game.has_met_rope_since(old game) {
    game.is_steady() and game.streak == (old game).run_if_clean() + 1
  } else {
    game.run_if_clean() == (old game).run_if_clean()
  }

  _ = game.hop()
  for move in moves {
    // Until the rope goes by, the walker is held up and their run stands.
    invariant game.is_held_up and not game.has_met_rope_since(old game)
    invariant game.run_if_clean() == (old game).run_if_clean()

    if move.calls { _ = game.call_rope() }
    if move.hops { _ = game.hop() }
    tick = game.world.tick
    _ = game.advance(move.ms, move.ways)

    // The rope has reached the walker's row, or the next one's turn has begun.
    if game.world.has_passed or game.world.tick < tick { return }
  }
}

// Hold any one direction, and you take a step that way within 13 seconds of play, however you hop,
// call or trip, and however the frames fall.
pub fn hold_a_course(edit game: Game, way: Way, moves: [Move]) {
  proved require every move in moves { move.ways == [way] }
  claim if moves.sum(move => move.ms) >= 13_000 {
    game.world.walker.is_beside(old game.world.walker, way)
  }

  start = game.world.walker
  ahead = start.beside(way)
  for done, move in moves {
    invariant game.world.walker == start
    invariant 0 < game.longest_wait(ahead) <= 13_000 - moves[..done].sum(each_move => each_move.ms)

    if move.calls { _ = game.call_rope() }
    if move.hops { _ = game.hop() }
    _ = game.advance(move.ms, move.ways)
    if game.world.walker != start { return }
  }
}

// Begin a try and hold toward the other flag, and you win unless you trip, whatever the land has
// become. Each of the twenty steps may take 13 seconds.
pub fn hold_for_the_finish(edit game: Game, finish: Spot, way: Way, moves: [Move]) {
  proved require game.dare.attempt == :under_way(finish) and not game.giggle.is_running()
  proved require (way == :east and game.dare.goal == :cross(game.world.walker, finish))
    or (way == :west and game.dare.goal == :cross(finish, game.world.walker))
  proved require every move in moves { move.ways == [way] }
  claim if moves.sum(move => move.ms) >= 260_000 {
    game.has_next_dare(old game) or game.giggle.is_running()
  }

  var ahead = game.world.walker.beside(way)
  for done, move in moves {
    spec paces_left = if way == :east {
      finish.x - game.world.walker.x
    } else {
      game.world.walker.x - finish.x
    }

    spec ms_left = 260_000 - moves[..done].sum(each_move => each_move.ms)

    invariant game.has_same_dare(old game) and game.is_crossing_to(finish)
    invariant game.world.walker.y == finish.y and 0 <= paces_left <= 20
    invariant ahead.is_beside(game.world.walker, way)

    // This leaves a frame to spare for each step, and time to judge a jump at the finish.
    invariant if paces_left == 0 {
      game.ms_to_verdict() <= ms_left
    } else {
      0 < game.longest_wait(ahead) <= ms_left - 200 - 12_950 * (paces_left - 1)
    }

    if move.calls { _ = game.call_rope() }
    if move.hops { _ = game.hop() }
    number = game.dare.number
    _ = game.advance(move.ms, move.ways)
    if game.dare.number != number or game.giggle.is_running() { return }
    ahead = game.world.walker.beside(way)
  }
}

// A call that's taken brings the rope to the ground within 200 ms, whatever the player does next.
pub fn call_and_watch(edit game: Game, moves: [Move]) -> Bool {
  proved require game.is_steady() and game.world.tick < first_sweeping_tick
  claim if moves.sum(move => move.ms) >= 200 { result }

  _ = game.call_rope()
  for done, move in moves {
    invariant game.is_steady() and game.world.tick < first_sweeping_tick
    invariant 0 < game.ms_to_touchdown() <= 200 - moves[..done].sum(each_move => each_move.ms)

    if move.calls { _ = game.call_rope() }
    if move.hops { _ = game.hop() }
    _ = game.advance(move.ms, move.ways)
    if game.world.tick >= first_sweeping_tick { return true }
  }

  false
}

// If you stand still, calling changes when things change, and never what they become. Before each
// tick, `calls` says whether the rope is called. The plain world is never called, and takes every
// tick that a call skips.
pub fn stand_and_call(edit called: World, edit plain: World, calls: [Bool]) {
  proved require are_alike(called, plain) and called.tick == plain.tick
  claim are_alike(called, plain) and called.tick == plain.tick

  for is_called in calls {
    // The two worlds are level before each tick.
    invariant are_alike(called, plain) and called.tick == plain.tick

    if is_called { called.fix_aim() }
    while plain.tick < called.tick {
      invariant are_alike(called, plain)
      invariant plain.tick == called.tick or plain.tick < called.tick == aimed_tick

      _ = plain.turn_ropes()
    }

    _ = called.turn_ropes()
    _ = plain.turn_ropes()
  }
}

spec fn are_alike(a: World, b: World) -> Bool {
  a.walker == b.walker
    and a.companion == b.companion
    and a.swing == b.swing
    and a.swath == b.swath
    and a.has_passed == b.has_passed
    and every spot: Spot { a.country.word_at(spot) == b.country.word_at(spot) }
}

// Nobody is stranded. Pick any way and stand still, and it's clear when one of the next three
// passes begins.
pub fn wait_for_a_way(edit world: World, way: Way) {
  claim world.is_clear(way) and world.tick == 0 and world.walker == old world.walker

  ahead = world.walker.beside(way)
  wait_for_next_pass(edit world, ahead)
  if world.swing.rope == :back { wait_for_next_pass(edit world, ahead) }
  proof either_rope_clears_an_obstacle(world.country.word_at(ahead), :onward)
  if not world.is_clear(way) { wait_for_next_pass(edit world, ahead) }
}

// The way then stays clear for as long as that rope is in the air.
pub fn hesitate(edit world: World, way: Way) {
  require world.is_clear(way) and world.tick + 1 < first_sweeping_tick
  claim world.is_clear(way)

  ahead = world.walker.beside(way)
  _ = world.turn_ropes()

  // A rope that's in the air brushes nothing.
  prove world.country.word_at(ahead) == (old world).country.word_at(ahead)
}

fn wait_for_next_pass(edit world: World, ahead: Spot) {
  require ahead.paces_to(world.walker) == 1
  spec start = old world
  spec was = start.country.word_at(ahead)
  spec is_whole_onward_pass = start.tick == 0 and start.swing.rope == :onward
  claim world.tick == 0 and world.walker == start.walker and world.swing.rope != start.swing.rope
  claim if is_whole_onward_pass { world.country.word_at(ahead) == was.rhyme(:onward) }

  while world.tick + 1 < ticks_in_pass {
    invariant world.walker == start.walker
      and world.swing == start.swing
      and world.swath == start.swath
    invariant if is_whole_onward_pass {
      world.country.word_at(ahead)
        == if start.swath.tick_at(ahead) <= world.tick { was.rhyme(:onward) } else { was }
    }

    _ = world.turn_ropes()
  }

  _ = world.turn_ropes()
}
