import ./country { Country }
import ./dare { Ribbon }
import ./game { Event, Game }
import ./samples { bay_crossing, game_with_dare, new_game, west_flag }
import ./spot { Spot, Way, home }
import ./swath { aimed_tick, first_sweeping_tick }
import ./words { Word }
import ./world { World }

// A game with a stopwatch. The lists say when each rope touched down, and when it came underfoot.
type Play {
  game: Game,
  hops: Bool = true,
  ways: List<Way> = [],
  now: Int = 0,
  touchdowns: List<Int> = [],
  meetings: List<Int> = [],
  verdicts: List<Event> = [],
}

fn fresh_play(companion: Word = :boat) -> Play { Play { game: new_game(companion: companion) } }

// Plays for a millisecond, with a hop if "Hop!" shows.
fn Play.pass(edit self) {
  if @hops and @game.is_time_to_hop() { expect @game.hop() }
  companion = @game.world.companion
  events = @game.advance(1, @ways)
  @now += 1
  if events.has(:ticked(first_sweeping_tick)) { @touchdowns.push(@now) }
  if @game.world.companion != companion { @meetings.push(@now) }
  @verdicts += events.filter(event => event is :cleared | :tripped)
}

fn Play.go_to(edit self, ms: Int) {
  while @now < ms { @pass() }
}

fn Play.finish_turn(edit self) {
  swing = @game.world.swing
  while @game.world.swing == swing { @pass() }
}

// This ends as a rope's turn begins.
fn Play.build_run(edit self, run: Int) {
  while @game.streak < run { @finish_turn() }
}

fn Play.ms_to_touchdown(self) -> Int {
  var later = self
  while later.touchdowns.size == @touchdowns.size { later.pass() }
  later.now - @now
}

fn expect_same_land(world: World, other: World) {
  expect world.companion == other.companion and world.swing == other.swing
  for y in -5..=5 {
    for x in -13..=13 {
      spot = Spot { x: world.walker.x + x, y: world.walker.y + y }
      expect world.country.word_at(spot) == other.country.word_at(spot)
    }
  }
}

test "with no calls, the ropes keep their times" {
  var play = fresh_play()
  play.go_to(8200)
  expect play.touchdowns[0] == 2300 and play.meetings == [2700, 5580, 8172]
}

test "a called rope drops and sweeps as usual, and the next takes its usual time" {
  var play = fresh_play()
  play.go_to(1000)
  expect play.game.call_rope()
  play.go_to(1600)
  expect play.touchdowns == [1200] and play.meetings == [1600] and play.game.streak == 1
  expect play.game.world.country.word_at(home) == :tray and play.game.world.companion == :goat
  play.go_to(4500)
  expect play.meetings == [1600, 1600 + 2880]
}

test "a call in a giggle does nothing, and isn't kept" {
  var play = Play { ..fresh_play(), hops: false }
  play.go_to(1000)
  expect play.game.call_rope()
  play.go_to(2200)
  expect play.verdicts == [:tripped] and not play.game.call_rope()
  play.go_to(6100)

  var uncalled = Play { ..fresh_play(), hops: false }
  uncalled.go_to(7200)
  expect play.meetings == [1600, 1600 + 4399] and uncalled.meetings == [2700, 2700 + 4399]
}

test "a call during a sweep does nothing, and isn't kept" {
  var play = fresh_play()
  play.go_to(each(2300, 2500, 3149))
  expect not play.game.call_rope()
  play.go_to(5600)
  expect play.meetings == [2700, 5580]
}

test "a second call doesn't hurry a rope that's dropping, or hold it back" {
  var play = fresh_play()
  play.go_to(1000)
  expect play.game.call_rope()
  play.go_to(each(1000, 1030, 1199))
  expect not play.game.call_rope()
  play.go_to(4500)
  expect play.meetings == [1600, 4480]
}

test "a wide rope that's called stays wide" {
  var play = fresh_play(), uncalled = fresh_play()
  play.build_run(3)
  play.go_to(play.now + 500)
  expect play.game.call_rope() and play.ms_to_touchdown() == 200
  row = play.game.world.swath.spots().filter(spot => spot.y == 0).map(spot => spot.x)
  expect row.min() == 2 and row.max() == 12 and play.game.ms_to_rope() is none
  play.finish_turn()
  expect play.game.streak == 3 and play.game.world.companion == :goat and play.meetings.size == 3

  for _ in 0..4 { uncalled.finish_turn() }
  expect_same_land(play.game.world, uncalled.game.world)
}

test "called ropes count for a dare" {
  var play = Play { game: game_with_dare(1, :stand(home, :tray), home) }
  for _ in 0..3 {
    expect play.game.ribbons.is_empty()
    play.go_to(play.now + 1000)
    expect play.game.call_rope()
    play.finish_turn()
  }

  expect play.game.ribbons == [Ribbon { number: 1, word: :tray }] and play.now < 6000
}

test "a try goes on through calls, and is won" {
  var play = Play { game: game_with_dare(1, bay_crossing, west_flag) }
  play.build_run(2)
  play.ways = [:east]
  while play.game.dare.attempt is :under_way(_) {
    if play.game.world.tick == 5 { expect play.game.call_rope() }
    play.pass()
  }

  expect play.game.ribbons == [Ribbon { number: 1, word: :bay }]
}

test "a call opens a blocked way sooner" {
  (calls, steps_at) = each((true, 1601), (false, 2701))
  var play = Play { ..fresh_play(companion: :coat), ways: [:east] }
  play.go_to(1000)
  if calls { expect play.game.call_rope() }
  while play.game.world.walker == home { play.pass() }
  expect play.now == steps_at and play.game.world.country.word_at(home.beside(:east)) == :tray
}

test "at any pace and moment, a called rope is down in 200 ms, no later, and when the cue says" {
  set_time_limit(120s)
  var play = fresh_play()
  play.build_run(each(0, 1, 8, 10, 13, 14))
  uncalled = play.now + play.ms_to_touchdown()
  while play.now < uncalled {
    // This tries each moment near the fixing of the aim, and a sample of the rest.
    if play.game.world.tick == aimed_tick - 1 or play.now % 37 == 0 or play.now == uncalled - 1 {
      var called = Play { game: play.game, now: play.now }
      expect called.game.call_rope()
      due = called.now + (called.game.ms_to_rope() else panic("these ropes aren't wide"))
      while called.now < due {
        expect called.game.ms_to_rope() == due - called.now
        called.pass()
      }

      expect called.touchdowns[0] <= min(play.now + 200, uncalled)
      called.finish_turn()
      expect called.meetings == [due] and called.verdicts == [:cleared]
    }

    play.pass()
  }
}

test "a called rope falls from where it was, with no leap and no going back" {
  var play = fresh_play()
  play.go_to(each(0, 1099, 1799, 1800, 2050))
  var shown = play.game.smooth_tick()
  expect play.game.call_rope()
  while play.touchdowns.is_empty() {
    play.pass()
    expect 0.0 <= play.game.smooth_tick() - shown < 1.2
    shown = play.game.smooth_tick()
  }

  expect shown == F64(first_sweeping_tick)
}

// The walker backs away to the last row that the rope sweeps, so the next turn begins before their
// jump is judged.
test "a rope that's called before the last is judged has a verdict of its own" {
  var play = Play { game: new_game(Spot { x: 0, y: -5 }) }
  play.build_run(1)
  while play.game.world.tick < aimed_tick { play.pass() }
  play.hops = false
  play.ways = [:north]
  while play.game.world.walker.y > -9 { play.pass() }
  play.ways = []
  play.finish_turn()
  expect play.meetings.size == 2 and play.verdicts == [:cleared] and play.game.call_rope()

  is_clean = each(true, false)
  if is_clean { expect play.game.hop() }
  expect play.ms_to_touchdown() == if is_clean { 200 } else { 200 + 1199 }

  // Whoever hopped can't hop again in time for "Hop!", and has to be a little late.
  while play.meetings.size < 3 { play.pass() }
  while not play.game.hop() { play.pass() }
  play.finish_turn()
  expect play.verdicts == [:cleared, if is_clean { :cleared } else { :tripped }, :cleared]
}

test "for someone who stands still, calls never change what anything becomes" (
  x: i16,
  y: i16,
  turns: List<(u8, Bool)>,
) {
  set_time_limit(120s)
  var plain = World(Country(), Spot { x, y }, :boat)
  var play = Play { game: new_game(Spot { x, y }) }
  for (delay, hops) in turns {
    play.hops = hops
    swing = plain.swing
    calls_at = play.now + 12 * Int(delay)
    while play.game.world.swing == swing {
      if play.now == calls_at { _ = play.game.call_rope() }
      play.pass()
    }

    for _ in 0..32 { _ = plain.turn_ropes() }
    expect_same_land(play.game.world, plain)
  }
}
