import ./country { Country }
import ./dare { Ribbon }
import ./game { Game }
import ./play { Play }
import ./samples { bay_crossing, game_with_dare, new_game, west_flag }
import ./spot { Spot, home }
import ./swath { aimed_tick, first_sweeping_tick }
import ./world { World }

// These tests go a millisecond at a time, and hop as soon as "Hop!" shows.
fn play_on_cue(game: Game = new_game()) -> Play { Play { game, hopping: :on_cue } }

fn begin_turn_with_run(edit play: Play, run: Int) {
  while play.game.streak < run { play.finish_turn() }
}

fn time_to_touchdown(play: Play) -> Int {
  var later = play
  while later.touchdowns.size == play.touchdowns.size { later.pass() }
  later.now - play.now
}

fn expect_same_land(world: World, other: World) {
  expect world.companion == other.companion and world.swing == other.swing
  for y in -5..=5 {
    for x in -13..=13 {
      spot = Spot { x: world.walker.x + x, y: world.walker.y + y }
      expect world.country.word_at(spot) == other.country.word_at(spot)
    }
  }
}

test "with no calls, the ropes keep their times" {
  var play = play_on_cue()
  play.go_to(8200)
  expect play.touchdowns[0] == 2300 and play.meetings == [2700, 5580, 8172]
}

test "a called rope drops and sweeps as usual, and the next takes its usual time" {
  var play = play_on_cue()
  play.go_to(1000)
  expect play.game.call_rope()
  play.go_to(1600)
  expect play.touchdowns == [1200] and play.meetings == [1600] and play.game.streak == 1
  expect play.game.world.country.word_at(home) == :tray and play.game.world.companion == :goat
  play.go_to(4500)
  expect play.meetings == [1600, 1600 + 2880]
}

test "a call in a giggle does nothing, and isn't kept" {
  var play = Play { game: new_game() }
  play.go_to(1000)
  expect play.game.call_rope()
  play.go_to(2200)
  expect play.verdicts == [:tripped] and not play.game.call_rope()
  play.go_to(6100)

  var uncalled = Play { game: new_game() }
  uncalled.go_to(7200)
  expect play.meetings == [1600, 1600 + 4399] and uncalled.meetings == [2700, 2700 + 4399]
}

test "a call during a sweep does nothing, and isn't kept" {
  var play = play_on_cue()
  play.go_to(each(2300, 2500, 3149))
  expect not play.game.call_rope()
  play.go_to(5600)
  expect play.meetings == [2700, 5580]
}

test "a second call doesn't hurry a rope that's dropping, or hold it back" {
  var play = play_on_cue()
  play.go_to(1000)
  expect play.game.call_rope()
  play.go_to(each(1000, 1030, 1199))
  expect not play.game.call_rope()
  play.go_to(4500)
  expect play.meetings == [1600, 4480]
}

test "a wide rope that's called stays wide" {
  var play = play_on_cue(), uncalled = play_on_cue()
  begin_turn_with_run(edit play, 3)
  play.go_to(play.now + 500)
  expect play.game.call_rope() and time_to_touchdown(play) == 200
  row = play.game.world.swath.spots().filter(spot => spot.y == 0).map(spot => spot.x)
  expect row.min() == 2 and row.max() == 12 and play.game.ms_to_rope() is none
  play.finish_turn()
  expect play.game.streak == 3 and play.game.world.companion == :goat and play.meetings.size == 3

  for _ in 0..4 { uncalled.finish_turn() }
  expect_same_land(play.game.world, uncalled.game.world)
}

test "called ropes count for a dare" {
  var play = play_on_cue(game_with_dare(1, :stand(home, :tray), home))
  for _ in 0..3 {
    expect play.game.ribbons.is_empty()
    play.go_to(play.now + 1000)
    expect play.game.call_rope()
    play.finish_turn()
  }

  expect play.game.ribbons == [Ribbon { number: 1, word: :tray }] and play.now < 6000
}

test "a try goes on through calls, and is won" {
  var play = play_on_cue(game_with_dare(1, bay_crossing, west_flag))
  begin_turn_with_run(edit play, 2)
  while play.game.dare.attempt is :under_way(_) {
    if play.game.world.tick == 5 { expect play.game.call_rope() }
    play.pass([:east])
  }

  expect play.game.ribbons == [Ribbon { number: 1, word: :bay }]
}

test "a call opens a blocked way sooner" {
  (calls, steps_at) = each((true, 1601), (false, 2701))
  var play = play_on_cue(new_game(companion: :coat))
  play.go_to(1000, [:east])
  if calls { expect play.game.call_rope() }
  while play.game.world.walker == home { play.pass([:east]) }
  expect play.now == steps_at and play.game.world.country.word_at(home.beside(:east)) == :tray
}

test "at any pace and moment, a called rope is down in 200 ms, no later, and as counted down" {
  set_time_limit(120s)
  var play = play_on_cue()
  begin_turn_with_run(edit play, each(0, 1, 8, 10, 13, 14))
  uncalled = play.now + time_to_touchdown(play)
  while play.now < uncalled {
    // This tries each moment near the fixing of the aim, and a sample of the rest.
    if play.game.world.tick == aimed_tick - 1 or play.now % 37 == 0 or play.now == uncalled - 1 {
      var called = Play { ..play_on_cue(play.game), now: play.now }
      expect called.game.call_rope()
      due = called.now + (called.game.ms_to_rope() else panic("these ropes aren't wide"))
      while called.now < due {
        expect called.game.ms_to_rope() == due - called.now
        called.pass()
      }

      expect called.touchdowns[0] <= min(play.now + 200, uncalled)
      called.finish_turn()
      expect called.meetings == [due] and called.verdicts == [:cleared]
    }

    play.pass()
  }
}

test "a called rope falls from where it was, with no leap and no going back" {
  var play = play_on_cue()
  play.go_to(each(0, 1099, 1799, 1800, 2050))
  var shown = play.game.smooth_tick()
  expect play.game.call_rope()
  while play.touchdowns.is_empty() {
    play.pass()
    expect 0.0 <= play.game.smooth_tick() - shown < 1.2
    shown = play.game.smooth_tick()
  }

  expect shown == F64(first_sweeping_tick)
}

// The walker backs away to the last row that the rope sweeps, so the next turn begins before their
// jump is judged.
test "a rope that's called before the last is judged has a verdict of its own" {
  var play = play_on_cue(new_game(Spot { x: 0, y: -5 }))
  begin_turn_with_run(edit play, 1)
  while play.game.world.tick < aimed_tick { play.pass() }
  play.hopping = :not_at_all
  play.walk(:north, 4)
  play.finish_turn()
  expect play.meetings.size == 2 and play.verdicts == [:cleared] and play.game.call_rope()

  is_clean = each(true, false)
  if is_clean { expect play.game.hop() }
  expect time_to_touchdown(play) == if is_clean { 200 } else { 200 + 1199 }

  // Whoever hopped can't hop again in time for "Hop!", and has to be a little late.
  while play.meetings.size < 3 { play.pass() }
  while not play.game.hop() { play.pass() }
  play.finish_turn()
  expect play.verdicts == [:cleared, if is_clean { :cleared } else { :tripped }, :cleared]
}

test "for someone who stands still, calls never change what anything becomes" (
  x: i16,
  y: i16,
  turns: List<(u8, Bool)>,
) {
  set_time_limit(120s)
  var plain = World(Country(), Spot { x, y }, :boat)
  var play = play_on_cue(new_game(Spot { x, y }))
  for (delay, hops) in turns {
    play.hopping = if hops { :on_cue } else { :not_at_all }
    swing = plain.swing
    calls_at = play.now + 12 * Int(delay)
    while play.game.world.swing == swing {
      if play.now == calls_at { _ = play.game.call_rope() }
      play.pass()
    }

    for _ in 0..32 { _ = plain.turn_ropes() }
    expect_same_land(play.game.world, plain)
  }
}
