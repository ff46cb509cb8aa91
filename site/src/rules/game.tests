import ./play { Play }
import ./samples { new_game }

// The other hops in these tests are each made by hand.
fn clear_ropes(edit play: Play, count: Int) {
  for _ in 0..count {
    while not play.is_rope_near() { play.wait(10) }
    expect play.game.hop()
    expect play.wait(200).has(:cleared)
  }
}

// The first rope arrives after 27 ticks of 100 ms.
test "a hop is clean from 479 ms before the rope until 98 ms after" {
  (hop_at, is_clean) = each((2220, false), (2221, true), (2700, true), (2798, true), (2799, false))
  var play = Play { game: new_game() }
  var events = play.wait(hop_at)
  _ = play.game.hop()
  events += play.wait(3200 - hop_at)
  expect events.count(event => event == :cleared) == (if is_clean { 1 } else { 0 })
  expect events.has(:tripped) == not is_clean
}

test "the chant can be kept up with at full speed, where a pass takes 800 ms" {
  var play = Play { game: new_game() }
  clear_ropes(edit play, 30)
  expect play.game.streak == 30
  expect play.wait(800).count(event => event is :ticked(_)) == 32
}

test "after a trip, everything waits for the giggle and then starts slowly" {
  var play = Play { game: new_game() }
  clear_ropes(edit play, 4)
  while not play.wait(1).has(:tripped) {}
  expect play.game.streak == 0 and not play.game.hop()
  expect play.wait(1199, [:north]) == []
  expect play.wait(1000).count(event => event is :ticked(_)) == 10
}

test "there's no second hop until the walker has landed" {
  var play = Play { game: new_game() }
  expect play.game.hop()
  play.wait(599)
  expect not play.game.hop()
  play.wait(1)
  expect play.game.hop()
}

test "someone who hopped too early clears the rope by hopping again when they're told to" {
  var play = Play { game: new_game() }
  play.wait(1800)
  expect play.game.hop()
  while not play.game.is_time_to_hop() { play.wait(1) }
  expect play.game.hop() and play.wait(500).has(:cleared)
}

test "a coat keeps the walker up for longer" {
  companion = each(Word.boat, Word.goat, Word.coat)
  var play = Play { game: new_game(companion: companion) }
  expect play.game.hop()
  play.wait(600)
  expect play.game.flight.is_running() == (companion == :coat)
}

test "walking finds each word once" {
  var play = Play { game: new_game() }
  events = play.wait(960, [:north])
  expect play.game.world.walker == Spot { x: 0, y: -4 }
  expect events.filter(event => event is :found(_)) == [:found(:tray), :found(:dune)]
}

test "someone who sets off at once has a swatch of where they stood" {
  var play = Play { game: new_game() }
  play.wait(1, [:north])
  expect play.game.found == Set.of([Word.boat, :bay, :tray])
}

test "a blocked walker takes their second choice, or is told what's in the way" {
  var play = Play { game: new_game(Spot { x: 1, y: -1 }, companion: :goat) }
  expect play.wait(50, [:east]) == [:blocked(:lake)]
  expect play.wait(1, [:east, :west]).has(:stepped)
  expect play.game.world.walker == Spot { x: 0, y: -1 }
}

test "someone who never jumps can still hold any course" (x: i16, y: i16, way: Way) {
  var play = Play { game: new_game(Spot { x, y }, companion: :coat) }
  for _ in 0..3 {
    start = play.game.world.walker
    play.wait(3 * (3200 + giggle_ms), [way])
    expect play.game.world.walker != start
  }
}

test "the countdown runs out at the very moment that the rope comes, at any pace" {
  var play = Play { game: new_game() }
  clear_ropes(edit play, each(0, 2, 7, 16))
  while play.game.ms_to_rope() is none { play.wait(7) }
  companion = play.game.world.companion
  play.wait((play.game.ms_to_rope() else 0) - 1)
  expect play.game.world.companion == companion
  play.wait(1)
  expect play.game.world.companion != companion
}

// The rope reaches the walker's row on tick 27, and a tick lasts 25 ms.
test "someone who runs at a wide rope at full speed has their boat's line from the first step" {
  (sets_off_at, chanted_ms) = each((12, 374), (20, 174))
  var play = Play { game: new_game(Spot { x: 5, y: -12 }) }
  clear_ropes(edit play, 15)
  while play.game.world.swing != :wide_east or play.game.world.tick < sets_off_at { play.wait(1) }
  companion = play.game.world.companion
  expect not play.game.world.verse.has(companion)
  for _ in 0..chanted_ms {
    play.wait(1, [:east])
    expect play.game.world.companion == companion and play.game.world.verse.has(companion)
  }

  play.wait(1, [:east])
  expect play.game.world.companion != companion
}
