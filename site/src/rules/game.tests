import ./samples { new_game }

fn Game.hold(edit self, ms: Int, ways: [Way]) -> List<Event> {
  var events = List<Event>()
  for spent in 0..ms by longest_frame_ms {
    events += @advance(min(ms - spent, longest_frame_ms), ways)
  }

  events
}

fn Game.wait(edit self, ms: Int) -> ignorable List<Event> { @hold(ms, []) }

fn Game.clear_next_rope(edit self) {
  while (@ms_to_rope() else 1000) > 150 { @wait(10) }
  expect @hop()
  expect @wait(200).has(:cleared)
}

// The first rope arrives after 27 ticks of 100 ms.
test "a hop is clean from 479 ms before the rope until 98 ms after" {
  (hop_at, is_clean) = each((2220, false), (2221, true), (2700, true), (2798, true), (2799, false))
  var game = new_game()
  var events = game.wait(hop_at)
  _ = game.hop()
  events += game.wait(3200 - hop_at)
  expect events.count(event => event == :cleared) == (if is_clean { 1 } else { 0 })
  expect events.has(:tripped) == not is_clean
}

test "the chant can be kept up with at full speed, where a pass takes 800 ms" {
  var game = new_game()
  for _ in 0..30 { game.clear_next_rope() }
  expect game.streak == 30
  expect game.wait(800).count(event => event is :ticked(_)) == 32
}

test "after a trip, everything waits for the giggle and then starts slowly" {
  var game = new_game()
  for _ in 0..4 { game.clear_next_rope() }
  while not game.wait(1).has(:tripped) {}
  expect game.streak == 0 and not game.hop()
  expect game.hold(1199, [:north]) == []
  expect game.wait(1000).count(event => event is :ticked(_)) == 10
}

test "there's no second hop until the walker has landed" {
  var game = new_game()
  expect game.hop()
  game.wait(599)
  expect not game.hop()
  game.wait(1)
  expect game.hop()
}

test "someone who hopped too early clears the rope by hopping again when they're told to" {
  var game = new_game()
  game.wait(1800)
  expect game.hop()
  while not game.is_time_to_hop() { game.wait(1) }
  expect game.hop() and game.wait(500).has(:cleared)
}

test "a coat keeps the walker up for longer" {
  companion = each(Word.boat, Word.goat, Word.coat)
  var game = new_game(companion: companion)
  expect game.hop()
  game.wait(600)
  expect game.flight.is_running() == (companion == :coat)
}

test "walking finds each word once" {
  var game = new_game()
  events = game.hold(960, [:north])
  expect game.world.walker == Spot { x: 0, y: -4 }
  expect events.filter(event => event is :found(_)) == [:found(:tray), :found(:dune)]
}

test "someone who sets off at once has a swatch of where they stood" {
  var game = new_game()
  _ = game.advance(1, [:north])
  expect game.found == Set.of([Word.boat, :bay, :tray])
}

test "a blocked walker takes their second choice, or is told what's in the way" {
  var game = new_game(Spot { x: 1, y: -1 }, companion: :goat)
  expect game.advance(50, [:east]) == [:blocked(:lake)]
  expect game.advance(1, [:east, :west]).has(:stepped)
  expect game.world.walker == Spot { x: 0, y: -1 }
}

test "someone who never jumps can still hold any course" (x: i16, y: i16, way: Way) {
  var game = new_game(Spot { x, y }, companion: :coat)
  for _ in 0..3 {
    start = game.world.walker
    _ = game.hold(3 * (3200 + giggle_ms), [way])
    expect game.world.walker != start
  }
}

test "the cue counts down to the very moment that the rope comes, at any pace" {
  var game = new_game()
  for _ in 0..each(0, 2, 7, 16) { game.clear_next_rope() }
  while game.ms_to_rope() is none { game.wait(7) }
  companion = game.world.companion
  game.wait((game.ms_to_rope() else 0) - 1)
  expect game.world.companion == companion
  game.wait(1)
  expect game.world.companion != companion
}

// The rope reaches the walker's row on tick 27, and a tick lasts 25 ms.
test "someone who runs at a wide rope at full speed has their boat's line from the first step" {
  (sets_off_at, chanted_ms) = each((12, 374), (20, 174))
  var game = new_game(Spot { x: 5, y: -12 })
  for _ in 0..15 { game.clear_next_rope() }
  while game.world.swing != :wide_east or game.world.tick < sets_off_at { game.wait(1) }
  companion = game.world.companion
  expect not game.world.verse.has(companion)
  for _ in 0..chanted_ms {
    _ = game.advance(1, [:east])
    expect game.world.companion == companion and game.world.verse.has(companion)
  }

  _ = game.advance(1, [:east])
  expect game.world.companion != companion
}
