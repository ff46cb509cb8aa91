import ./game { Event, Game }
import ./samples { new_game }
import ./spot { Spot, Way }

// A fresh game's first 3.3 s, with one hop. It gives each verdict's time, and the game at the end.
fn first_rope(hop_at: Int, south_from: Int?) -> (List<(Int, Event)>, Game) {
  var game = new_game(), verdicts = List<(Int, Event)>()
  for now in 0..3300 {
    if now == hop_at { expect game.is_time_to_hop() == (now >= 2280) and game.hop() }
    ways: List<Way> = if south_from is some(from) and from <= now < 3000 { [:south] } else { [] }
    for event in game.advance(1, ways) {
      if event is :cleared | :tripped { verdicts.push((now + 1, event)) }
    }
  }

  (verdicts, game)
}

test "a hop on cue clears a rope that the walker is walking away from" {
  (hop_at, south_from) = each((2460, 2300), (2300, 2320))
  (verdicts, game) = first_rope(hop_at, south_from)
  expect verdicts == [(3000, :cleared)] and game.streak == 1 and not game.giggle.is_running()
  expect game.world.walker == Spot { x: 0, y: 3 } and game.world.companion == :goat
}

test "a hop before the cue trips, whether the walker stands or walks away" {
  expect first_rope(2100, none).0 == [(2799, :tripped)]
  expect first_rope(2100, 2300).0 == [(3099, :tripped)]

  // This hop would have been clean if they had stood still.
  expect first_rope(2279, 2300).0 == [(3099, :tripped)]
}

test "a walker who's held up is cued again, and may hop again, as if they had landed" {
  var game = new_game()
  for _ in 0..23 { _ = game.advance(100, []) }
  expect game.hop()
  for _ in 0..599 { _ = game.advance(1, [:south]) }
  expect game.is_in_air() and not game.is_time_to_hop() and not game.hop()
  _ = game.advance(1, [:south])
  expect game.is_time_to_hop() and game.hop()
}

test "a hop on the cue of a rope that then misses does nothing for the next rope" {
  var game = new_game(), events = List<Event>()
  for _ in 0..18 { _ = game.advance(100, []) }
  for _ in 0..9 { _ = game.advance(100, [:south]) }
  expect game.is_time_to_hop() and game.hop()
  while game.world.swath.rope == :onward { events += game.advance(100, [:south]) }
  expect not game.is_in_air() and not events.any(event => event is :cleared | :tripped)
  for _ in 0..30 { events += game.advance(100, []) }
  expect events.has(:tripped)
}

// The walker holds each leg's way for a while, and hops when "Hop!" has shown for `reaction` ms.
test "no rope trips a walker who hopped on its cue, at any pace and on any walk" (
  legs: List<(Way, u8)>,
  reaction: u8,
) {
  set_time_limit(120s)
  var game = new_game()
  run = each(0, 3, 14)
  while game.streak < run {
    if game.is_time_to_hop() { expect game.hop() }
    _ = game.advance(100, [])
  }

  var shown_ms = 0, is_promised = false
  for (way, frames) in legs {
    for _ in 0..frames {
      shown_ms = if game.is_time_to_hop() { shown_ms + 10 } else { 0 }
      if shown_ms > reaction and not is_promised { is_promised = game.hop() }
      (rope, companion) = (game.world.swath.rope, game.world.companion)
      events = game.advance(10, [way])
      if is_promised {
        expect not events.has(:tripped)
        if game.world.companion != companion { expect events.has(:cleared) }
      }

      if game.world.has_passed or game.world.swath.rope != rope { is_promised = false }
    }
  }
}
