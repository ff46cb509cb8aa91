import ./play { Play }
import ./samples { new_game }
import ./spot { Spot, Way }

// A fresh game's first 3.3 s, with one hop.
fn first_rope(hop_at: Int, south_from: Int?) -> Play {
  var play = Play { game: new_game() }
  while play.now < 3300 {
    if play.now == hop_at {
      expect play.game.is_time_to_hop() == (hop_at >= 2280) and play.game.hop()
    }

    play.pass(if south_from is some(from) and from <= play.now < 3000 { [:south] } else { [] })
  }

  play
}

test "a hop on cue clears a rope that the walker is walking away from" {
  (hop_at, south_from) = each((2460, 2300), (2300, 2320))
  play = first_rope(hop_at, south_from)
  expect play.verdicts == [:cleared] and play.judged_at == [3000]
  expect play.game.streak == 1 and not play.game.giggle.is_running()
  expect play.game.world.walker == Spot { x: 0, y: 3 } and play.game.world.companion == :goat
}

// The last hop would have been clean if they had stood still.
test "a hop before the cue trips, whether the walker stands or walks away" {
  cases: List<(Int, Int?, Int)> = [(2100, none, 2799), (2100, 2300, 3099), (2279, 2300, 3099)]
  for (hop_at, south_from, trips_at) in cases {
    play = first_rope(hop_at, south_from)
    expect play.verdicts == [:tripped] and play.judged_at == [trips_at]
  }
}

test "a walker who's held up is cued again, and may hop again, as if they had landed" {
  var play = Play { game: new_game() }
  play.wait(2300)
  expect play.game.hop()
  play.go_to(2899, [:south])
  expect play.game.is_in_air() and not play.game.is_time_to_hop() and not play.game.hop()
  play.go_to(2900, [:south])
  expect play.game.is_time_to_hop() and play.game.hop()
}

test "a hop on the cue of a rope that then misses does nothing for the next rope" {
  var play = Play { game: new_game() }
  play.wait(1800)
  play.wait(900, [:south])
  expect play.game.is_time_to_hop() and play.game.hop()
  while play.game.world.swath.rope == :onward { play.wait(100, [:south]) }
  expect not play.game.is_in_air() and play.verdicts.is_empty()
  expect play.wait(3000).has(:tripped)
}

// The walker holds each leg's way for a while, and hops when "Hop!" has shown for `reaction` ms.
test "no rope trips a walker who hopped on its cue, at any pace and on any walk" (
  legs: List<(Way, u8)>,
  reaction: u8,
) {
  set_time_limit(120s)
  var play = Play { game: new_game(), hopping: :on_cue, frame_ms: 100 }
  play.build_run(each(0, 3, 14))
  var shown_ms = 0, is_promised = false
  for (way, frames) in legs {
    for _ in 0..frames {
      shown_ms = if play.game.is_time_to_hop() { shown_ms + 10 } else { 0 }
      if shown_ms > reaction and not is_promised { is_promised = play.game.hop() }
      (rope, companion) = (play.game.world.swath.rope, play.game.world.companion)
      events = play.wait(10, [way])
      if is_promised {
        expect not events.has(:tripped)
        if play.game.world.companion != companion { expect events.has(:cleared) }
      }

      if play.game.world.has_passed or play.game.world.swath.rope != rope { is_promised = false }
    }
  }
}
