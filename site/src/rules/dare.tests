import random
import ./game { Game }
import ./play { Hopping, Play }
import ./samples { bay_crossing, east_flag, game_with_dare, new_game, ribbons_before, west_flag }
import ./spot { Way, home }

// These tests go 10 ms at a time, and hop when the rope is near.
fn play_dare(number: Int, goal: Goal, walker: Spot, country: Country = Country()) -> Play {
  game = game_with_dare(number, goal, walker, country: country)
  Play { game, hopping: :when_near, frame_ms: 10 }
}

fn underfoot(game: Game) -> Word { game.world.country.word_at(game.world.walker) }

test "a dare needs a run of twice its number, up to 14" {
  (number, run) = each((1, 2), (2, 4), (3, 6), (6, 12), (7, 14), (8, 14), (500, 14))
  game = new_game(ribbons: ribbons_before(number))
  expect game.dare.number == number and game.dare.run_needed() == run
}

test "a standing dare takes the word and the run together" {
  var play = play_dare(1, :stand(home, :tray), home)
  for (word, run) in [(Word.tray, 1), (Word.bay, 2)] {
    play.finish_turn()
    expect underfoot(play.game) == word and play.game.streak == run and play.game.ribbons.is_empty()
  }

  play.finish_turn()
  expect play.game.ribbons == [Ribbon { number: 1, word: :tray }]
  expect play.game.streak == 3 and play.game.dare.number == 2 and play.game.dare.run_needed() == 4
}

test "the rope that trips the walker wins nothing, though it makes the word" {
  var play = play_dare(1, :stand(home, :tray), home)
  for (hopping, word, run) in [
    (Hopping.when_near, Word.tray, 1),
    (Hopping.when_near, Word.bay, 2),
    (Hopping.not_at_all, Word.tray, 0),
    (Hopping.when_near, Word.tray, 0),
    (Hopping.when_near, Word.spray, 1),
  ] {
    play.hopping = hopping
    play.finish_turn()
    expect underfoot(play.game) == word and play.game.streak == run and play.game.ribbons.is_empty()
  }

  play.finish_turn()
  expect play.game.streak == 2 and play.game.ribbons == [Ribbon { number: 1, word: :tray }]
}

test "being beside the flag wins nothing, and stepping onto it wins at once" {
  var play = play_dare(1, :stand(home, :tray), home.beside(:south))
  for _ in 0..3 { play.finish_turn() }
  expect play.game.world.country.word_at(home) == :tray and play.game.ribbons.is_empty()
  expect play.wait(1, [:north]).has(:won(Ribbon { number: 1, word: :tray }))
}

// The walker arrives with no run, at each point of the girls' figure. Families have 2, 3 or 4
// words.
test "someone who stays on the flag and jumps cleanly wins the hardest dare within 32 ropes" {
  set_time_limit(120s)
  (flag, family_size) = each((Spot { x: -2, y: -4 }, 2), (Spot { x: 5, y: -5 }, 3), (home, 4))
  hopping = each(Hopping.when_near, Hopping.late)
  family = Word.all.filter(word => word.is_in_family_of(Country().word_at(flag)))
  expect family.size == family_size
  for word in family {
    for ropes_gone in 0..8 {
      var play = play_dare(7, :stand(flag, word), flag)
      play.hopping = :not_at_all
      for _ in 0..ropes_gone { play.finish_turn() }

      // A rope that was already passing when they arrived would be the 32nd.
      play.hopping = hopping
      for _ in 0..31 { play.finish_turn() }
      expect play.game.ribbons[6..] == [Ribbon { number: 7, word }]
    }
  }
}

test "a try begins at whichever flag the walker first has the run on" {
  var play = play_dare(3, bay_crossing, east_flag)
  play.build_run(5)
  play.walk(:west, 9)
  expect play.game.dare.next_flag(play.game.world.walker) == east_flag
  play.walk(:west, 2)
  expect play.game.dare.next_flag(play.game.world.walker) == west_flag
  play.walk(:west, 8)
  play.build_run(7)
  expect play.game.dare.attempt == :untried
  play.walk(:west, 1)
  expect play.game.ribbons.size == 2 and play.game.dare.attempt == :under_way(east_flag)
  expect play.game.dare.next_flag(west_flag) == east_flag
  play.walk(:east, 19)
  expect play.game.ribbons.size == 2
  play.walk(:east, 1)
  expect play.game.ribbons[2..] == [Ribbon { number: 3, word: :bay }] and play.game.dare.number == 4
}

fn play_in_a_try() -> Play {
  var play = play_dare(3, bay_crossing, west_flag)
  play.build_run(6)
  expect play.game.dare.attempt == :under_way(east_flag)
  play
}

test "coming back to the flag where a try began wins nothing, and the try goes on" {
  var play = play_in_a_try()
  play.walk(:east, 1)
  play.walk(:west, 1)
  expect play.game.ribbons.size == 2 and play.game.dare.attempt == :under_way(east_flag)
}

test "a trip or a step onto another family ends a try, and the finish then wins nothing" {
  mishap = each(Mishap.tripped, Mishap.strayed)
  var play = play_in_a_try()
  play.walk(:east, 10)
  if mishap == :tripped {
    play.hopping = :not_at_all
    while play.game.streak > 0 { play.pass() }
    play.hopping = :when_near
  } else {
    while underfoot(play.game) is :bay | :tray | :spray | :hay {
      expect play.game.dare.attempt == :under_way(east_flag)
      play.walk(:south, 1)
    }
  }

  expect play.game.dare.attempt == :ended(mishap)
  play.walk(:north, play.game.world.walker.y - east_flag.y)
  play.build_run(6)
  play.walk(:east, 9)
  expect play.game.dare.attempt == :ended(mishap)
  play.walk(:east, 1)
  expect play.game.ribbons.size == 2 and play.game.dare.goal == :cross(west_flag, east_flag)
  expect play.game.dare.attempt == :under_way(west_flag)
}

test "holding toward the other flag and jumping cleanly wins, whatever the land has become" (
  seed: u16,
  is_eastward: Bool,
  is_late: Bool,
) {
  var rng = random.new(seed), country = Country()
  for x in west_flag.x..=east_flag.x {
    for _ in 0..rng.below(4) { country.brush(Spot { x, y: west_flag.y }, :onward) }
  }

  (start, way) = if is_eastward { (west_flag, Way.east) } else { (east_flag, Way.west) }
  number = [3, 6, 9][rng.below(3)]
  var play = play_dare(number, bay_crossing, start, country: country)
  play.build_run(play.game.dare.run_needed())
  for _ in 0..rng.below(700) { play.pass() }
  if is_late { play.hopping = :late }
  while play.game.dare.attempt is :under_way(_) { play.pass([way]) }
  expect play.game.ribbons[number - 1..] == [Ribbon { number, word: :bay }]
  expect play.game.world.walker.paces_to(start) == 20
}

test "another dare has the same number, is set from where the walker is, and wins nothing" {
  var play = play_in_a_try()
  for _ in 0..5 {
    refused = play.game.dare.goal
    play.game.swap_dare()
    expect play.game.dare.goal != refused
      and play.game.dare.number == 3
      and play.game.dare.attempt == :untried
    expect play.game.ribbons.size == 2 and play.game.streak == 6
    expect 20 <= west_flag.paces_to(play.game.dare.next_flag(west_flag)) <= 80
  }
}
