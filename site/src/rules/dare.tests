import random
import ./game { Event, Game }
import ./samples { bay_crossing, east_flag, game_with_dare, new_game, ribbons_before, west_flag }
import ./spot { Way, home }

// A late hop is made while the jump waits to be judged, and is clean too.
type Hopping = early | late | not_at_all

// Plays for 10 ms, and on through a late hop.
fn play(edit game: Game, ways: [Way], hopping: Hopping = :early) -> ignorable List<Event> {
  if hopping == :early and (game.ms_to_rope() else 1000) <= 150 { _ = game.hop() }
  companion = game.world.companion
  var events = game.advance(10, ways)
  if hopping != :not_at_all and game.world.companion != companion and not events.has(:cleared) {
    events += game.advance(85, ways)
    expect game.hop()
    events += game.advance(1, ways)
  }

  events
}

fn stay_for_a_rope(edit game: Game, hopping: Hopping = :early) {
  swing = game.world.swing
  while game.world.swing == swing { play(edit game, [], hopping: hopping) }
}

fn build_run(edit game: Game, run: Int) {
  while game.streak < run { play(edit game, []) }
}

fn walk(edit game: Game, way: Way, paces: Int) {
  start = game.world.walker
  while game.world.walker.paces_to(start) < paces { play(edit game, [way]) }
}

fn underfoot(game: Game) -> Word { game.world.country.word_at(game.world.walker) }

test "a dare needs a run of twice its number, up to 14" {
  (number, run) = each((1, 2), (2, 4), (3, 6), (6, 12), (7, 14), (8, 14), (500, 14))
  game = new_game(ribbons: ribbons_before(number))
  expect game.dare.number == number and game.dare.run_needed() == run
}

test "a standing dare takes the word and the run together" {
  var game = game_with_dare(1, :stand(home, :tray), home)
  for (word, run) in [(Word.tray, 1), (Word.bay, 2)] {
    stay_for_a_rope(edit game)
    expect underfoot(game) == word and game.streak == run and game.ribbons.is_empty()
  }

  stay_for_a_rope(edit game)
  expect game.ribbons == [Ribbon { number: 1, word: :tray }]
  expect game.streak == 3 and game.dare.number == 2 and game.dare.run_needed() == 4
}

test "the rope that trips the walker wins nothing, though it makes the word" {
  var game = game_with_dare(1, :stand(home, :tray), home)
  for (hopping, word, run) in [
    (Hopping.early, Word.tray, 1), (Hopping.early, Word.bay, 2), (Hopping.not_at_all, Word.tray, 0),
    (Hopping.early, Word.tray, 0), (Hopping.early, Word.spray, 1),
  ] {
    stay_for_a_rope(edit game, hopping: hopping)
    expect underfoot(game) == word and game.streak == run and game.ribbons.is_empty()
  }

  stay_for_a_rope(edit game)
  expect game.streak == 2 and game.ribbons == [Ribbon { number: 1, word: :tray }]
}

test "being beside the flag wins nothing, and stepping onto it wins at once" {
  var game = game_with_dare(1, :stand(home, :tray), home.beside(:south))
  for _ in 0..3 { stay_for_a_rope(edit game) }
  expect game.world.country.word_at(home) == :tray and game.ribbons.is_empty()
  expect game.advance(1, [:north]).has(:won(Ribbon { number: 1, word: :tray }))
}

// The walker arrives with no run, at each point of the girls' figure. Families have 2, 3 or 4
// words.
test "someone who stays on the flag and jumps cleanly wins the hardest dare within 32 ropes" {
  set_time_limit(120s)
  (flag, family_size) = each((Spot { x: -2, y: -4 }, 2), (Spot { x: 5, y: -5 }, 3), (home, 4))
  hopping = each(Hopping.early, Hopping.late)
  family = Word.all.filter(word => word.is_in_family_of(Country().word_at(flag)))
  expect family.size == family_size
  for word in family {
    for ropes_gone in 0..8 {
      var game = game_with_dare(7, :stand(flag, word), flag)
      for _ in 0..ropes_gone { stay_for_a_rope(edit game, hopping: :not_at_all) }

      // A rope that was already passing when they arrived would be the 32nd.
      for _ in 0..31 { stay_for_a_rope(edit game, hopping: hopping) }
      expect game.ribbons[6..] == [Ribbon { number: 7, word }]
    }
  }
}

test "a try begins at whichever flag the walker first has the run on" {
  var game = game_with_dare(3, bay_crossing, east_flag)
  build_run(edit game, 5)
  walk(edit game, :west, 9)
  expect game.dare.next_flag(game.world.walker) == east_flag
  walk(edit game, :west, 2)
  expect game.dare.next_flag(game.world.walker) == west_flag
  walk(edit game, :west, 8)
  build_run(edit game, 7)
  expect game.dare.attempt == :untried
  walk(edit game, :west, 1)
  expect game.ribbons.size == 2 and game.dare.attempt == :under_way(east_flag)
  expect game.dare.next_flag(west_flag) == east_flag
  walk(edit game, :east, 19)
  expect game.ribbons.size == 2
  walk(edit game, :east, 1)
  expect game.ribbons[2..] == [Ribbon { number: 3, word: :bay }] and game.dare.number == 4
}

fn game_in_a_try() -> Game {
  var game = game_with_dare(3, bay_crossing, west_flag)
  build_run(edit game, 6)
  expect game.dare.attempt == :under_way(east_flag)
  game
}

test "coming back to the flag where a try began wins nothing, and the try goes on" {
  var game = game_in_a_try()
  walk(edit game, :east, 1)
  walk(edit game, :west, 1)
  expect game.ribbons.size == 2 and game.dare.attempt == :under_way(east_flag)
}

test "a trip or a step onto another family ends a try, and the finish then wins nothing" {
  mishap = each(Mishap.tripped, Mishap.strayed)
  var game = game_in_a_try()
  walk(edit game, :east, 10)
  if mishap == :tripped {
    while game.streak > 0 { play(edit game, [], hopping: :not_at_all) }
  } else {
    while underfoot(game) is :bay | :tray | :spray | :hay {
      expect game.dare.attempt == :under_way(east_flag)
      walk(edit game, :south, 1)
    }
  }

  expect game.dare.attempt == :ended(mishap)
  walk(edit game, :north, game.world.walker.y - east_flag.y)
  build_run(edit game, 6)
  walk(edit game, :east, 9)
  expect game.dare.attempt == :ended(mishap)
  walk(edit game, :east, 1)
  expect game.ribbons.size == 2 and game.dare.goal == :cross(west_flag, east_flag)
  expect game.dare.attempt == :under_way(west_flag)
}

test "holding toward the other flag and jumping cleanly wins, whatever the land has become" (
  seed: u16,
  is_eastward: Bool,
  is_late: Bool,
) {
  var rng = random.new(seed), country = Country()
  for x in west_flag.x..=east_flag.x {
    for _ in 0..rng.below(4) { country.brush(Spot { x, y: west_flag.y }, :onward) }
  }

  (start, way) = if is_eastward { (west_flag, Way.east) } else { (east_flag, Way.west) }
  number = [3, 6, 9][rng.below(3)]
  var game = game_with_dare(number, bay_crossing, start, country: country)
  build_run(edit game, game.dare.run_needed())
  for _ in 0..rng.below(700) { play(edit game, []) }
  while game.dare.attempt is :under_way(_) {
    play(edit game, [way], hopping: if is_late { :late } else { :early })
  }

  expect game.ribbons[number - 1..] == [Ribbon { number, word: :bay }]
  expect game.world.walker.paces_to(start) == 20
}

test "another dare has the same number, is set from where the walker is, and wins nothing" {
  var game = game_in_a_try()
  for _ in 0..5 {
    refused = game.dare.goal
    game.swap_dare()
    expect game.dare.goal != refused and game.dare.number == 3 and game.dare.attempt == :untried
    expect game.ribbons.size == 2 and game.streak == 6
    expect 20 <= west_flag.paces_to(game.dare.next_flag(west_flag)) <= 80
  }
}
