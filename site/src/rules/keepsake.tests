import codec
import sha256
import ./samples { bay_crossing, east_flag, new_game, ribbons_before }
import ./spot { Way }
import ./words { Rope }

test "every place is read back as it was saved" (brushes: List<(i8, i8, Rope)>) {
  var country = Country(), squares = Map<Text, Text>()
  for (x, y, rope) in brushes {
    spot = Spot { x: x % 10, y: y % 3 }
    country.brush(spot, rope)
    squares[square_key(square_of(spot))] = square_digits(country, square_of(spot))
  }

  restored = restore(Journey {}, squares).world.country
  for y in -4..=4 {
    for x in -11..=11 {
      expect restored.word_at(Spot { x, y }) == country.word_at(Spot { x, y })
    }
  }
}

type Legs = List<Way> where 1 <= it.size <= 8

test "saving the squares that each frame touches keeps the whole country, anywhere" (
  x: i32,
  y: i32,
  legs: Legs,
) {
  start = Spot { x: x / 2, y: y / 2 }
  var game = new_game(start), squares = Map<Text, Text>()
  var swept = Set<Spot>()
  for way in legs {
    for _ in 0..27 {
      for spot in game.world.swath.spots() { swept.add(spot) }
      for corner in squares_touched(game.advance(100, [way])) {
        squares[square_key(corner)] = square_digits(game.world.country, corner)
      }
    }
  }

  restored = restore(journey_of(game, 0), squares)
  for spot in swept {
    expect restored.world.country.word_at(spot) == game.world.country.word_at(spot)
  }

  expect restored.world.walker == game.world.walker and restored.found == game.found
  expect restored.world.companion == game.world.companion
}

test "a journey is read back as it was saved" {
  journey = Journey {
    x: -40,
    y: 7,
    companion: "coat",
    found: ["coat", "bees", "mat"],
    best_streak: 3,
  }

  expect journey_of(restore(journey, Map()), 3) == journey
}

// This square is from a real save, made after three ropes at home.
test "a square that an earlier build saved is read back" {
  digits = "1110033300000333000003330000333300033320000000000000000000000000"
  country = restore(Journey {}, Map.of(["0,0"], key => (key, digits))).world.country
  expect List.filled_by(8, x => country.word_at(Spot { x, y: 0 }))
    == [:tray, :tray, :snake, :lake, :lake, :rake, :rake, :balloon]
}

// A save only says how many rhymes on each place is. So a change to the atlas, or to the order of a
// family, would change the land in every save, and needs a new form of saving.
test "saved digits still stand for the same words" {
  var words = ""
  for y in -150..150 by 3 {
    for x in -150..150 by 3 { words.add(first_word(Spot { x, y }).name) }
  }

  for word in Word.all { words.add(word.rhyme(:onward).name) }
  expect codec.hex(sha256.sha256(words)[..8]) == "a6861d817ad69d55"
}

test "the prizes of several tabs add up, in whichever order they were saved" {
  first = Journey { found: ["boat", "bees"], best_streak: 10 }
  second = Journey { found: ["boat", "cake"], best_streak: 9 }
  (earlier, later) = each((first, second), (second, first))
  journey = later.with_prizes(earlier.prize_keys() + ["0,8"] + later.prize_keys())
  expect journey.found.sorted() == ["bees", "boat", "cake"] and journey.best_streak == 10
}

test "a square that's saved under a damaged key is left out" {
  country = restore(Journey {}, Map.of(["1,0"], key => (key, "1"))).world.country
  expect country.word_at(Spot { x: 1, y: 0 }) == :bay
}

test "whatever else is in a save, a square is read back as it was written" (x: i8, y: i8) {
  stray = "{each("", "0", "+")}{x % 8},{y % 8}"
  written = "0110".repeat(16)
  var squares = Map<Text, Text>()
  squares[stray] = "1".repeat(64)
  squares[square_key(home)] = written
  expect square_digits(restore(Journey {}, squares).world.country, home) == written
}

test "any save at all gives a game that can be played" (journey: Journey, key: Text, digits: Text) {
  var game = restore(journey, Map.of([key, "0,0"], name => (name, digits)))
  expect game.world.companion is :boat | :goat | :coat
  expect game.advance(100, [:east]).has(:ticked(1))
}

// The records of a game whose ribbons all have this word.
fn records_at(number: Int, goal: Goal, word: Word = :cat, swaps: Int = 0) -> Map<Text, Text> {
  dare_records(Dare { number, swaps, goal }, ribbons_before(number, word: word))
}

test "the dare and the ribbons are read back from either copy, wherever the walker has got to" (
  x: i16,
  y: i16,
  won: u8,
) {
  ribbons = ribbons_before(Int(won) + 1)
  var game = new_game(Spot { x, y }, ribbons: ribbons)
  game.swap_dare()
  saved = dare_records(game.dare, game.ribbons)
  for restored in [restore(Journey {}, saved), restore(Journey {}, Map(), spare: saved)] {
    expect restored.dare == game.dare and restored.ribbons == ribbons
  }
}

test "a dare and its ribbons are saved in a form that mustn't change" {
  dare = Dare { number: 3, swaps: 1, goal: bay_crossing, attempt: :under_way(east_flag) }
  saved = dare_records(dare, [Ribbon { number: 1, word: :tray }, Ribbon { number: 2, word: :fox }])
  expect saved.map((key, text) => "{key} {text}") == [
    "ribbon:1 tray",
    "ribbon:2 fox",
    `dare {"number":3,"swaps":1,"x":-18,"y":44,"was_trying":true}`,
  ]
  expect restore(Journey {}, saved).dare == Dare { ..dare, attempt: :ended(:reloaded) }
}

test "of two copies, the later dare is open, and each number has one ribbon" {
  behind = each(records_at(2, :stand(home, :hay)), records_at(3, :stand(home, :hay)))
  ahead = records_at(3, bay_crossing, word: :fox, swaps: 1)
  for game in [
    restore(Journey {}, behind, spare: ahead),
    restore(Journey {}, ahead, spare: behind),
  ] {
    expect game.dare.goal == bay_crossing and game.ribbons.map(ribbon => ribbon.number) == [1, 2]
  }
}

test "a save from before dares keeps everything, and has dare 1 set from its place" {
  found = Word.all[..30].map(word => "{word.name}")
  journey = Journey { x: 2, y: 44, companion: "goat", found, best_streak: 20 }
  game = restore(journey, Map.of(["0,0"], key => (key, "1")))
  expect journey_of(game, 20) == journey and game.world.country.word_at(home) == :tray
  expect game.ribbons.is_empty() and game.dare.number == 1
  expect 20 <= game.world.walker.paces_to(game.dare.next_flag(home)) <= 40
  expect not game.found.has(game.dare.goal.emblem())
}

test "a saved dare that could never be won gives way to a new one" {
  goal = each(Goal.stand(home, :cat), crossing_from(home))
  game = restore(Journey {}, records_at(3, goal))
  expect game.dare.number == 3 and game.dare.goal != goal and game.ribbons.size == 2
}

test "a damaged record gives no ribbon" {
  (key, text) = each(
    ("ribbon:0", "cat"),
    ("ribbon:-1", "cat"),
    ("ribbon:1", "dog"),
    ("ribbon:", "cat"),
    ("ribbon:9223372036854775807", "cat"),
    ("dare", `{"number":`),
  )
  game = restore(Journey {}, Map.of([key], name => (name, text)))
  expect game.ribbons.is_empty() and game.dare.number == 1
}
