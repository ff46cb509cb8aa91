// The forms in which a journey is saved. The country is saved in squares, so that a rope only has
// to rewrite the few that it touches, however far the walker has been.
import json { Json }
import ./atlas { first_word }
import ./country { Country }
import ./dare { Dare, Ribbon }
import ./game { Event, Game }
import ./goal { Goal, crossing_from }
import ./spot { Spot, home }
import ./words { Word }
import ./world { World }

const square_paces = 8

pub data Journey {
  x: Int = 0,
  y: Int = 0,
  companion: Text = "boat",
  found: List<Text> = [],
  best_streak: Int = 0,
  era: Int = 0,
}

pub Journey is Json

pub fn journey_of(game: Game, best_streak: Int, era: Int = 0) -> Journey {
  Journey {
    x: game.world.walker.x,
    y: game.world.walker.y,
    companion: game.world.companion.name,
    found: Word.all.filter(word => game.found.has(word)).map(word => "{word.name}"),
    best_streak,
    era,
  }
}

// Each swatch and best run is also saved as a key of its own, which no later save can replace.
pub fn Journey.prize_keys(self) -> List<Text> {
  @found.map(name => "swatch:{name}") + ["run:{@best_streak}"]
}

pub fn Journey.with_prizes(self, keys: [Text]) -> Journey {
  var journey = self
  for key in keys {
    if key.strip_prefix("swatch:") is some(name) and not journey.found.has(name) {
      journey.found.push(name)
    }

    if key.strip_prefix("run:")?.to_int() is some(run) {
      journey.best_streak = max(journey.best_streak, run)
    }
  }

  journey
}

// A second copy of `dare_records`. It isn't in the journey, which is rewritten at every step.
pub data Spare { records: Map<Text, Text> = Map(), era: Int = 0 }

pub Spare is Json

// A crossing has its western flag, and no word.
data SavedDare { number: Int, swaps: Int, x: Int, y: Int, word: Text?, was_trying: Bool }

SavedDare is Json { is_saved = true }

// A ribbon's key is its number, so no number can have two, whichever tabs save them.
pub fn dare_records(dare: Dare, ribbons: [Ribbon]) -> Map<Text, Text> {
  (flag, word): (Spot, Text?) = match dare.goal {
    :stand(only, named) => (only, "{named.name}")
    :cross(west, _) => (west, none)
  }

  was_trying = dare.attempt is :under_way(_) | :ended(:reloaded)
  var records = Map.of(ribbons, ribbon => ("ribbon:{ribbon.number}", "{ribbon.word.name}"))
  records["dare"] = json.encode(SavedDare {
    number: dare.number,
    swaps: dare.swaps,
    x: flag.x,
    y: flag.y,
    word,
    was_trying,
  })

  records
}

fn ribbons_in(records: Map<Text, Text>) -> List<Ribbon> {
  var ribbons = List<Ribbon>()
  for key, name in records {
    if parse_ribbon(key, name) is some(ribbon) { ribbons.push(ribbon) }
  }

  ribbons
}

fn parse_ribbon(key: Str, name: Str) -> Ribbon? {
  number = try i32.of(try key.strip_prefix("ribbon:")?.to_int())
  if number < 1 { return none }
  Ribbon { number, word: try Word.from_name(name) }
}

fn dare_in(records: Map<Text, Text>) -> Dare? {
  saved = try json.try_decode<SavedDare>(try records.get("dare"))
  flag = try plausible_spot(saved.x, saved.y)
  goal = if saved.word is some(name) {
    Goal.stand(flag, try Word.from_name(name))
  } else {
    crossing_from(flag)
  }

  Dare {
    number: saved.number,
    swaps: try i32.of(saved.swaps),
    goal,
    attempt: if saved.was_trying and goal is :cross(_, _) { :ended(:reloaded) } else { :untried },
  }
}

// A square is known by its northwest corner.
pub fn square_of(spot: Spot) -> Spot {
  claim 0 <= spot.x - result.x < square_paces and 0 <= spot.y - result.y < square_paces
  claim result.x % square_paces == 0 and result.y % square_paces == 0

  Spot { x: spot.x - spot.x.floor_mod(square_paces), y: spot.y - spot.y.floor_mod(square_paces) }
}

// The squares that have to be saved after these events.
pub fn squares_touched(events: [Event]) -> Set<Spot> {
  claim every event in events {
    if event is :brushed(spot, _) { result.has(square_of(spot)) }
  }

  var touched = Set<Spot>()
  for event in events {
    if event is :brushed(spot, _) { touched.add(square_of(spot)) }
  }

  touched
}

pub fn square_key(corner: Spot) -> Text { "{corner.x},{corner.y}" }

// One digit for each spot, which says how many rhymes on it is from how it was first printed. So
// whatever is read back, no place can leave its family.
pub fn square_digits(country: Country, corner: Spot) -> Text {
  var digits = ""
  for spot in spots_in(corner) {
    var word = first_word(spot), turns = 0
    while word != country.word_at(spot) {
      word = word.rhyme(:onward)
      turns += 1
    }

    digits.add("{turns}")
  }

  digits
}

// Whatever makes no sense is left as it would be in a new game. `spare` is a second copy of the
// dare's records, and either copy may be behind the other.
pub fn restore(journey: Journey, records: Map<Text, Text>, spare: Map<Text, Text> = Map()) -> Game {
  var country = Country()
  for key, digits in records {
    corner = parse_key(key) else continue
    for i, spot in spots_in(corner) {
      for _ in 0..(digits.bytes.get(i)?.to_digit(10) else 0) { country.brush(spot, :onward) }
    }
  }

  named = Word.from_name(journey.companion) else :boat
  companion = if named.rime == Word.boat.rime { named } else { Word.boat }
  world = World(country, plausible_spot(journey.x, journey.y) else home, companion)
  by_number = Map.of(ribbons_in(spare) + ribbons_in(records), ribbon => (ribbon.number, ribbon))
  dares = [dare_in(records), dare_in(spare)].filter_map(dare => dare)
  Game(
    world,
    journey.found.filter_map(name => Word.from_name(name)),
    ribbons: by_number.values().sorted_by(ribbon => ribbon.number),
    left_open: dares.sorted_by(dare => (dare.number, dare.swaps)).last(),
  )
}

fn spots_in(corner: Spot) -> List<Spot> {
  List.filled_by(square_paces * square_paces, i => Spot {
    x: corner.x + i % square_paces,
    y: corner.y + i / square_paces,
  })
}

fn parse_key(key: Str) -> Spot? {
  (x, some(y)) = key.cut(',') else return none
  corner = square_of(try plausible_spot(try x.to_int(), try y.to_int()))
  if square_key(corner) == key { corner } else { none }
}

// Nobody walks two billion paces, and this keeps a forged place well inside a Coordinate's limits.
fn plausible_spot(x: Int, y: Int) -> Spot? { Spot { x: try i32.of(x), y: try i32.of(y) } }
