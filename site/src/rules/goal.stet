// What the girls can dare the walker to do, and how they choose.
import ./country { Country }
import ./spot { Coordinate, Spot }
import ./words { Word }

const nearest_flag = 20
const farthest_stand = 40
const farthest_crossing = 80
pub const crossing_paces = 20

pub type Goal = stand(flag: Spot, word: Word) | cross(west: Spot, east: Spot)

pub fn crossing_from(west: Spot) -> Goal {
  :cross(west, Spot { x: west.x + crossing_paces, y: west.y })
}

// The word whose motif is on the card, and then on the ribbon.
pub fn Goal.emblem(self) -> Word {
  match self {
    :stand(_, word) => word
    :cross(_, _) => :bay
  }
}

pub fn Goal.nearer_flag(self, walker: Spot) -> Spot {
  match self {
    :stand(flag, _) => flag
    :cross(west, east) => if walker.paces_to(west) <= walker.paces_to(east) { west } else { east }
  }
}

// Whether the ropes could ever let this be done. No rope moves a place out of its family.
pub spec fn Goal.is_possible(self, country: Country) -> Bool {
  match self {
    :stand(flag, word) => word.rime == country.word_at(flag).rime
    :cross(west, east) => is_stretch(west, east, country)
  }
}

pub fn Goal.suits(self, country: Country) -> Bool {
  claim result == @is_possible(country)

  match self {
    :stand(flag, word) => word.is_in_family_of(country.word_at(flag))
    :cross(west, _) => self == crossing_from(west) and last_shore(west, country) is none
  }
}

pub spec fn is_bay(country: Country, spot: Spot) -> Bool {
  claim result == (country.word_at(spot) is :bay | :tray | :spray | :hay)

  country.word_at(spot).rime == Word.bay.rime
}

// The flags are 20 paces apart in one row, and all 21 places are of the bay's family.
pub spec fn is_stretch(west: Spot, east: Spot, country: Country) -> Bool {
  east.y == west.y and east.x == west.x + 20 and every spot: Spot {
    if spot.y == west.y and west.x <= spot.x <= east.x { is_bay(country, spot) }
  }
}

spec fn may_stand(flag: Spot, word: Word, walker: Spot, country: Country) -> Bool {
  now = country.word_at(flag)
  20 <= walker.paces_to(flag) <= 40 and word != now and word.rime == now.rime
}

spec fn may_cross(west: Spot, east: Spot, walker: Spot, country: Country) -> Bool {
  20 <= min(walker.paces_to(west), walker.paces_to(east)) <= 80 and is_stretch(west, east, country)
}

// The girls' rules allow this choice.
pub spec fn Goal.is_well_chosen(
  self,
  number: Int,
  walker: Spot,
  country: Country,
  found: Set<Word>,
  refused: Goal?,
) -> Bool {
  could_cross = number % 3 == 0 and any west: Spot {
    any east: Spot {
      may_cross(west, east, walker, country) and Goal.cross(west, east) != refused
    }
  }

  could_be_new = any flag: Spot {
    any word: Word {
      may_stand(flag, word, walker, country)
        and Goal.stand(flag, word) != refused
        and not found.has(word)
    }
  }

  self != refused and match self {
    :stand(flag, word) => may_stand(flag, word, walker, country)
      and not could_cross
      and not (could_be_new and found.has(word))
    :cross(west, east) => may_cross(west, east, walker, country) and number % 3 == 0
  }
}

// Chooses a goal for the dare of this number, other than the one that's `refused`. The same
// arguments always give the same goal, and `salt` scatters it among all that the rules allow.
pub fn choose_goal(
  number: Int,
  walker: Spot,
  country: Country,
  found: Set<Word>,
  refused: Goal?,
  salt: Int,
) -> Goal {
  claim result.is_well_chosen(number, walker, country, found, refused)

  if number % 3 == 0 {
    crossings = crossings_round(walker, country).filter(goal => goal != refused)
    if not crossings.is_empty() { return crossings[walker.roll(salt, crossings.size)] }
  }

  stands = stands_round(walker, country).filter(goal => goal != refused)
  novel = stands.filter(goal => not found.has(goal.emblem()))
  if not novel.is_empty() { return novel[walker.roll(salt, novel.size)] }
  stands[walker.roll(salt, stands.size)]
}

spec fn lists_stands_on(flag: Spot, goals: [Goal], walker: Spot, country: Country) -> Bool {
  every word: Word {
    if may_stand(flag, word, walker, country) { goals.has(:stand(flag, word)) }
  }
}

fn stands_round(walker: Spot, country: Country) -> List<Goal> {
  claim every goal in result {
    goal is :stand(flag, word) and may_stand(flag, word, walker, country)
  }

  claim every flag: Spot { lists_stands_on(flag, result, walker, country) }

  var goals = List<Goal>()
  for y in (walker.y - farthest_stand)..=(walker.y + farthest_stand) {
    for x in (walker.x - farthest_stand)..=(walker.x + farthest_stand) {
      invariant every spot: Spot {
        spot.y > y or (spot.y == y and spot.x >= x) or lists_stands_on(spot, goals, walker, country)
      }

      flag = Spot { x, y }
      if nearest_flag <= walker.paces_to(flag) <= farthest_stand {
        goals += stands_on(flag, country.word_at(flag))
      }
    }
  }

  goals
}

fn stands_on(flag: Spot, now: Word) -> List<Goal> {
  claim every goal: Goal {
    result.has(goal)
      == (goal is :stand(at, word) and at == flag and word != now and word.rime == now.rime)
  }

  Word.all
    .filter(word => word != now and word.is_in_family_of(now))
    .map(word => Goal.stand(flag, word))
}

fn crossings_round(walker: Spot, country: Country) -> List<Goal> {
  claim every goal in result {
    goal is :cross(west, east) and may_cross(west, east, walker, country)
  }

  claim every west: Spot {
    every east: Spot {
      if may_cross(west, east, walker, country) { result.has(:cross(west, east)) }
    }
  }

  var goals = List<Goal>()
  (first_x, last_x) = (walker.x - farthest_crossing - crossing_paces, walker.x + farthest_crossing)
  for y in (walker.y - farthest_crossing)..=(walker.y + farthest_crossing) {
    invariant every west: Spot {
      every east: Spot {
        if west.y < y and may_cross(west, east, walker, country) { goals.has(:cross(west, east)) }
      }
    }

    goals += crossings_in_row(y, first_x, last_x, country)
  }

  goals.filter(
    goal => nearest_flag <= walker.paces_to(goal.nearer_flag(walker)) <= farthest_crossing
  )
}

// The crossings whose western flags are from `first_x` to `last_x`.
fn crossings_in_row(y: Coordinate, first_x: Int, last_x: Int, country: Country) -> List<Goal> {
  claim every goal in result {
    goal is :cross(west, east) and is_stretch(west, east, country)
  }

  claim every west: Spot {
    every east: Spot {
      if west.y == y and first_x <= west.x <= last_x and is_stretch(west, east, country) {
        result.has(:cross(west, east))
      }
    }
  }

  var goals = List<Goal>(), x = first_x
  while x <= last_x {
    // A dare is set in the middle of play, so this skips all the stretches that one shore spoils.
    if last_shore(Spot { x, y }, country) is some(shore) {
      x = shore.x
    } else {
      goals.push(crossing_from(Spot { x, y }))
    }

    x += 1
  }

  goals
}

// The easternmost place of another family than the bay's, in the stretch that begins at `west`.
fn last_shore(west: Spot, country: Country) -> Spot? {
  claim if result is some(shore) {
    shore.y == west.y and west.x <= shore.x <= west.x + 20 and not is_bay(country, shore)
  } else {
    every spot: Spot {
      if spot.y == west.y and west.x <= spot.x <= west.x + 20 { is_bay(country, spot) }
    }
  }

  for x in reverse west.x..=(west.x + crossing_paces) {
    spot = Spot { x, y: west.y }
    if not country.word_at(spot).is_in_family_of(:bay) { return spot }
  }

  none
}
