// What the girls can dare the walker to do, and how they choose.
import ./country { Country }
import ./spot { Coordinate, Spot }
import ./words { Word }

const nearest_flag = 20
const farthest_stand = 40
const farthest_crossing = 80
pub const crossing_paces = 20

pub type Goal = stand(flag: Spot, word: Word) | cross(west: Spot, east: Spot)

pub fn crossing_from(west: Spot) -> Goal {
  :cross(west, Spot { x: west.x + crossing_paces, y: west.y })
}

// The word whose motif is on the card, and then on the ribbon.
pub fn Goal.emblem(self) -> Word {
  match self {
    :stand(_, word) => word
    :cross(_, _) => :bay
  }
}

pub fn Goal.nearer_flag(self, walker: Spot) -> Spot {
  match self {
    :stand(flag, _) => flag
    :cross(west, east) => if walker.paces_to(west) <= walker.paces_to(east) { west } else { east }
  }
}

// Whether the ropes could ever let this be done. No rope moves a place out of its family.
pub fn Goal.suits(self, country: Country) -> Bool {
  match self {
    :stand(flag, word) => word.is_in_family_of(country.word_at(flag))
    :cross(west, _) => self == crossing_from(west) and last_shore(west, country) is none
  }
}

// Chooses a goal for the dare of this number, other than the one that's `refused`. The same
// arguments always give the same goal, and `salt` scatters it among all that the rules allow.
pub fn choose_goal(
  number: Int,
  walker: Spot,
  country: Country,
  found: Set<Word>,
  refused: Goal?,
  salt: Int,
) -> Goal {
  if number % 3 == 0 {
    crossings = crossings_round(walker, country).filter(goal => goal != refused)
    if not crossings.is_empty() { return crossings[walker.roll(salt, crossings.size)] }
  }

  stands = stands_round(walker, country).filter(goal => goal != refused)
  novel = stands.filter(goal => not found.has(goal.emblem()))
  if not novel.is_empty() { return novel[walker.roll(salt, novel.size)] }
  stands[walker.roll(salt, stands.size)]
}

fn stands_round(walker: Spot, country: Country) -> List<Goal> {
  var goals = List<Goal>()
  for y in (walker.y - farthest_stand)..=(walker.y + farthest_stand) {
    for x in (walker.x - farthest_stand)..=(walker.x + farthest_stand) {
      flag = Spot { x, y }
      if nearest_flag <= walker.paces_to(flag) <= farthest_stand {
        goals += stands_on(flag, country.word_at(flag))
      }
    }
  }

  goals
}

fn stands_on(flag: Spot, now: Word) -> List<Goal> {
  Word.all
    .filter(word => word != now and word.is_in_family_of(now))
    .map(word => Goal.stand(flag, word))
}

fn crossings_round(walker: Spot, country: Country) -> List<Goal> {
  var goals = List<Goal>()
  (first_x, last_x) = (walker.x - farthest_crossing - crossing_paces, walker.x + farthest_crossing)
  for y in (walker.y - farthest_crossing)..=(walker.y + farthest_crossing) {
    goals += crossings_in_row(y, first_x, last_x, country)
  }

  goals.filter(
    goal => nearest_flag <= walker.paces_to(goal.nearer_flag(walker)) <= farthest_crossing
  )
}

// The crossings whose western flags are from `first_x` to `last_x`.
fn crossings_in_row(y: Coordinate, first_x: Int, last_x: Int, country: Country) -> List<Goal> {
  var goals = List<Goal>(), x = first_x
  while x <= last_x {
    // A dare is set in the middle of play, so this skips all the stretches that one shore spoils.
    if last_shore(Spot { x, y }, country) is some(shore) {
      x = shore.x
    } else {
      goals.push(crossing_from(Spot { x, y }))
    }

    x += 1
  }

  goals
}

// The easternmost place of another family than the bay's, in the stretch that begins at `west`.
fn last_shore(west: Spot, country: Country) -> Spot? {
  for x in reverse west.x..=(west.x + crossing_paces) {
    spot = Spot { x, y: west.y }
    if not country.word_at(spot).is_in_family_of(:bay) { return spot }
  }

  none
}
