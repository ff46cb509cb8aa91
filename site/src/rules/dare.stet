// The dare that's open, how the walker is getting on with it, and the ribbons for those before it.
import ./country { Country }
import ./goal { Goal, choose_goal }
import ./spot { Spot }
import ./words { Word }
import ./world { World }

const longest_run_needed = 14

pub data Ribbon { key number: Int, word: Word }

// Why a try ended.
pub type Mishap = tripped | strayed | reloaded

// The latest try at a crossing.
pub type Attempt = untried | under_way(finish: Spot) | ended(Mishap)

// `swaps` is how many other dares of this number the player has turned down.
pub data Dare { number: Int, swaps: Int, goal: Goal, attempt: Attempt = :untried }

pub fn set_dare(number: Int, world: World, found: Set<Word>) -> Dare {
  claim result.number == number and result.attempt == :untried
  claim result.goal.is_well_chosen(number, world.walker, world.country, found, none)

  goal = choose_goal(number, world.walker, world.country, found, none, number)
  Dare { number, swaps: 0, goal }
}

pub fn Dare.another(self, world: World, found: Set<Word>) -> Dare {
  swaps = @swaps + 1
  goal = choose_goal(@number, world.walker, world.country, found, @goal, @number + swaps)
  Dare { number: @number, swaps, goal }
}

pub fn Dare.run_needed(self) -> Int { min(2 * @number, longest_run_needed) }

// The flag that the card and the pointer lead to.
pub fn Dare.next_flag(self, walker: Spot) -> Spot {
  if @attempt is :under_way(finish) { finish } else { @goal.nearer_flag(walker) }
}

pub fn Dare.end_try_on_mishap(edit self, walker: Spot, country: Country, has_tripped: Bool) {
  if @attempt is not :under_way(_) { return }
  if not country.word_at(walker).is_in_family_of(:bay) {
    @attempt = :ended(:strayed)
  } else if has_tripped {
    @attempt = :ended(:tripped)
  }
}

pub fn Dare.begin_try_on_flag(edit self, walker: Spot, run: Int) {
  :cross(west, east) = @goal else return
  if @attempt is :under_way(_) or run < @run_needed() { return }
  if walker == west {
    @attempt = :under_way(east)
  } else if walker == east {
    @attempt = :under_way(west)
  }
}

pub fn Dare.is_done(self, walker: Spot, country: Country, run: Int) -> Bool {
  match @goal {
    :stand(flag, word) => walker == flag and run >= @run_needed() and country.word_at(flag) == word
    :cross(_, _) => @attempt == :under_way(walker)
  }
}
