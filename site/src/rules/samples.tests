// The games, ribbons and flags that the tests of the rules and of the page begin with.
import ./country { Country }
import ./dare { Dare, Ribbon }
import ./game { Game }
import ./goal { Goal, crossing_from }
import ./spot { Spot, home }
import ./words { Word }
import ./world { World }

// This stretch of the bay is in range of home.
pub const west_flag = Spot { x: -18, y: 44 }
pub const east_flag = Spot { x: 2, y: 44 }
pub const bay_crossing = crossing_from(west_flag)

pub fn new_game(walker: Spot = home, companion: Word = :boat, ribbons: [Ribbon] = []) -> Game {
  Game(World(Country(), walker, companion), [], ribbons: ribbons)
}

// A game in which this dare is open.
pub fn game_with_dare(number: Int, goal: Goal, walker: Spot, country: Country = Country()) -> Game {
  dare = Dare { number, swaps: 0, goal }
  Game(World(country, walker, :boat), [], ribbons: ribbons_before(number), left_open: dare)
}

// A ribbon for each dare before this one. They take each word in turn, unless they're given one.
pub fn ribbons_before(number: Int, word: Word? = none) -> List<Ribbon> {
  List.filled_by(number - 1, i => Ribbon {
    number: i + 1,
    word: word else Word.all[i % Word.all.size],
  })
}
