// The game that's being played on this page.
import ./rules/country { Country }
import ./rules/game { Game }
import ./rules/spot { home }
import ./rules/world { World }

pub var game = Game(World(Country(), home, :boat), [])
