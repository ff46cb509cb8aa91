// Plays the page, and beside it a twin of its game that's never saved or loaded. The twin says what
// the page should be showing.
import test_tabs { BrowserTab, css, wait }
import vectors { vec2 }
import ./art/looks { ground }
import ./helpers { reload_and_jump_in, start_dare, start_game, text_of }
import ./rules/game { Game }
import ./rules/goal { Goal }
import ./rules/samples { game_with_dare, new_game }
import ./rules/spot { Spot, Way }
import ./rules/steering { Steering }
import ./rules/world { World }
import ./scene/lens { Lens, middle_of }
import ./scene/walker

pub data Twin { tab: BrowserTab, game: Game, steering: Steering = Steering() }

pub fn Twin.new() -> Twin { Twin { tab: start_game(), game: new_game() } }

pub fn Twin.with_dare(number: Int, goal: Goal, start: Spot) -> Twin {
  Twin { tab: start_dare(number, goal, start), game: game_with_dare(number, goal, start) }
}

// One frame of both games, with a tap of the key for `way`, and a hop if a rope is near.
pub fn Twin.play_frame(edit self, way: Way? = none) {
  // Each tap is slow, so there's none unless the walker could step in this frame.
  if way is some(tapped) and @game.stride.length - @game.stride.spent <= 100 {
    arrow = ["Up", "Right", "Down", "Left"][Int(tapped)]
    @tab.press(arrow.lower_ascii())
    @steering.press("Arrow{arrow}")
    @steering.release("Arrow{arrow}")
  }

  if (@game.ms_to_rope() else 1000) <= 200 and @game.hop() { @tab.press("space") }
  wait(100ms)
  events = @game.advance(100, @steering.ways_from(@game.world.walker))
  if events.any(event => event is :stepped | :blocked(_)) { @steering.forget_tap() }
}

pub fn Twin.walk(edit self, way: Way, paces: Int) {
  start = @game.world.walker
  while @game.world.walker.paces_to(start) < paces { @play_frame(way) }
}

// The twin keeps its country in memory, and only starts the chant again.
pub fn Twin.reload(edit self) {
  reload_and_jump_in(@tab)
  @game = Game(World(@game.world.country, @game.world.walker, @game.world.companion), [])
}

// Reads the walker's place and companion from the label, and the land round them from the canvas.
pub fn Twin.expect_same_world(self) {
  world = @game.world
  expect text_of(@tab, ".situation small") == world.walker.whereabouts()

  // The picture glides after the walker, so this gives it time to settle.
  @tab.press("escape")
  wait(1s)
  @tab.click("Carry on")
  expect text_of(@tab, ".situation strong").starts_with("Your {world.companion.name} ")
  for dy in -2..=2 {
    for dx in [-4, -2, 2, 4] {
      spot = Spot { x: world.walker.x + dx, y: world.walker.y + dy }
      expect @shows_dye(spot, ground(world.country.word_at(spot)).0.color)
    }
  }
}

// Motifs and ropes hide some of the ground, so this tries a few points near the spot's edges.
fn Twin.shows_dye(self, spot: Spot, dye: Str) -> Bool {
  stage = @tab.bounding_box(css("#stage"))
  lens = Lens(stage.width, stage.height, walker.place(@game))
  for down in [0.0, -0.3, 0.3, -0.15, 0.15] {
    for across in [-0.35, 0.35] {
      at = lens.project(middle_of(spot) + vec2(across, down))
      color = @tab.color_at(css("#stage"), at.x, at.y)
      if dye == "#{color.r.hex(2)}{color.g.hex(2)}{color.b.hex(2)}" { return true }
    }
  }

  false
}
