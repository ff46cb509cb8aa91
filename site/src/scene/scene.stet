// The whole picture, and what it remembers from one frame to the next.
import browser
import ../art/portraits { Girl }
import ../art/press { Pen }
import ../art/stamps { Stamps }
import ../rules/game { Event, Game }
import ../rules/spot { home }
import ../rules/words { Rope }
import ./cloth
import ./countdown
import ./flags
import ./flourishes { Bursts }
import ./frame { Frame }
import ./girls { Portrait }
import ./lens { Lens, Point, middle_of }
import ./ropes { Aims, is_in_front }
import ./sky
import ./things
import ./walker { Poise }

// `density` is how many of the canvas's pixels there are across each of the page's.
pub data Screen { width: F64, height: F64, density: F64 }

// All that's printed once, and then copied into each frame.
type Prints { stamps: Stamps, backdrop: HTMLCanvasElement, portraits: List<Portrait> }

fn Prints.new(screen: Screen) -> Prints {
  lens = Lens(screen.width, screen.height, middle_of(home))
  Prints {
    stamps: Stamps(lens.pace * 1.15 * screen.density),
    backdrop: sky.print_sky(lens, screen.density),
    portraits: Girl.all.map(girl => Portrait(girl, lens, screen.density)),
  }
}

pub type Scene {
  pub readonly screen: Screen,
  prints: Prints,
  focus: Point,
  aims: Aims,
  bursts: Bursts = Map(),
  // How many seconds the girls have left to cheer.
  cheer: F64 = 0.0,
  poise: Poise = Poise {},
  seconds: F64 = 0.0,
}

pub fn Scene.new(screen: Screen, game: Game) -> Scene {
  Scene { screen, prints: Prints(screen), focus: middle_of(game.world.walker), aims: Aims(game) }
}

// When a browser's graphics restart, it hands every canvas back blank.
pub fn Scene.reprint(edit self) { @prints = Prints(@screen) }

// With `is_calm`, nothing moves that doesn't have to.
pub fn Scene.advance(edit self, seconds: F64, game: Game, events: [Event], is_calm: Bool) {
  if not is_calm { @seconds += seconds }
  flourishes.advance_bursts(edit @bursts, seconds, if is_calm { [] } else { events })
  flourishes.advance_cheer(edit @cheer, seconds, events)
  @aims.advance(seconds, game)
  @poise.advance(seconds, game)
  @focus = @focus.mix(walker.place(game), 1.0 - (-6.0 * seconds).exp())
}

pub fn Scene.draw(self, pen: Pen, game: Game) {
  lens = Lens(@screen.width, @screen.height, @focus)
  frame = Frame { pen, lens, stamps: @prints.stamps, seconds: @seconds }
  pen.set_transform(@screen.density, 0, 0, @screen.density, 0, 0)
  pen.line_cap = :round
  pen.line_join = :round

  sky.draw(frame, @prints.backdrop)
  for portrait in @prints.portraits { portrait.draw(frame, game, @cheer > 0.0) }
  sky.draw_low_clouds(frame)

  words = cloth.in_sight(lens, game.world.country)
  cloth.draw(frame, words)
  things.draw(frame, words, @bursts)
  @aims.draw_chalk(frame, game)
  flourishes.draw_bursts(frame, @bursts)

  flags.draw(frame, game)
  countdown.draw_ring(frame, game)
  for rope in Rope.all {
    if not is_in_front(game, rope) { @aims.draw_rope(frame, game, rope) }
  }

  flourishes.draw_call(frame, game, @poise)
  walker.draw(frame, game, @poise)
  for rope in Rope.all {
    if is_in_front(game, rope) { @aims.draw_rope(frame, game, rope) }
  }

  flags.draw_pointer(frame, game)
  if @cheer > 0.0 { flourishes.draw_cheer(frame) }
  countdown.draw_cue(frame, game)
  flourishes.draw_giggles(frame, game)
}
