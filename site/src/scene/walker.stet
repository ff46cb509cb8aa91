// The walker, in a boat, on a goat or in a coat.
import browser
import math { pi, tau }
import vectors { vec2 }
import ../art/looks { ground }
import ../art/pieces { Piece }
import ../art/press { stroke }
import ../rules/game { Game }
import ./frame { Frame }
import ./lens { Point, middle_of }

// A walker who's held up hangs this many paces above the ground, and then takes this long to land.
const hang_height = 0.7
const fall_seconds = 0.16

// The parts of the walker's look that carry over from one frame to the next. `hang` is 1 while
// they hang, and goes to 0 as they land.
pub data Poise { facing: F64 = 1.0, crag_height: F64 = 0.0, hang: F64 = 0.0 }

pub fn Poise.advance(edit self, seconds: F64, game: Game) {
  world = game.world
  if world.walker.x != game.came_from.x { @facing = F64(world.walker.x - game.came_from.x) }

  // Where a boat would have been sailing, a goat is a good way up a mountain.
  is_rough = is_afloat(game) or world.country.word_at(world.walker).footing == :steep
  wanted = if world.companion == :goat and is_rough { 1.15 } else { 0.0 }
  @crag_height += (wanted - @crag_height) * (1.0 - (-12.0 * seconds).exp())

  if not game.is_held_up {
    @hang = max(@hang - seconds / fall_seconds, 0.0)
  } else if game.flight.progress() >= 0.5 {
    @hang = 1.0
  }
}

// Where the walker is on the ground, part of the way through a stride.
pub fn place(game: Game) -> Point {
  middle_of(game.came_from).mix(middle_of(game.world.walker), game.stride.progress())
}

fn is_afloat(game: Game) -> Bool {
  ground(game.world.country.word_at(game.world.walker)).1 == :waves
}

pub fn draw(frame: Frame, game: Game, poise: Poise) {
  pace = frame.lens.pace
  middle = frame.lens.project(place(game))
  draw_footprint(frame, middle)

  foot = middle + vec2(0.0, 0.2 * pace)
  if poise.crag_height > 0.05 {
    frame.stand(frame.stamps.piece(:crag), foot, poise.crag_height * pace * 1.33)
  }

  hop = max(1.1 * (pi * game.flight.progress()).sin(), hang_height * (pi / 2.0 * poise.hang).sin())
    + 0.08 * (pi * game.stride.progress()).sin()
  at = foot - vec2(0.0, (poise.crag_height + hop) * pace)
  frame.placed(
    at,
    vec2(poise.facing * pace, pace),
    tumble(game) + 0.03 * frame.wave(0.5),
    () => draw_party(frame, game),
  )
}

// Shows which spot the walker is on, however high above it they are.
fn draw_footprint(frame: Frame, middle: Point) {
  ring = Path2D()
  ring.ellipse(middle.x, middle.y, 0.52 * frame.lens.pace, 0.4 * frame.lens.pace, 0, 0, tau)
  frame.pen.fill_style = "rgb(21 15 46 / 0.55)"
  frame.pen.fill(ring)
  stroke(frame.pen, ring, :cream, 2.5)
}

// After a trip the walker keels over, rocks, and gets up again.
fn tumble(game: Game) -> F64 {
  time = game.giggle.progress()
  min(min(time * 9.0, (1.0 - time) * 5.0), 1.0) * (0.15 * (time * 22.0).sin() - 1.1)
}

// This draws in paces, with the feet at the origin.
fn draw_party(frame: Frame, game: Game) {
  child: Piece = if game.is_in_air() or game.giggle.is_running() or game.call.is_running() {
    :child_reaching
  } else {
    :child
  }

  match game.world.companion {
    :boat if is_afloat(game) => {
      put(frame, :sail, -0.45, -0.25, 1.5)
      put(frame, child, 0.14, -0.1, 1.3)
      put(frame, :hull, 0.0, 0.05, 1.7)
    }
    :boat => {
      put(frame, :hull, 0.0, -0.92, 1.45)
      put(frame, :child_reaching, 0.0, 0.0, 1.3)
    }
    :goat => {
      put(frame, child, -0.2, -0.58, 1.25)
      put(frame, :steed, 0.08, 0.0, 1.5)
    }
    else => {
      put(frame, :child_in_coat, 0.0, 0.0, 1.4)
      if is_afloat(game) { put(frame, :calabash, 0.0, 0.12, 1.4) }
    }
  }
}

fn put(frame: Frame, piece: Piece, x: F64, y: F64, side: F64) {
  frame.stand(frame.stamps.piece(piece), vec2(x, y), side)
}
