// All that's needed to draw a part of one frame.
import browser
import math { tau }
import ../art/marks { Dye }
import ../art/press { Pen }
import ../art/stamps { Stamps }
import ./lens { Lens, Point }

pub data Frame {
  pen: Pen,
  lens: Lens,
  stamps: read Stamps,
  // The clock for idle movement. It stands still for someone who has asked for less motion.
  seconds: F64,
}

// Draws with the origin at `at`.
pub fn Frame.placed(self, at: Point, scale: Point, turn: F64, draw: fn()) {
  @pen.save()
  @pen.translate(at.x, at.y)
  @pen.rotate(turn)
  @pen.scale(scale.x, scale.y)
  draw()
  @pen.restore()
}

// Stands a motif's stamp on `foot`.
pub fn Frame.stand(self, stamp: HTMLCanvasElement, foot: Point, side: F64, lean: F64 = 0.0) {
  @pen.save()
  @pen.transform(1, 0, -lean, 1, foot.x, foot.y)
  @pen.draw_image(stamp, -side / 2.0, -side * 0.87, side, side)
  @pen.restore()
}

// Writes in bold, outlined letters. `at` is the middle of their baseline.
pub fn Frame.shout(self, words: Str, at: Point, size: F64, dye: Dye) {
  @pen.font = "800 {size.round()}px Rockwell, 'Roboto Slab', Georgia, 'DejaVu Serif', serif"
  @pen.text_align = :center
  @pen.line_width = size * 0.26
  @pen.stroke_style = Dye.ink.color
  @pen.stroke_text(words, at.x, at.y)
  @pen.fill_style = dye.color
  @pen.fill_text(words, at.x, at.y)
}

// Swings between -1 and 1, `rate` times a second.
pub fn Frame.wave(self, rate: F64, phase: F64 = 0.0) -> F64 {
  ((@seconds * rate + phase) * tau).sin()
}

pub fn path_through(points: [Point]) -> Path2D {
  path = Path2D()
  for point in points { path.line_to(point.x, point.y) }
  path
}
