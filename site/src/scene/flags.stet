// The dare's flags, and the pointer to one that's out of sight.
import browser
import math { tau }
import vectors { vec2 }
import ../art/press { dot, stroke }
import ../rules/game { Game }
import ../rules/spot { Spot }
import ./frame { Frame }
import ./lens { Lens, Point, middle_of }

// These are in paces.
const flag_side = 2.5
pub const pointer_side = 1.2

// The labels and buttons along the bottom of the picture reach up this many pixels.
const labels_height = 100.0

pub fn draw(frame: Frame, game: Game) {
  match game.dare.goal {
    :stand(flag, _) => draw_flag(frame, flag)
    :cross(west, east) => for flag in [west, east] { draw_flag(frame, flag) }
  }
}

fn draw_flag(frame: Frame, flag: Spot) {
  size = frame.lens.pace_at(F64(flag.y)) * frame.lens.risen(flag)
  if size <= 0.0 or flag.y > frame.lens.rows().1 + 2 { return }

  // A garland marks the very place, and leaves its motif in view.
  middle = frame.lens.project(middle_of(flag))
  garland = Path2D()
  garland.ellipse(middle.x, middle.y, 0.62 * size, 0.48 * size, 0, 0, tau)
  stroke(frame.pen, garland, :cream, 0.36 * size)
  stroke(frame.pen, garland, :ink, 0.29 * size)
  stroke(frame.pen, garland, :rose, 0.19 * size)
  dot(frame.pen, garland, :madder, 0.09 * size, 0.193 * size)

  // The pole is at the garland's edge, so that someone who stands there doesn't hide it.
  foot = middle + vec2(0.62 * size + 0.34 * flag_side * size, 0.0)
  frame.stand(frame.stamps.piece(:flag), foot, flag_side * size, lean: 0.03 * frame.wave(0.6))
}

pub fn draw_pointer(frame: Frame, game: Game) {
  walker = game.world.walker
  flag = game.dare.next_flag(walker)
  if flag == walker or is_in_sight(frame.lens, flag) { return }

  heading = (middle_of(flag) - middle_of(walker)).normalize_or_zero()
  side = pointer_side * frame.lens.pace
  frame.placed(
    pointer_place(frame.lens, heading),
    vec2(side, side),
    heading.y.atan2(heading.x),
    () => {
      frame.pen.draw_image(frame.stamps.piece(:pointer), -0.5, -0.5, 1, 1)
    },
  )
}

// Whether a flag is well inside the picture, where no label can hide it.
fn is_in_sight(lens: Lens, flag: Spot) -> Bool {
  (at, pace) = (lens.project(middle_of(flag)), lens.pace_at(F64(flag.y)))
  lens.risen(flag) >= 1.0
    and 0.5 * pace <= at.x <= lens.width - 1.5 * pace
    and at.y <= lens.height - 0.5 * pace
    and at.y - 1.5 * pace <= lens.height - labels_height
}

// The pointer keeps to the walker's left or right. A hop fills the room above them, and on a small
// screen the labels fill the room below.
pub fn pointer_place(lens: Lens, heading: Point) -> Point {
  lens.project(lens.focus)
    + vec2(if heading.x < 0.0 { -2.5 } else { 2.5 }, heading.y - 0.5) * lens.pace
}

test "a flag that counts as in sight is on the screen, and the walker's neighbors all count" {
  (width, height) = each((322.0, 640.0), (762.0, 300.0), (1219.0, 699.0))
  lens = Lens(width, height, vec2(0.0, 0.0))
  for y in -20..=20 {
    for x in -20..=20 {
      (flag, at) = (Spot { x, y }, lens.project(vec2(F64(x), F64(y))))
      if x.abs() + y.abs() <= 1 { expect is_in_sight(lens, flag) }
      if is_in_sight(lens, flag) {
        expect 0.0 < at.x < width and at.y < height and F64(y) > lens.horizon_row()
      }
    }
  }
}
