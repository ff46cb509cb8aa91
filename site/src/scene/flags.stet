// The dare's flags, and the pointer to one that's out of sight.
import browser
import math { tau }
import vectors { vec2 }
import ../art/press { dot, stroke }
import ../rules/game { Game }
import ../rules/spot { Spot }
import ./frame { Frame }
import ./labels { bottom_labels_height, buttons_corner, tools_height }
import ./lens { Lens, Point, middle_of }

// These are in paces.
const flag_side = 2.5
pub const pointer_side = 1.2
const pointer_reach = 2.5

// These are the two radii of a garland's middle line, and its thickness.
const garland_radii = vec2(0.62, 0.48)
const garland_width = 0.36

pub fn draw(frame: Frame, game: Game) {
  for flag in flags_of(game) { draw_flag(frame, flag) }
}

fn flags_of(game: Game) -> List<Spot> {
  match game.dare.goal {
    :stand(flag, _) => [flag]
    :cross(west, east) => [west, east]
  }
}

// How many pixels there are to a pace of this flag.
fn flag_scale(lens: Lens, flag: Spot) -> F64 { lens.pace_at(F64(flag.y)) * lens.risen(flag) }

fn draw_flag(frame: Frame, flag: Spot) {
  size = flag_scale(frame.lens, flag)
  if size <= 0.0 or flag.y > frame.lens.rows().1 + 2 { return }

  // A garland marks the very place, and leaves its motif in view.
  middle = frame.lens.project(middle_of(flag))
  garland = Path2D()
  garland.ellipse(middle.x, middle.y, garland_radii.x * size, garland_radii.y * size, 0, 0, tau)
  stroke(frame.pen, garland, :cream, garland_width * size)
  stroke(frame.pen, garland, :ink, 0.29 * size)
  stroke(frame.pen, garland, :rose, 0.19 * size)
  dot(frame.pen, garland, :madder, 0.09 * size, 0.193 * size)

  // The pole is at the garland's edge, so that someone who stands there doesn't hide it.
  foot = middle + vec2(garland_radii.x * size + 0.34 * flag_side * size, 0.0)
  frame.stand(frame.stamps.piece(:flag), foot, flag_side * size, lean: 0.03 * frame.wave(0.6))
}

pub fn draw_pointer(frame: Frame, game: Game) {
  walker = game.world.walker
  flag = game.dare.next_flag(walker)
  if flag == walker or is_in_sight(frame.lens, flag) { return }

  heading = (middle_of(flag) - middle_of(walker)).normalize_or_zero()
  side = pointer_side * frame.lens.pace
  frame.placed(
    pointer_place(frame.lens, heading, flags_of(game)),
    vec2(side, side),
    heading.y.atan2(heading.x),
    () => {
      frame.pen.draw_image(frame.stamps.piece(:pointer), -0.5, -0.5, 1, 1)
    },
  )
}

// Whether a flag is well inside the picture, where no label can hide it.
fn is_in_sight(lens: Lens, flag: Spot) -> Bool {
  (at, pace) = (lens.project(middle_of(flag)), lens.pace_at(F64(flag.y)))
  hidden = if at.x + 2.0 * pace > lens.width - buttons_corner.x {
    buttons_corner.y
  } else {
    bottom_labels_height
  }

  lens.risen(flag) >= 1.0
    and 0.5 * pace <= at.x <= lens.width - 1.5 * pace
    and at.y <= lens.height - 0.5 * pace
    and at.y - 1.5 * pace <= lens.height - hidden
}

// The pointer keeps to the walker's left or right. A hop fills the room above them, and on a small
// screen the labels fill the room below. It takes the side that it points to, unless a garland is
// there. Flags are too far apart for both sides to have one. It stops short of the buttons.
pub fn pointer_place(lens: Lens, heading: Point, flags: [Spot]) -> Point {
  var level = lens.project(lens.focus) + vec2(0.0, heading.y - 0.5) * lens.pace
  radius = pointer_side * lens.pace / 2.0
  is_over_corner = level.x + pointer_reach * lens.pace + radius > lens.width - buttons_corner.x
  buttons_top = lens.height - (if is_over_corner { buttons_corner.y } else { tools_height })
  level.y = min(level.y, buttons_top - radius)

  aside = vec2(if heading.x < 0.0 { -pointer_reach } else { pointer_reach }, 0.0) * lens.pace
  is_taken = flags.any(flag => is_over_garland(lens, level + aside, flag))
  if is_taken { level - aside } else { level + aside }
}

// This compares the boxes round them.
fn is_over_garland(lens: Lens, pointer: Point, flag: Spot) -> Bool {
  size = flag_scale(lens, flag)
  gap = lens.project(middle_of(flag)) - pointer
  margin = (garland_width * size + pointer_side * lens.pace) / 2.0
  size > 0.0
    and gap.x.abs() < garland_radii.x * size + margin
    and gap.y.abs() < garland_radii.y * size + margin
}

test "a flag that counts as in sight is on the screen, and the walker's neighbors all count" {
  (width, height) = each((322.0, 500.0), (322.0, 640.0), (762.0, 300.0), (1219.0, 699.0))
  lens = Lens(width, height, vec2(0.0, 0.0))
  for y in -20..=20 {
    for x in -20..=20 {
      (flag, at) = (Spot { x, y }, lens.project(vec2(F64(x), F64(y))))
      if x.abs() + y.abs() <= 1 { expect is_in_sight(lens, flag) }
      if is_in_sight(lens, flag) {
        expect 0.0 < at.x < width and at.y < height and F64(y) > lens.horizon_row()
      }
    }
  }
}

test "on a phone that's on its side, a flag behind the call button isn't in sight" {
  lens = Lens(762, 300, vec2(0.0, 0.0))
  expect is_in_sight(lens, Spot { x: -7, y: 1 }) and not is_in_sight(lens, Spot { x: 7, y: 1 })
}

// The picture lags behind a walker who's moving. The flag may be behind them, as when a try begins.
test "the pointer never touches a garland, wherever it points" {
  set_time_limit(120s)
  (width, height) = each((322.0, 500.0), (322.0, 640.0), (762.0, 300.0), (1219.0, 699.0))
  lens = Lens(width, height, each(vec2(0.0, 0.0), vec2(0.4, 0.0), vec2(-0.7, 0.3)))
  for y in -4..=4 {
    for x in -6..=6 {
      (middle, size) = (lens.project(vec2(F64(x), F64(y))), flag_scale(lens, Spot { x, y }))
      turns =
        List.filled_by(24, i => vec2((F64(i) * tau / 24.0).cos(), (F64(i) * tau / 24.0).sin()))
      rim = turns.map(turn => middle + vec2(0.8 * turn.x, 0.66 * turn.y) * size) + [middle]
      for heading in turns {
        pointer = pointer_place(lens, heading, [Spot { x, y }, Spot { x: x + 20, y }])
        expect rim.all(point => (point - pointer).length() >= 0.599 * lens.pace)
      }
    }
  }
}
