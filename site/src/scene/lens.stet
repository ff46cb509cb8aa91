// Where things appear on the screen. The cloth is draped over a hill, and rolls up over its
// horizon.
import vectors { Vec2, vec2 }
import ../rules/spot { Spot }
import ./labels

// A place on the screen in pixels, or on the ground in paces.
pub type Point = Vec2<F64>

// These are fractions of the screen's height.
const usual_horizon_level = 0.38
const lowest_horizon_level = 0.45
pub const focus_level = 0.68

// "Hop!" reaches this many paces below the focus, when the walker is running south.
const cue_reach = 2.1

// How much shorter than it is wide a spot looks, at the focus.
const tilt = 0.8

pub data Lens {
  width: F64,
  height: F64,
  // The place on the ground that the picture is centered on.
  focus: Point,
  horizon_level: F64,
  // How many pixels wide a pace is at the focus.
  pace: F64,
  // How many paces it is from there to the horizon.
  sight: F64,
}

pub fn Lens.new(width: F64, height: F64, focus: Point) -> Lens {
  var pace = min(width / 6.5, (width / 19.0).clamp(height / 9.4, height / 7.5))
  var horizon_level = usual_horizon_level
  if labels.is_upright_phone(width, height) {
    room = (1.0 - focus_level) * height - labels.phone_situation_height
    pace = min(pace, max(room / cue_reach, height / 14.0))
    horizon_level =
      (labels.phone_sky_depth / height).clamp(usual_horizon_level, lowest_horizon_level)
  }

  Lens {
    width,
    height,
    focus,
    horizon_level,
    pace,
    sight: 2.0 * (focus_level - horizon_level) * height / (tilt * pace),
  }
}

pub fn middle_of(spot: Spot) -> Point { vec2(F64(spot.x), F64(spot.y)) }

pub fn Lens.horizon_row(self) -> F64 { @focus.y - @sight }

// Things grow from 0 to 1 as they come over the horizon.
pub fn Lens.risen(self, spot: Spot) -> F64 {
  ((F64(spot.y) - @horizon_row()) / 1.6).clamp(0.0, 1.0)
}

// How many pixels wide a pace is in this row.
pub fn Lens.pace_at(self, row: F64) -> F64 {
  @pace * (1.0 + 0.42 * max(row - @focus.y, -@sight) / @sight)
}

// Anything that's beyond the horizon is put on it.
pub fn Lens.project(self, ground: Point) -> Point {
  south = max(ground.y - @focus.y, -@sight)
  across = (ground.x - @focus.x) * @pace_at(ground.y)
  level = focus_level * @height + tilt * @pace * (south + south * south / (2.0 * @sight))
  vec2(@width / 2.0 + across, @drooped(level, across))
}

// How far down the screen the horizon is, this many pixels to either side of the middle.
pub fn Lens.horizon_at(self, across: F64) -> F64 { @drooped(@horizon_level * @height, across) }

fn Lens.drooped(self, level: F64, across: F64) -> F64 {
  out = across / max(@width / 2.0, 0.7 * @height)
  level + 0.26 * out * out * max(1.1 * @height - level, 0.0)
}

// The first and last rows that show.
pub fn Lens.rows(self) -> (Int, Int) {
  to_bottom = @sight * (((1.0 - @horizon_level) / (focus_level - @horizon_level)).sqrt() - 1.0)
  (@horizon_row().round().to_int_clamped(), (@focus.y + to_bottom + 1.1).floor().to_int_clamped())
}

// The first and last columns that show in a row.
pub fn Lens.columns(self, row: Int) -> (Int, Int) {
  half = @width / 2.0 / @pace_at(F64(row) - 0.5) + 0.2
  ((@focus.x - half).floor().to_int_clamped(), (@focus.x + half).ceil().to_int_clamped())
}

test "the rows and columns reach the edges of any screen" (x: i8, y: i8) {
  (width, height) =
    each((1280.0, 700.0), (350.0, 720.0), (322.0, 500.0), (820.0, 300.0), (3400.0, 1300.0))
  lens = Lens(width, height, vec2(F64(x), F64(y)) / 7.0)
  (first_row, last_row) = lens.rows()
  expect lens.project(vec2(lens.focus.x, F64(last_row) + 0.5)).y >= height
  for row in first_row..=last_row {
    (first, last) = lens.columns(row)
    expect lens.project(vec2(F64(first) - 0.5, F64(row) - 0.5)).x <= 0.0
    expect lens.project(vec2(F64(last) + 0.5, F64(row) - 0.5)).x >= width
  }
}
