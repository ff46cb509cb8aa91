// The girls on their horizons, turning the ropes.
import browser
import math { tau }
import vectors { vec2 }
import ../art/marks { Dye }
import ../art/portraits {
  Face, Girl, head_height, print_body, print_head, sheet_height, sheet_width,
}
import ../art/press { Pen, dot, offcut, stroke }
import ../rules/game { Game }
import ../rules/swath { middle_tick, ticks_in_pass }
import ../rules/words { Rope }
import ./frame { Frame, path_through }
import ./labels
import ./lens { Lens, Point }

// These are places on a portrait's sheet.
const neck = vec2(130.0, 165.0)
const meets_horizon = vec2(130.0, 345.0)
const brow_level = 48.0

pub type Portrait { girl: Girl, body: HTMLCanvasElement, heads: List<HTMLCanvasElement> }

pub fn Portrait.new(girl: Girl, lens: Lens, density: F64) -> Portrait {
  scale = stature(lens) * density
  Portrait {
    girl,
    body: sheet(scale, sheet_height, pen => print_body(pen, girl)),
    heads: Face.all.map(face => sheet(scale, head_height, pen => print_head(pen, girl, face))),
  }
}

fn sheet(scale: F64, height: F64, print: fn(Pen)) -> HTMLCanvasElement {
  pen = offcut(sheet_width * scale, height * scale)
  pen.scale(scale, scale)
  print(pen)
  pen.canvas
}

// How many pixels there are to each unit of a portrait's sheet.
pub fn stature(lens: Lens) -> F64 {
  usual = min(lens.height / 700.0, lens.width / 660.0)
  if not labels.is_upright_phone(lens.width, lens.height) { return usual }
  below_card = (lens.horizon_at(0.0) - labels.phone_card_bottom) / (meets_horizon.y - brow_level)
  min(usual, max(below_card, usual / 2.0))
}

pub fn on_screen(lens: Lens, girl: Girl, on_sheet: Point) -> Point {
  across = lens.width / 2.0 - (meets_horizon.x - 10.0) * stature(lens)
  west = vec2(lens.width / 2.0 - across, lens.horizon_at(across))
    + (on_sheet - meets_horizon) * stature(lens)
  if girl == :western { west } else { vec2(lens.width - west.x, west.y) }
}

// Each hand goes round once in two passes, and is lowest as its rope crosses the walker's row.
pub fn hand(game: Game, rope: Rope) -> Point {
  angle = tau * (game.rope_tick(rope) - F64(middle_tick)) / F64(2 * ticks_in_pass)
  vec2(250.0 + 16.0 * angle.sin(), 205.0 + 50.0 * angle.cos())
}

pub fn Portrait.draw(self, frame: Frame, game: Game, is_cheering: Bool) {
  size = stature(frame.lens)
  scale = vec2(if @girl == :western { size } else { -size }, size)
  frame.placed(on_screen(frame.lens, @girl, vec2(0.0, 0.0)), scale, 0.0, () => {
    draw_arm(frame.pen, @girl, vec2(160.0, 190.0), hand(game, :back))
    frame.pen.draw_image(@body, 0, 0, sheet_width, sheet_height)
    @draw_head(frame, game, is_cheering)
    draw_arm(frame.pen, @girl, vec2(104.0, 196.0), hand(game, :onward))
  })
}

fn Portrait.draw_head(self, frame: Frame, game: Game, is_cheering: Bool) {
  is_giggling = game.giggle.is_running()
  face: Face = if is_giggling {
    :giggling
  } else if is_cheering {
    :cheering
  } else if game.world.tick % 8 >= 3 {
    :singing
  } else {
    :smiling
  }

  nod = if is_giggling {
    0.06 * frame.wave(5.0) - 0.2
  } else {
    0.06 * (game.smooth_tick() * tau / 16.0).sin()
  }

  frame.placed(neck, vec2(1.0, 1.0), nod, () => {
    frame.pen.draw_image(@heads[Int(face)], -neck.x, -neck.y, sheet_width, head_height)
  })
}

fn draw_arm(pen: Pen, girl: Girl, shoulder: Point, fist: Point) {
  elbow = shoulder.mix(fist, 0.5) + vec2(-4.0, 34.0)
  limb(pen, [shoulder, elbow, fist], girl.skin, 17)
  limb(pen, [shoulder, shoulder.mix(elbow, 0.25)], girl.trim, 30)

  wrist = elbow.mix(fist, 0.68)
  across = (fist - elbow).normalize_or_zero().perpendicular() * 9.0
  limb(pen, [wrist - across, wrist + across], :gold, 6)
  limb(pen, [elbow.mix(fist, 0.97), fist], girl.skin, 23)
}

fn limb(pen: Pen, joints: [Point], dye: Dye, width: F64) {
  path = path_through(joints)
  stroke(pen, path, :ink, width + 6.0)
  stroke(pen, path, dye, width)
}
