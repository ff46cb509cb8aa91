// The ropes, and the chalk line round the ground that the next one will sweep.
import browser
import math { pi }
import vectors { vec2 }
import ../art/marks { Dye }
import ../art/press { Pen, stroke }
import ../rules/game { Game }
import ../rules/swath { depth, middle_tick, reach, ticks_in_pass }
import ../rules/words { Rope }
import ./frame { Frame, path_through }
import ./girls { hand, on_screen }
import ./lens { Lens, Point, middle_of }

// A rope has three lengths: down from one hand, along the ground, and up to the other hand.
const points_in_length = 16

// How many paces it is from a swath's middle to where the rope meets the ground, or leaves it.
const half_depth = F64(depth) + 0.5

// Where each rope is coming down, or last came down. These glide after the swaths, which jump.
pub type Aims { middles: List<Point> }

pub fn Aims.new(game: Game) -> Aims {
  Aims { middles: List.filled(2, middle_of(game.world.swath.middle)) }
}

pub fn Aims.advance(edit self, seconds: F64, game: Game) {
  edit middle = @middles[Int(game.world.swath.rope)]

  // A rope that's called as its turn begins has to get there before it lands.
  rate = if game.is_dropping() { 40.0 } else { 14.0 }
  middle = middle.mix(middle_of(game.world.swath.middle), 1.0 - (-rate * seconds).exp())
}

pub table dyes(rope: Rope) -> (Dye, Dye) {
  :onward => (:gold, :madder)
  :back   => (:cream, :cobalt)
}

// `travel` is how many paces a rope is past its swath's middle. `lift` is 1 when it's overhead.
type Swinging { travel: F64, lift: F64 }

// `tick` counts from the start of the rope's own pass, and on through the other rope's.
fn swinging_at(tick: F64) -> Swinging {
  (lands, leaves) = (F64(middle_tick) - half_depth, F64(middle_tick) + half_depth)
  aloft = if tick < lands {
    1.0 - tick / lands
  } else {
    max(tick - leaves, 0.0) / (F64(2 * ticks_in_pass) - leaves)
  }

  on_ground = (tick - F64(middle_tick)).clamp(-half_depth, half_depth)
  Swinging { travel: on_ground * (1.0 + 0.4 * aloft), lift: (aloft * pi / 2.0).sin() }
}

expect swinging_at(27.0) == Swinging { travel: 0.0, lift: 0.0 }
expect swinging_at(23.0) == Swinging { travel: -4.0, lift: 0.0 }
expect swinging_at(0.0).lift == 1.0 and swinging_at(64.0).lift == 1.0

fn paces_south(game: Game, rope: Rope) -> F64 {
  travel = swinging_at(game.rope_tick(rope)).travel
  if rope == :onward { travel } else { -travel }
}

// Whether a rope is in the air between the walker and the eye.
pub fn is_in_front(game: Game, rope: Rope) -> Bool { paces_south(game, rope) > half_depth }

pub fn Aims.draw_rope(self, frame: Frame, game: Game, rope: Rope) {
  swinging = swinging_at(game.rope_tick(rope))
  south = paces_south(game, rope)
  west = on_screen(frame.lens, :western, hand(game, rope))
  east = on_screen(frame.lens, :eastern, hand(game, rope))

  var points = lying(frame.lens, west, east, @middles[Int(rope)], south)
  for i in 0..points.size {
    along = F64(i) / F64(points.size - 1)
    overhead = west.mix(east, along)
      - vec2(0.0, (west.y - 0.03 * frame.lens.height) * 4.0 * along * (1.0 - along))
    points[i] = points[i].mix(overhead, swinging.lift)
  }

  // A rope is slimmer in the air, so that the one to hop stands out.
  twist(
    frame.pen,
    path_through(points),
    rope,
    frame.lens.pace * (0.16 - 0.06 * min(3.0 * swinging.lift, 1.0)),
  )
}

fn lying(lens: Lens, west: Point, east: Point, middle: Point, south: F64) -> List<Point> {
  half_width = F64(reach(0)) + 0.5 - (south.abs() - 2.0).clamp(0.0, 2.5)
  (from, to) = (middle + vec2(-half_width, south), middle + vec2(half_width, south))
  flat = List.filled_by(
    points_in_length + 1,
    i => lens.project(from.mix(to, F64(i) / F64(points_in_length))),
  )
  hanging(lens, west, from, -1.0) + flat + hanging(lens, east, to, 1.0).reversed()
}

// The curve from a hand to where the rope meets the ground, which bellies out to one side.
fn hanging(lens: Lens, fist: Point, touch: Point, side: F64) -> List<Point> {
  belly = lens.project(touch + vec2(1.6 * side, 0.0))
  List.filled_by(points_in_length, i => {
    along = F64(i) / F64(points_in_length)
    fist.mix(belly, along).mix(belly.mix(lens.project(touch), along), along)
  })
}

fn twist(pen: Pen, path: Path2D, rope: Rope, width: F64) {
  (dye, stripe) = dyes(rope)
  stroke(pen, path, :ink, width * 1.6)
  stroke(pen, path, dye, width)
  pen.save()
  pen.line_cap = :butt
  pen.set_line_dash([width * 0.55, width * 1.7])
  stroke(pen, path, stripe, width)
  pen.restore()
}

pub fn Aims.draw_chalk(self, frame: Frame, game: Game) {
  rope = game.world.swath.rope
  var edge = List<Point>()
  for dy in -depth..=depth {
    for end in [-0.5, 0.5] { edge.push(vec2(F64(reach(dy)) + 0.5, F64(dy) + end)) }
  }

  edge.push(vec2(0.0, half_depth))
  outline = path_through(
    (edge + edge.map(point => -point)).map(point => frame.lens.project(@middles[Int(rope)] + point))
  )
  outline.close_path()

  frame.pen.save()
  frame.pen.global_alpha = min(game.smooth_tick() / 8.0, 1.0)
  if rope == :onward {
    frame.pen.set_line_dash([10.0, 12.0])
    stroke(frame.pen, outline, :ink, 7)
    stroke(frame.pen, outline, :gold, 4)
  } else {
    // The seams are small cream dots on ink, so these are long, broad and white, on blue.
    pace = frame.lens.pace
    frame.pen.set_line_dash([0.42 * pace, 0.4 * pace])
    stroke(frame.pen, outline, :ink, 0.32 * pace)
    stroke(frame.pen, outline, :cobalt, 0.27 * pace)
    stroke(frame.pen, outline, :chalk, 0.16 * pace)
  }

  frame.pen.restore()
}
