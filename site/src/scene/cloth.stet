// The ground: patches of dye with rounded corners, and a line of bare wax between them.
import browser
import vectors { vec2 }
import ../art/looks { ground }
import ../art/press { dot, stroke }
import ../art/stamps { filler_variants }
import ../rules/country { Country }
import ../rules/spot { Spot }
import ../rules/words { Word }
import ./frame { Frame }
import ./lens { Lens, Point, middle_of }

// The word at each spot that shows, from the far rows to the near ones.
pub fn in_sight(lens: Lens, country: Country) -> Map<Spot, Word> {
  var words = Map<Spot, Word>()
  (first_row, last_row) = lens.rows()
  for y in first_row..=last_row {
    (first, last) = lens.columns(y)
    for x in first..=last { words[Spot { x, y }] = country.word_at(Spot { x, y }) }
  }

  words
}

pub fn draw(frame: Frame, words: Map<Spot, Word>) {
  for spot, word in words { dye_spot(frame, middle_of(spot), word) }
  for spot, word in words { fill_spot(frame, spot, word) }

  seams = Path2D()
  for spot, _ in words { join_corner(frame, words, spot, seams) }
  trace_horizon(frame.lens, seams)
  width = frame.lens.pace * 0.075
  stroke(frame.pen, seams, :ink, width * 1.5)
  dot(frame.pen, seams, :cream, width * 0.7, width * 1.5)
}

// Each spot runs a little under the next ones, so that no hairline shows between them.
fn dye_spot(frame: Frame, middle: Point, word: Word) {
  frame.pen.fill_style = ground(word).0.color
  frame.pen.begin_path()
  for (x, y) in [(-0.5, -0.5), (0.53, -0.5), (0.53, 0.6), (-0.5, 0.6)] {
    corner = frame.lens.project(middle + vec2(x, y))
    frame.pen.line_to(corner.x, corner.y)
  }

  frame.pen.fill()
}

fn fill_spot(frame: Frame, spot: Spot, word: Word) {
  (lens, middle) = (frame.lens, middle_of(spot))

  // Fillers are the costliest thing to paint, so they're left out where motifs would hide them.
  if middle.y < lens.focus.y - 0.45 * lens.sight or word.footing == :steep { return }
  at = lens.project(middle)
  east = lens.project(middle + vec2(0.5, 0.0)) - lens.project(middle - vec2(0.5, 0.0))
  south = lens.project(middle + vec2(0.0, 0.5)) - lens.project(middle - vec2(0.0, 0.5))
  frame.pen.save()
  frame.pen.transform(east.x, east.y, south.x, south.y, at.x, at.y)
  frame.pen.draw_image(frame.stamps.filler(word, spot.roll(5, filler_variants)), -0.5, -0.5, 1, 1)
  frame.pen.restore()
}

// Adds the seams that meet at a spot's southeast corner.
fn join_corner(frame: Frame, words: Map<Spot, Word>, spot: Spot, seams: Path2D) {
  // Both lists go clockwise, and arm i lies between spots i and i + 1.
  spots = [spot, spot.beside(:east), spot.beside(:east).beside(:south), spot.beside(:south)]
  arms = [vec2(0.0, -0.5), vec2(0.5, 0.0), vec2(0.0, 0.5), vec2(-0.5, 0.0)]
  around = spots.filter_map(neighbor => words.get(neighbor))
  if around.size < 4 { return }

  corner = middle_of(spot) + vec2(0.5, 0.5)
  joint = frame.lens.project(corner)
  var ends = List<Point>()
  for i, arm in arms {
    if around[i] != around[(i + 1) % 4] { ends.push(frame.lens.project(corner + arm)) }
  }

  if ends is [from, to] {
    seams.move_to(from.x, from.y)
    seams.quadratic_curve_to(joint.x, joint.y, to.x, to.y)
    round_off(frame, from, joint, to, if around[0] == around[2] { around[0] } else { around[1] })
  } else {
    for end in ends {
      seams.move_to(joint.x, joint.y)
      seams.line_to(end.x, end.y)
    }
  }
}

// Gives the tip of a corner to the patch that surrounds it.
fn round_off(frame: Frame, from: Point, tip: Point, to: Point, surrounding: Word) {
  frame.pen.fill_style = ground(surrounding).0.color
  frame.pen.begin_path()
  frame.pen.move_to(from.x, from.y)
  frame.pen.quadratic_curve_to(tip.x, tip.y, to.x, to.y)
  frame.pen.line_to(tip.x, tip.y)
  frame.pen.close_path()
  frame.pen.fill()

  // This covers the hairline that's left where the corner used to be.
  frame.pen.stroke_style = ground(surrounding).0.color
  frame.pen.line_width = 1.5
  frame.pen.stroke()
}

fn trace_horizon(lens: Lens, seams: Path2D) {
  (first, last) = lens.columns(lens.rows().0)
  for x in first..=last {
    at = lens.project(vec2(F64(x), lens.horizon_row()))
    if x == first { seams.move_to(at.x, at.y) } else { seams.line_to(at.x, at.y) }
  }
}
