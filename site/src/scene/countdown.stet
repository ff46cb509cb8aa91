// What a player times a hop by: the ring that closes round the walker, and then the cue, "Hop!".
import browser
import math { tau }
import vectors { vec2 }
import ../art/press { stroke }
import ../rules/game { Game, cue_ms }
import ./frame { Frame }
import ./lens { Lens, Point }
import ./ropes { dyes }
import ./walker

// The ring starts to close this long before the rope comes.
const ring_ms = 1000

pub fn draw_ring(frame: Frame, game: Game) {
  ms = game.ms_to_rope() else return
  if ms > ring_ms { return }

  middle = frame.lens.project(walker.place(game))
  radius = frame.lens.pace * (0.6 + 1.6 * F64(max(ms - cue_ms / 2, 0)) / F64(ring_ms))
  ring = Path2D()
  ring.ellipse(middle.x, middle.y, radius, 0.77 * radius, 0, 0, tau)
  stroke(frame.pen, ring, :ink, 9)
  stroke(frame.pen, ring, dyes(game.world.swath.rope).0, 5)
}

pub fn draw_cue(frame: Frame, game: Game) {
  if not game.is_time_to_hop() { return }
  frame.shout("Hop!", cue_place(frame.lens, walker.place(game)), 0.6 * frame.lens.pace, :gold)
}

// The middle of the baseline of "Hop!", for a walker at this place on the ground. It follows them
// only half a pace to either side, since a phone's buttons are just beyond.
pub fn cue_place(lens: Lens, place: Point) -> Point {
  below = lens.project(place) + vec2(0.0, lens.pace)
  vec2(below.x.clamp((lens.width - lens.pace) / 2.0, (lens.width + lens.pace) / 2.0), below.y)
}
