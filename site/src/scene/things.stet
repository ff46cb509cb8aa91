// The motifs that stand on the cloth.
import vectors { vec2 }
import ../art/looks
import ../rules/spot { Spot }
import ../rules/words { Word }
import ./flourishes { Bursts }
import ./frame { Frame }
import ./lens { Point, middle_of }

pub fn draw(frame: Frame, words: Map<Spot, Word>, bursts: Bursts) {
  for spot, word in words {
    if bursts.get(spot) is some(burst) {
      // The old thing is tossed up and dwindles, while its rhyme springs out from under it.
      draw_thing(frame, spot, word, growth: spring(burst.progress))
      draw_thing(
        frame,
        spot,
        burst.was,
        growth: 1.0 - 2.0 * burst.progress,
        lift: 2.2 * burst.progress,
      )
    } else {
      draw_thing(frame, spot, word)
    }
  }
}

// Goes from 0 to 1, and overshoots on the way.
fn spring(progress: F64) -> F64 {
  left = 1.0 - progress
  1.0 + left * left * (3.0 - 4.0 * left)
}

fn draw_thing(frame: Frame, spot: Spot, word: Word, growth: F64 = 1.0, lift: F64 = 0.0) {
  place = middle_of(spot) + vec2(0.0, 0.32)
  pace = frame.lens.pace_at(place.y)
  risen = frame.lens.risen(spot)
  if risen * growth <= 0.0 { return }

  (shift, lean) = fidget(frame, word, F64((spot.x + 2 * spot.y).floor_mod(8)) / 8.0)
  foot = frame.lens.project(place) + (shift - vec2(0.0, lift)) * pace
  frame.stand(frame.stamps.motif(word), foot, pace * looks.size(word) * risen * growth, lean: lean)
}

// How far a thing has moved from its place, in paces, and how far it leans.
fn fidget(frame: Frame, word: Word, phase: F64) -> (Point, F64) {
  match looks.motion(word) {
    :still => (vec2(0.0, 0.0), 0.0)
    :sway => (vec2(0.0, 0.0), 0.07 * frame.wave(0.4, phase))
    :bob => (vec2(0.0, 0.04 * frame.wave(0.5, phase)), 0.0)
    :buzz => (vec2(0.1 * frame.wave(0.7, phase), 0.07 * frame.wave(1.4, 3.0 * phase) - 0.08), 0.0)
    :slither => (vec2(0.14 * frame.wave(0.45, phase), 0.0), 0.14 * frame.wave(0.9, phase))
    :bounce => (vec2(0.0, -0.1 * frame.wave(0.6, phase).abs()), 0.0)
  }
}
