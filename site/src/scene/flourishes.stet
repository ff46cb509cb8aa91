// What flies about for a moment: bursts of dye, calls, giggles and cheers.
import browser
import math { tau }
import vectors { vec2 }
import ../art/looks { ground }
import ../art/marks { Dye, spikes }
import ../art/portraits { Girl }
import ../art/press { fill, stroke }
import ../rules/game { Event, Game }
import ../rules/spot { Spot }
import ../rules/words { Word }
import ./frame { Frame }
import ./girls { on_screen, stature }
import ./labels
import ./lens { Lens, Point, middle_of }
import ./walker { Poise }

const burst_seconds = 0.55
const cheer_seconds = 2.0

// A thing that's turning into its rhyme. `progress` goes from 0 to 1.
pub data Burst { was: Word, progress: F64 = 0.0 }

pub type Bursts = Map<Spot, Burst>

pub fn advance_bursts(edit bursts: Bursts, seconds: F64, events: [Event]) {
  for _, edit burst in bursts { burst.progress += seconds / burst_seconds }
  bursts.retain((_, burst) => burst.progress < 1.0)
  for event in events {
    if event is :brushed(spot, was) { bursts[spot] = Burst { was } }
  }
}

// The old dye is flung off in drops.
pub fn draw_bursts(frame: Frame, bursts: Bursts) {
  for spot, burst in bursts {
    if F64(spot.y) < frame.lens.horizon_row() { continue }
    pace = frame.lens.pace_at(F64(spot.y))
    middle = frame.lens.project(middle_of(spot)) - vec2(0.0, 0.5 * pace * burst.progress)
    frame.pen.fill_style = ground(burst.was).0.color
    for i in 0..5 {
      angle = F64(i) * tau / 5.0 + F64(spot.roll(6, 7))
      at = middle + vec2(angle.cos(), angle.sin()) * (0.75 * pace * burst.progress.sqrt())
      frame.pen.begin_path()
      frame.pen.arc(at.x, at.y, 0.14 * pace * (1.0 - burst.progress), 0, tau)
      frame.pen.fill()
    }
  }
}

// The bubble is to one side of the walker's head, where a hop doesn't hide it.
pub fn draw_call(frame: Frame, game: Game, poise: Poise) {
  if not game.call.is_running() { return }

  pace = frame.lens.pace
  tip = frame.lens.project(walker.place(game)) - vec2(0.55, 1.3 + poise.crag_height) * pace
  bubble = Path2D("M0 0L-70 -35H-195Q-225 -35 -225 -70T-195 -105H-55Q-15 -105 -28 -48Z")
  frame.placed(tip, vec2(pace, pace) / 100.0, 0.0, () => {
    stroke(frame.pen, bubble, :ink, 12)
    fill(frame.pen, bubble, :madder)
    frame.shout("Now!", vec2(-124.0, -51.0), 54.0, :cream)
  })
}

pub fn draw_giggles(frame: Frame, game: Game) {
  if not game.giggle.is_running() { return }
  for girl in Girl.all {
    for i in 0..=(game.giggle.progress() * 7.0).to_int_clamped(high: 2) {
      (at, size) = giggle_place(frame.lens, girl, i)
      bob = 4.0 * stature(frame.lens) * frame.wave(4.0, F64(i) / 3.0)
      frame.shout("hee", at + vec2(0.0, bob), size, :rose)
    }
  }
}

// The baseline and the size of each "hee". They tumble down from a girl's mouth, since the dare's
// card hangs above it, and on a short screen they begin lower still.
pub fn giggle_place(lens: Lens, girl: Girl, index: Int) -> (Point, F64) {
  first = on_screen(lens, girl, vec2(235.0, 155.0))
  (inward, i) = (if girl == :western { 1.0 } else { -1.0 }, F64(index))
  at = vec2(first.x, max(first.y, labels.highest_giggle))
    + vec2(28.0 * inward, 36.0) * (i * stature(lens))
  (at, (26.0 + 5.0 * i) * stature(lens))
}

// A trip cuts a cheer short, so that the girls never do both at once.
pub fn advance_cheer(edit seconds_left: F64, seconds: F64, events: [Event]) {
  seconds_left = max(seconds_left - seconds, 0.0)
  for event in events {
    if event is :won(_) { seconds_left = cheer_seconds }
    if event == :tripped { seconds_left = 0.0 }
  }
}

// Stars wheel round each girl's head. It's all in the sky, since the ropes don't wait.
pub fn draw_cheer(frame: Frame) {
  size = stature(frame.lens)
  star = Path2D(spikes(0, 0, 8, 18, 5))
  for girl in Girl.all {
    for i in 0..9 {
      angle = tau * F64(i) / 9.0 + 1.5 * frame.seconds
      on_sheet = vec2(132.0, 100.0) + vec2(angle.cos(), angle.sin()) * 98.0
      frame.placed(on_screen(frame.lens, girl, on_sheet), vec2(size, size), angle, () => {
        stroke(frame.pen, star, :ink, 6)
        fill(frame.pen, star, [Dye.gold, :madder, :leaf][i % 3])
      })
    }

    // One shouts above the other, since on a phone they're close enough to overlap.
    on_sheet = vec2(335.0, if girl == :western { 190.0 } else { 250.0 })
    frame.shout("Hooray!", on_screen(frame.lens, girl, on_sheet), 48.0 * size, :gold)
  }
}
