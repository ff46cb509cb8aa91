// What there is to hear: a playground sing-song on a thumb piano, over a drum and a bell.
import ./game { Event }
import ./tempo { full_speed_streak }
import ./words { Rope }

// `bend` is what the pitch is multiplied by as the note dies.
pub table Voice | seconds: F64 | loudness: F64 | bend: F64 {
  piano         | 0.45         | 0.16          | 1.0
  drum          | 0.22         | 0.4           | 0.45
  bell          | 0.07         | 0.035         | 1.0
  giggle        | 0.13         | 0.13          | 1.3
  cheer         | 0.8          | 0.09          | 1.02
}

// `pitch` is in semitones above middle C, and `delay` is in seconds.
pub data Note { voice: Voice, pitch: Int, delay: F64 = 0.0 }

// A line has three notes, as in "boat to goat". The tune falls for one rope and rises for the
// other.
table sing_song(rope: Rope, tick: Int) -> Int? {
  :onward | 0 or 8 or 16  => 7
  :onward | 2 or 10 or 18 => 9
  :onward | 3 or 11       => 4
  :onward | 19            => 2
  :back   | 0 or 8 or 16  => 4
  :back   | 2 or 10 or 18 => 2
  :back   | 3 or 11       => 7
  :back   | 19            => 9
  _       | _             => none
}

pub fn notes_for(event: Event, rope: Rope, streak: Int) -> List<Note> {
  key = min(streak, full_speed_streak) / 2
  match event {
    :ticked(tick) => beat(tick, rope, key)
    :cleared => [
      Note { voice: :piano, pitch: key + 12 },
      Note { voice: :piano, pitch: key + 19, delay: 0.07 },
    ]
    :found(_) => [
      Note { voice: :bell, pitch: key + 28 },
      Note { voice: :bell, pitch: key + 31, delay: 0.06 },
    ]
    :tripped => List.filled_by(9, i => Note {
      voice: :giggle,
      pitch: 22 - i + 4 * (i % 2),
      delay: 0.1 * F64(i),
    })
    :won(_) => cheer(key)
    else => []
  }
}

// "Hip, hip, hooray!" climbs in three long chords, where a giggle tumbles down in short notes.
fn cheer(key: Int) -> List<Note> {
  var notes = List<Note>()
  for (root, delay) in [(7, 0.0), (12, 0.18), (19, 0.42)] {
    for step in [0, 4, 7] {
      notes.push(Note { voice: :cheer, pitch: key + root + step, delay })
    }
  }

  notes
}

// The drum beats four times in a pass, and the rope comes on the fourth.
fn beat(tick: Int, rope: Rope, key: Int) -> List<Note> {
  var notes = List<Note>()
  if tick % 8 == 3 {
    notes.push(Note { voice: :drum, pitch: if tick > 24 { -5 } else { -12 } })
  }

  if tick % 8 == 7 { notes.push(Note { voice: :bell, pitch: key + 24 }) }
  if sing_song(rope, tick) is some(pitch) { notes.push(Note { voice: :piano, pitch: key + pitch }) }
  notes
}
