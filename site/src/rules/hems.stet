// Shares a verse out among the four sides of the border.
import random
import ./verse { Line, line_for }
import ./words { Rope, Word }

// `rows` is how many rows of the smallest letters a hem can have, and still stop short of the
// labels.
pub table Hem | rows: Int {
  top         | 3
  bottom      | 3
  left        | 2
  right       | 2
}

// The window's size, in pixels.
pub data Room { width: Int, height: Int }

// The side hems run between the top and bottom ones, which style.css makes 1.75 times `--hem` deep
// together. That's 59.5 pixels in a small window, and otherwise at most 12.6% of its shorter side.
// These round both up, so that a side hem is never thought longer than it is.
const least_ends_depth = 60
const ends_in_shorter_side = 7

fn Room.length_of(self, hem: Hem) -> Int {
  ends_depth = max(least_ends_depth, min(@width, @height) / ends_in_shorter_side)
  max(if hem is :top | :bottom { @width } else { @height - ends_depth }, 1)
}

// The most pixels that a line takes in the smallest letters, with its padding. This is for DejaVu
// Serif, which is a wide font.
pub fn pixels_for(line: Line) -> Int {
  6 * line.text.size + 6 * line.text.bytes.count(letter => letter == 'm') + 6
}

// The first three lines go along the top, and the longest sides take most of the rest. In a
// very long verse, the top and bottom take some more.
table usual_hem(line: Int, is_wide: Bool) -> Hem {
  0..=2   | _     => :top
  3..=5   | _     => :bottom
  30..=35 | _     => :top
  36..=39 | _     => :bottom
  _       | true  => [Hem.left, Hem.right, Hem.bottom, Hem.bottom][(line + 1) % 4]
  _       | false => [Hem.left, Hem.right][line % 2]
}

// Where a line ends, if it follows `used` pixels of rows that are laid end to end.
fn end_after(used: Int, pixels: Int, length: Int) -> Int {
  pixels + if used % length + pixels <= length { used } else { used.ceil_div(length) * length }
}

// A line goes on its usual hem, or if that's full, on one that isn't.
fn hems_for(verse: [Word], rope: Rope, room: Room) -> List<Hem> {
  claim result.size == verse.size

  var hems = List<Hem>(), used = List.filled(Hem.all.size, 0)
  for i, word in verse {
    pixels = pixels_for(line_for(word, rope))
    ends = Hem.all.map(hem => end_after(used[Int(hem)], pixels, room.length_of(hem)))
    usual = usual_hem(i, room.width > room.height)
    chosen = [usual, :left, :right, :bottom, :top].first_where(
      hem => ends[Int(hem)] <= hem.rows * room.length_of(hem)
    ) else usual
    used[Int(chosen)] = ends[Int(chosen)]
    hems.push(chosen)
  }

  hems
}

pub fn lines_on(hem: Hem, verse: [Word], rope: Rope, room: Room) -> List<Line> {
  claim every line in result { verse.has(line.was) and line.now == line.was.rhyme(rope) }
  claim every i in 0..verse.size {
    if hems_for(verse, rope, room)[i] == hem {
      any line in result { line.was == verse[i] }
    }
  }

  hems = hems_for(verse, rope, room)
  var lines = List<Line>()
  for i, word in verse {
    if hems[i] == hem { lines.push(line_for(word, rope)) }
  }

  lines
}

test "however long a verse is, each line is on the border once" (
  verse: List<Word>,
  width: u16,
  height: u16,
) {
  shown = Hem.all.flat_map(hem => lines_on(hem, verse, :onward, Room { width, height }))
  expect shown.map(line => line.was).sorted_by(word => Int(word))
    == verse.sorted_by(word => Int(word))
}

// No place is known that has room for a verse of more than 38.
test "a verse of any 40 words, in any order, needs no more rows than each hem has" (seed: u32) {
  (width, height, side) = each((360, 560, 500), (375, 553, 493), (360, 700, 640), (800, 360, 300))
  rope = each(Rope.onward, :back)
  var verse = Word.all.map(word => word), rng = random.new(seed)
  rng.shuffle(edit verse)
  for hem in Hem.all {
    length = if hem is :top | :bottom { width } else { side }
    var rows = 1, left = length
    for line in lines_on(hem, verse[..40], rope, Room { width, height }) {
      if pixels_for(line) > left {
        rows += 1
        left = length
      }

      left -= pixels_for(line)
    }

    expect rows <= hem.rows
  }
}
