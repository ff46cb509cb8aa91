// Shares a verse out among the four sides of the border.
import ./words { Word }

pub type Hem = top | bottom | left | right

table hem_for(line: Int) -> Hem {
  0..=2 => :top
  3..=5 => :bottom
  else  => if line % 2 == 0 { :left } else { :right }
}

pub fn lines_on(hem: Hem, verse: [Word]) -> List<Word> {
  var lines = List<Word>()
  for i, word in verse {
    if hem_for(i) == hem { lines.push(word) }
  }

  lines
}

test "however long a verse is, each line is on the border once" (verse: List<Word>) {
  shown = Hem.all.flat_map(hem => lines_on(hem, verse))
  expect shown.sorted_by(word => Int(word)) == verse.sorted_by(word => Int(word))
}
