import ./dare { Ribbon }
import ./swath { middle_tick, ticks_in_pass }

test "the drum counts the walker in, evenly" {
  ticks = List.filled_by(ticks_in_pass, tick => tick)
  drummed =
    ticks.filter(tick => notes_for(:ticked(tick), :onward, 0).any(note => note.voice == :drum))
  expect drummed == [middle_tick - 24, middle_tick - 16, middle_tick - 8, middle_tick]
}

test "a cheer rises in a voice of its own, where a giggle falls" {
  won = notes_for(:won(Ribbon { number: 1, word: :tray }), :onward, 2)
  tripped = notes_for(:tripped, :onward, 0)
  expect won.all(note => note.voice == :cheer) and tripped.all(note => note.voice == :giggle)
  expect won[0].pitch < won[won.size - 1].pitch
  expect tripped[0].pitch > tripped[tripped.size - 1].pitch
}
