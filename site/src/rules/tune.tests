import ./swath { middle_tick, ticks_in_pass }

test "the drum counts the walker in, evenly" {
  ticks = List.filled_by(ticks_in_pass, tick => tick)
  drummed =
    ticks.filter(tick => notes_for(:ticked(tick), :onward, 0).any(note => note.voice == :drum))
  expect drummed == [middle_tick - 24, middle_tick - 16, middle_tick - 8, middle_tick]
}
