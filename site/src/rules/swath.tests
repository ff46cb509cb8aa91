import ./spot { home }

test "a swath is an oval of nine rows" {
  expect Swing.first.aim_at(home).spots().size == 7 + 9 + 5 * 11 + 9 + 7
}

test "each rope sweeps some ground that the one before it missed" {
  swing = Swing.all[each(0..8)]
  expect swing.next().aim_at(home).spots().any(spot => not swing.aim_at(home).covers(spot))
}

test "three ropes come for the walker, and the fourth goes wide" {
  missed = Swing.all.filter(swing => not swing.aim_at(home).covers(home))
  expect missed.map(swing => Int(swing)) == [3, 7]
}

test "the ropes come from opposite sides" {
  expect Swing.first.aim_at(home).tick_at(Spot { x: 0, y: -4 }) == 23
  expect Swing.second.aim_at(home).tick_at(Spot { x: 0, y: -4 }) == 31
}
