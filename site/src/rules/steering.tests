import ./spot { home }

test "a quick press is kept until it has been tried" {
  var steering = Steering()
  steering.press("ArrowRight")
  steering.release("ArrowRight")
  expect steering.ways_from(home) == [:east]
  steering.forget_tap()
  expect steering.ways_from(home) == []
}

test "two held keys take turns" {
  var steering = Steering()
  steering.press("ArrowRight")
  steering.press("ArrowUp")
  steering.forget_tap()
  expect steering.ways_from(home) == [:north, :east]
  expect steering.ways_from(home.beside(:north)) == [:east, :north]
}

test "the pointer asks for a straight line, a diagonal or nothing" {
  var steering = Steering()
  steering.touch(1)
  steering.point(1, -200, 40)
  steering.forget_tap()
  expect steering.ways_from(home) == [:west]
  steering.point(1, 100, 90)
  expect steering.ways_from(home) == [:east, :south]
  steering.point(1, 10, -10)
  expect steering.ways_from(home) == []
}

table Control | code: Str    | way: Way {
  right_arrow | "ArrowRight" | :east
  letter_d    | "KeyD"       | :east
  up_arrow    | "ArrowUp"    | :north
  letter_w    | "KeyW"       | :north
  thumb       | ""           | :west
  forefinger  | ""           | :south
}

fn Control.is_key(self) -> Bool { @code != "" }

// Each control in the list goes down if it's up, and up if it's down.
test "the ways asked for are those of every key that's down, and of the newest finger" (
  toggled: List<Control>,
) {
  var steering = Steering(), down = List<Control>()
  for control in toggled {
    if down.has(control) {
      down.retain(other => other != control)
      if control.is_key() { steering.release(control.code) } else { steering.lift(Int(control)) }
    } else {
      down.push(control)
      if control.is_key() { steering.press(control.code) } else { steering.touch(Int(control)) }
    }

    for finger in [Control.thumb, :forefinger] {
      steering.point(Int(finger), F64(100 * finger.way.dx), F64(100 * finger.way.dy))
    }

    steering.forget_tap()
    newest_finger = down.last_where(held => not held.is_key())
    obeyed = down.filter(held => held.is_key() or held == newest_finger)
    expect Set.of(steering.ways_from(home)) == Set.of(obeyed.map(held => held.way))
  }
}
