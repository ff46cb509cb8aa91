import ./spot { home }

test "a quick press is kept until it has been tried" {
  var steering = Steering()
  steering.press(:east)
  steering.release(:east)
  expect steering.ways_from(home) == [:east]
  steering.forget_tap()
  expect steering.ways_from(home) == []
}

test "two held keys take turns" {
  var steering = Steering()
  steering.press(:east)
  steering.press(:north)
  steering.forget_tap()
  expect steering.ways_from(home) == [:north, :east]
  expect steering.ways_from(home.beside(:north)) == [:east, :north]
}

test "the pointer asks for a straight line, a diagonal or nothing" {
  var steering = Steering()
  steering.point(-200, 40)
  steering.forget_tap()
  expect steering.ways_from(home) == [:west]
  steering.point(100, 90)
  expect steering.ways_from(home) == [:east, :south]
  steering.point(10, -10)
  expect steering.ways_from(home) == []
}
