import ./samples { periscope }

fn after_taps(limit: u8, mirrors: [Int]) -> List<Int>? {
  var route = List<Int>()
  for mirror in mirrors { route = try after_tap(periscope(), limit, route, mirror) }

  route
}

// The periscope's wedge falls on mirror 0, and on the top of mirror 1.
test "taps carry a trace on, and take it back a step at a time" {
  expect after_taps(3, [0, 1, 2]) == [0, 1, 2]
  expect after_taps(3, [0, 1, 2, 2]) == [0, 1]
  expect after_taps(3, [0, 1, 2, 2, 1, 0]) == []
}

test "a tap that would pass the limit starts a new trace, if the wedge falls on that glass" {
  expect after_taps(1, [0, 1]) == [1]
  expect after_taps(2, [0, 1, 2]) is none
}

test "a tap that the last fan doesn't fall on starts a new trace, even on an earlier mirror" {
  expect after_taps(3, [0, 1, 2, 0]) == [0]
  expect after_taps(3, [0, 1, 0]) == [0]
  expect after_taps(3, [0, 2]) is none and after_taps(3, [2]) is none
}

test "each bounce has its fan" {
  images = fans_along(periscope(), [0, 1, 2]).map(fan => fan.image.eye)
  expect images.map(eye => (eye.x.round(), eye.y.round()))
    == [(600.0, -200.0), (1300.0, 500.0), (100.0, 1700.0)]
}
