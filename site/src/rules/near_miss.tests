import ./geometry { point }
import ./samples { periscope }

fn miss_at(x: F64, y: F64) -> (Cause, Point)? {
  :safe(some(miss)) = WhatIf(Sight(periscope(), 2)).verdict(point(x, y)) else return none
  (miss.cause, point(miss.stop.x.round(), miss.stop.y.round()))
}

test "the gaze fades at the mirror that's one too many" {
  expect miss_at(100.0, 200.0) == (:one_bounce_too_many, point(100.0, 500.0))
}

test "the gaze stops at the nearer side of a shelf" {
  expect miss_at(480.0, 340.0) == (:shelf_in_the_way, point(437.0, 282.0))
}

test "the gaze stops at a mirror that someone's behind" {
  expect miss_at(700.0, 100.0) == (:mirror_in_the_way, point(600.0, 100.0))
}

// The eye's image in the second mirror is at (1300, 500), and that mirror ends at (560, 540).
test "the gaze would have to bounce just past the end of a mirror" {
  expect miss_at(100.0, 580.0) == (:misses_the_glass, point(550.0, 550.0))
}

test "there's no near miss for someone who's exposed, or far from every beam" {
  expect miss_at(300.0, 500.0) is none
  expect miss_at(220.0, 60.0) is none
}
