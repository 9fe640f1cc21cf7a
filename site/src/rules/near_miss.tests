import ./fittings { Fitting }
import ./geometry { point }
import ./layout { design }
import ./samples { periscope }

fn miss_at(x: F64, y: F64) -> (Cause, Point)? {
  :safe(some(miss)) = WhatIf(Sight(periscope(), 2)).verdict(point(x, y)) else return none
  (miss.cause, point(miss.stop.x.round(), miss.stop.y.round()))
}

test "the gaze fades at the mirror that's one too many" {
  expect miss_at(100.0, 200.0) == (:one_bounce_too_many, point(100.0, 500.0))
}

test "the gaze stops at the nearer side of a shelf" {
  expect miss_at(480.0, 340.0) == (:shelf_in_the_way, point(437.0, 282.0))
}

test "the gaze stops at a mirror that someone's behind" {
  expect miss_at(700.0, 100.0) == (:mirror_in_the_way, point(600.0, 100.0))
}

// The eye's image in the second mirror is at (1300, 500), and that mirror ends at (560, 540).
test "the gaze would have to bounce just past the end of a mirror" {
  expect miss_at(100.0, 580.0) == (:misses_the_glass, point(550.0, 550.0))
}

test "there's no near miss for someone who's exposed, or far from every beam" {
  expect miss_at(300.0, 500.0) is none
  expect miss_at(220.0, 60.0) is none
}

fn rounded(place: Point) -> Text { "({place.x.to_fixed(0)}, {place.y.to_fixed(0)})" }

// The cause, the line and the cross. Pairs and shoppers count from 1, as they do on the page.
fn dealt_miss(shift: u32, pair: Int, shopper: Int) -> (Cause, Text, Text)? {
  puzzle = design(Fitting.all[pair - 1], shift)
  spot = puzzle.shoppers[shopper - 1].spot.point()
  :safe(some(miss)) = WhatIf(puzzle.sight).verdict(spot) else return none
  corners = [miss.line.legs[0].path.from] + miss.line.legs.map(leg => leg.path.to)
  (miss.cause, corners.map(rounded).join(" "), rounded(miss.stop))
}

test "a mirror stops a reflection" {
  expect dealt_miss(40, 1, 3)
    == (:mirror_in_the_way, "(533, 418) (700, 209) (322, 247)", "(465, 233)")
}

test "a mirror's back stops a reflection" {
  expect dealt_miss(5, 8, 9)
    == (:mirror_in_the_way, "(371, 187) (342, 325) (755, 53)", "(493, 226)")
}

test "a mirror stops a line before its bounce" {
  expect dealt_miss(36, 4, 3)
    == (:mirror_in_the_way, "(364, 416) (655, 153) (182, 299)", "(531, 265)")
}

test "a mirror stops a line after three bounces" {
  expect dealt_miss(15, 7, 3)
    == (:mirror_in_the_way, "(643, 389) (539, 545) (343, 295) (544, 191) (171, 81)", "(303, 120)")
}

test "a bounce too many comes before a reflection that a mirror stops" {
  expect dealt_miss(15, 3, 2) is some((:one_bounce_too_many, _, "(539, 439)"))
}
