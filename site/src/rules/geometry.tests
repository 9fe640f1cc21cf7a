const floor = segment(point(0.0, 0.0), point(10.0, 0.0))

expect floor.reflect(point(3.0, 4.0)) == point(3.0, -4.0)
expect segment(point(0.0, 0.0), point(5.0, 5.0)).reflect(point(7.0, 1.0)) == point(1.0, 7.0)

expect floor.crossing(segment(point(15.0, 1.0), point(15.0, 2.0))) == 1.5
expect floor.crossing(segment(point(0.0, 1.0), point(4.0, 1.0))) is none

expect floor.distance_to(point(4.0, 2.0)) == 2.0
expect floor.distance_to(point(13.0, 4.0)) == 5.0
expect floor.gap_to(segment(point(5.0, 3.0), point(6.0, 9.0))) == 3.0
expect floor.gap_to(segment(point(5.0, -3.0), point(6.0, 9.0))) == 0.0

// A small grid makes shared ends and segments on one line common.
type Coordinate = Int where 0 <= it <= 4
type GridPoint { x: Coordinate, y: Coordinate }

fn GridPoint.on_floor(self) -> Point { point(F64(@x), F64(@y)) }

// Tries each fraction of the way along both segments. On this grid, no crossing has a denominator
// above 32.
fn share_a_point(a: GridPoint, b: GridPoint, c: GridPoint, d: GridPoint) -> Bool {
  for whole in 1..=32 {
    for s in 0..=whole {
      for t in 0..=whole {
        same_x = a.x * whole + (b.x - a.x) * s == c.x * whole + (d.x - c.x) * t
        same_y = a.y * whole + (b.y - a.y) * s == c.y * whole + (d.y - c.y) * t
        if same_x and same_y { return true }
      }
    }
  }

  false
}

test "segments touch just when they share a point" (ends: [GridPoint; 4]) {
  [a, b, c, d] = ends
  if a == b or c == d { return }
  (first, second) = (segment(a.on_floor(), b.on_floor()), segment(c.on_floor(), d.on_floor()))
  expect first.touches(second) == share_a_point(a, b, c, d)
}

test "segments on one line touch only if they overlap" {
  expect floor.touches(segment(point(10.0, 0.0), point(12.0, 0.0)))
  expect not floor.touches(segment(point(11.0, 0.0), point(12.0, 0.0)))
  expect not floor.touches(segment(point(-1.0, 0.0), point(-2.0, 0.0)))
}
