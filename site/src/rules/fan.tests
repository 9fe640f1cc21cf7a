import random
import ./fittings { Fitting }
import ./floor_plan { anywhere }
import ./geometry { point }
import ./light { Beam }
import ./samples { periscope, random_shop }
import ./sight { Sight, find_image }

pub fn covers(corners: List<Point>, spot: Point) -> Bool {
  Beam { source: spot, window: segment(spot, spot), bounces: 0, corners }.covers(spot)
}

fn is_lit(shop: Shop, route: [Int], spot: Point) -> Bool {
  fan_after(shop, route) is some(fan) and covers(fan.corners(), spot)
}

// A plain model, which cuts nothing. It looks back from the spot through each mirror in turn.
fn sees_basilisk(shop: Shop, route: [Int], spot: Point) -> Bool {
  last = route.last() else return shop.basilisk.faces(spot)
  image = find_image(shop, route) else return false
  bounce = shop.mirrors[last].shows_at(image, spot) else return false
  sees_basilisk(shop, route[..route.size - 1], bounce)
}

test "a fan covers just the places that would see the basilisk with nothing in the way" (
  seed: u32,
  fitting: Fitting,
) {
  sight = Sight(random_shop(fitting, seed), fitting.limit)
  var rng = random.stream(seed, 1)
  for route in sight.routes.filter(route => not route.is_empty()) {
    for _ in 0..30 {
      spot = anywhere(1.0, edit rng)
      expect is_lit(sight.shop, route, spot) == sees_basilisk(sight.shop, route, spot)
    }
  }
}

test "every real sight line is inside the fans of its mirrors" (seed: u32, fitting: Fitting) {
  sight = Sight(random_shop(fitting, seed), fitting.limit)
  var rng = random.stream(seed, 1)
  for _ in 0..50 {
    line = sight.line_to(anywhere(1.0, edit rng)) else continue
    route = line.legs.filter_map(leg => leg.leaves)
    for bounces in 1..line.legs.size {
      expect is_lit(sight.shop, route[..bounces], line.legs[bounces].path.middle())
    }
  }
}

test "the ghost is the basilisk's reflection, and looks back at the glass" {
  fan = fan_after(periscope(), [0]) else panic("the first mirror is in the wedge")
  expect fan.image.eye.distance_to(point(600.0, -200.0)) < 1e-6
  expect (fan.image.heading - 90.0).abs() < 1e-6
}

test "light on a mirror's back makes no fan" {
  var shop = periscope()
  glass = shop.mirrors[0].glass
  shop.mirrors[0].glass = segment(glass.to, glass.from)
  expect fan_after(shop, [0]) is none
}

test "a shape keeps the corners that are right on the cut" {
  square = walls.map(wall => wall.from)
  half = cut_off(square, segment(point(0.0, 0.0), point(800.0, 600.0)))
  expect half == [point(800.0, 600.0), point(0.0, 600.0), point(0.0, 0.0)]
}
