import random
import ./fittings { Fitting }
import ./floor_plan { anywhere }
import ./geometry { direction, point }
import ./samples { periscope, random_shop }
import ./sight { Sight }

fn rounded(spot: Point) -> Point { point(spot.x.round(), spot.y.round()) }

test "each mirror of the periscope sends on one beam, from the eye's image" {
  expect beams(periscope(), 3).map(beam => (beam.bounces, rounded(beam.source))) == [
    (0, point(300.0, 100.0)),
    (1, point(600.0, -200.0)),
    (2, point(1300.0, 500.0)),
    (3, point(100.0, 1700.0)),
  ]
}

test "no beam goes past the limit" {
  limit = each(0..=3)
  expect beams(periscope(), limit).map(beam => beam.bounces).max() == limit
}

test "the direct beam leaves shadows" {
  direct = beams(periscope(), 0)[0]
  expect direct.covers(point(450.0, 100.0)) and direct.covers(point(780.0, 400.0))
  expect not direct.covers(point(700.0, 100.0)) and not direct.covers(point(490.0, 340.0))
  expect direct.has_edge_near(point(790.0, 400.0), 11.0)
  expect not direct.has_edge_near(point(790.0, 400.0), 9.0)
}

test "the direct beam covers a place that's half a centimeter from the eye" {
  (shop, spot) = (random_shop(:cinema, 393305), point(591.74, 381.368))
  expect Sight(shop, 0).line_to(spot) is not none and beams(shop, 0)[0].covers(spot)
}

test "the light that's drawn covers just the points that are exposed" (
  seed: u32,
  fitting: Fitting,
) {
  sight = Sight(random_shop(fitting, seed), fitting.limit)
  light = beams(sight.shop, sight.limit)
  var rng = random.stream(seed, 1)
  for _ in 0..50 {
    spot = anywhere(1.0, edit rng)
    fewest = light.filter(beam => beam.covers(spot)).map(beam => beam.bounces).min()
    expect fewest == sight.line_to(spot).map(line => line.bounces())
  }
}

test "the light and the sight lines agree right up to where each beam starts" (
  seed: u32,
  fitting: Fitting,
) {
  sight = Sight(random_shop(fitting, seed), fitting.limit)
  light = beams(sight.shop, sight.limit)
  var rng = random.stream(seed, 1)
  for start in [sight.shop.basilisk.eye] + light.map(beam => beam.window.middle()) {
    for distance in [0.01, 0.1, 1.0] {
      spot = start + direction(360.0 * rng.float()) * distance
      fewest = light.filter(beam => beam.covers(spot)).map(beam => beam.bounces).min()
      expect fewest == sight.line_to(spot).map(line => line.bounces())
    }
  }
}
