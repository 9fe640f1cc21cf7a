import ./fittings { Fitting }
import ./geometry { point }
import ./rays { fire_ray }
import ./samples { periscope, random_shop }
import ./shop { Mirror, Shelf }

fn bounces_to(take shop: Shop, limit: u8, x: F64, y: F64) -> Int? {
  Sight(shop, limit).line_to(point(x, y)).map(line => line.bounces())
}

test "the gaze goes just as far round the periscope as the limit allows" {
  limit = u8(each(0..=4))
  (needed, x, y) = each((0, 450.0, 100.0), (1, 600.0, 430.0), (2, 300.0, 500.0), (3, 100.0, 200.0))
  expect bounces_to(periscope(), limit, x, y) == if needed <= limit { some(needed) } else { none }
}

test "a sight line turns on each mirror" {
  line = Sight(periscope(), 3).line_to(point(100.0, 200.0)) else panic("there's no line")
  expect line.legs.map(leg => leg.path.from)
    == [point(300.0, 100.0), point(600.0, 100.0), point(600.0, 500.0), point(100.0, 500.0)]
}

test "someone who's seen both directly and in a mirror gets the direct line" {
  expect bounces_to(periscope(), 3, 600.0, 250.0) == 0
}

test "it's safe behind the basilisk, a shelf or a mirror" {
  (x, y) = each((230.0, 100.0), (480.0, 340.0), (700.0, 100.0))
  expect bounces_to(periscope(), 3, x, y) is none
}

test "a shelf across any one leg stops the gaze" {
  (x, y, degrees) =
    each((450.0, 100.0, 90.0), (600.0, 300.0, 0.0), (300.0, 500.0, 90.0), (100.0, 300.0, 0.0))
  var shop = periscope()
  shop.shelves.push(Shelf { spine: Segment.around(point(x, y), degrees, 60.0) })
  expect bounces_to(shop, 3, 100.0, 200.0) is none
}

test "a mirror that's turned round stops the gaze" {
  var shop = periscope()
  edit mirror = shop.mirrors[each(0..3)]
  mirror.glass = segment(mirror.glass.to, mirror.glass.from)
  expect bounces_to(shop, 3, 100.0, 200.0) is none
}

test "the gaze can use one mirror twice" {
  // One shelf blocks the direct line, and the other a single bounce off the lower mirror.
  corridor = Shop {
    basilisk: periscope().basilisk,
    mirrors: [
      Mirror { glass: segment(point(320.0, 50.0), point(700.0, 50.0)) },
      Mirror { glass: segment(point(470.0, 150.0), point(430.0, 150.0)) },
    ],
    shelves: [
      Shelf { spine: segment(point(450.0, 51.0), point(450.0, 110.0)) },
      Shelf { spine: segment(point(375.0, 120.0), point(375.0, 150.0)) },
    ],
  }

  line = Sight(corridor, 3).line_to(point(600.0, 100.0)) else panic("there's no line")
  expect line.legs.filter_map(leg => leg.meets) == [0, 1, 0]
}

type Thousandths = Int where 1 <= it <= 999

test "wherever a fired ray goes is exposed, by a line that a ray can follow" (
  seed: u32,
  fitting: Fitting,
  along: Thousandths,
) {
  sight = Sight(random_shop(fitting, seed), fitting.limit)
  for turn in -54..=54 by 3 {
    for bounces, stretch in fire_ray(
      sight.shop,
      sight.shop.basilisk.heading + F64(turn),
      sight.limit,
    ) {
      target = stretch.at(F64(along) / 1000.0)
      line = sight.line_to(target) else panic("a point on a ray was called safe")
      expect line.bounces() <= bounces

      refired = fire_ray(sight.shop, line.legs[0].path.step().degrees(), sight.limit)
      expect refired[line.bounces()].distance_to(target) < 0.001
    }
  }
}
