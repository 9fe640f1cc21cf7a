import ./fittings { Fitting }
import ./geometry { direction, point, segment }
import ./layout { design }
import ./samples { periscope, periscope_puzzle }
import ./shop { Basilisk, Shelf, Shop }

fn is_accepted(take shop: Shop, x: u16, y: u16) -> Bool {
  Puzzle.checked(Sight(shop, 1), [Spot { x: 20, y: 20 }, Spot { x, y }], 0) is not none
}

// The basilisk looks right along y = 300, past a shelf that ends on that line.
fn half_shaded() -> Shop {
  Shop {
    basilisk: Basilisk { eye: point(100.0, 300.0), heading: 0.0 },
    shelves: [Shelf { spine: segment(point(400.0, 100.0), point(400.0, 300.0)) }],
  }
}

test "each shopper gets their answer, and each who's exposed gets a blindfold" {
  puzzle = periscope_puzzle()
  expect puzzle.shoppers.map(shopper => shopper.line.map(line => line.bounces()))
    == [0, 1, 2, none, none, none]
  expect puzzle.blindfolds == 4
}

test "a shopper within a tiny shift of a shadow's edge is rejected, on either side of it" {
  y = each(278..=322)
  expect is_accepted(half_shaded(), 600, u16(y)) == (y <= 282 or y > 318)
}

test "a shopper is rejected if a thin beam passes just beside their eyes" {
  var shop = half_shaded()
  shop.shelves.push(Shelf { spine: segment(point(400.0, 301.5), point(400.0, 500.0)) })
  expect Sight(shop, 1).line_to(point(600.0, 308.0)) is none
  expect not is_accepted(shop, 600, 308)
  expect is_accepted(shop, 600, 325)
}

// One shelf runs down to `upper_end`, and another carries on from `lower_start`.
fn two_shelves(upper_end: F64, lower_start: F64) -> Shop {
  var shop = half_shaded()
  shop.shelves[0].spine.to.y = upper_end
  shop.shelves.push(Shelf { spine: segment(point(400.0, lower_start), point(400.0, 500.0)) })
  shop
}

test "a shopper is rejected for a beam that passes between the whole centimeters" {
  shop = two_shelves(300.2, 300.4)
  sight = Sight(shop, 1)
  expect sight.line_to(point(600.0, 300.5)) is not none
  for x in 582..=618 {
    for y in 290..=326 { expect sight.line_to(point(F64(x), F64(y))) is none }
  }

  expect not is_accepted(shop, 600, 308)
}

test "a shopper is accepted where two shadows overlap, even by a tenth of a millimeter" {
  expect is_accepted(two_shelves(300.21, 300.2), 600, 308)
}

// The two shadows just meet when the lower shelf starts at 300.22553.
test "a shopper is rejected if the check gives up, whether or not a beam gets through" {
  lower_start = each(300.2255, 300.2256)
  expect not is_accepted(two_shelves(300.2, lower_start), 600, 308)
}

fn bare_shop() -> Sight {
  Sight(Shop { basilisk: Basilisk { eye: point(100.0, 300.0), heading: 0.0 } }, 1)
}

test "a lone shopper in plain view is accepted, and exposed directly" {
  puzzle = Puzzle.checked(bare_shop(), [Spot { x: 401, y: 550 }], 0)
  expect puzzle?.shoppers.map(shopper => shopper.line?.bounces()) == [0]
}

// The sweep can't tell what the basilisk faces within 1 cm of its eye, where nobody is ever put.
test "every spot of a bare shop is accepted, unless its head is on the wedge's edge" {
  set_time_limit(120s)
  sight = bare_shop()
  eye = sight.shop.basilisk.eye
  edges = [-55.0, 55.0].map(degrees => segment(eye, eye + direction(degrees) * 1000.0))
  for x in 0..=800 {
    for y in 0..=600 {
      spot = Spot { x: u16(x), y: u16(y) }
      gap = min(edges[0].distance_to(spot.point()), edges[1].distance_to(spot.point()))
      is_good = gap > 18.0 and eye.distance_to(spot.point()) >= 19.0
      expect (Puzzle.checked(sight, [spot], 0) is not none) == is_good
    }
  }
}

test "an empty shop needs no blindfolds" {
  expect Puzzle.checked(Sight(periscope(), 2), [], 0)?.blindfolds == 0
}

test "one more bounce exposes whoever was just past the limit, and uses up a spare blindfold" {
  harder = periscope_puzzle().with_one_more_bounce() else panic("it was turned down")
  expect harder.shoppers.map(shopper => shopper.line?.bounces()) == [0, 1, 2, 3, none, none]
  expect harder.sight.limit == 3 and harder.blindfolds == 4
}

fn in_periscope(spots: [Spot], spares: u8) -> Puzzle {
  Puzzle.checked(Sight(periscope(), 2), spots, spares) else panic("the sample is borderline")
}

test "with one more bounce, the pile grows only if it would be too small" {
  (spares, pile) = each((0, 2), (1, 2), (2, 3))
  puzzle = in_periscope([Spot { x: 450, y: 100 }, Spot { x: 100, y: 200 }], u8(spares))
  expect puzzle.with_one_more_bounce()?.blindfolds == pile
}

// The third bounce spreads from (100, 1700), and its left edge passes through (51.6, 200).
test "one more bounce is turned down if the edge of its light crosses someone's head" {
  x = each(25..=80)
  puzzle = in_periscope([Spot { x: u16(x), y: 200 }], 0)
  expect (puzzle.with_one_more_bounce() is none) == (34 <= x <= 69)
}

// The answers round the rim of a head, which any edge of the light that's across it has to cross.
fn answers_round(sight: Sight, spot: Spot) -> Set<Bool> {
  Set.of(List.filled_by(7200, turn => {
    sight.line_to(spot.point() + direction(F64(turn) / 20.0) * 17.999999) is not none
  }))
}

fn one_higher(puzzle: Puzzle) -> Sight { Sight(puzzle.sight.shop, puzzle.sight.limit + 1) }

test "one more bounce may light a head with two beams, neither of which covers it" {
  (puzzle, spot) = (design(:aviators, 424), Spot { x: 133, y: 247 })
  expect not is_steady_by_one_beam(one_higher(puzzle), spot)
  expect puzzle.with_one_more_bounce()?.shoppers[0].is_exposed() == true
}

test "one more bounce is turned down if its two beams leave a sliver of a head in shadow" {
  (puzzle, spot) = (design(:aviators, 3814), Spot { x: 539, y: 407 })
  expect answers_round(one_higher(puzzle), spot).size == 2
  expect puzzle.with_one_more_bounce() is none
}

// The claims would let the check turn down anything that it found hard.
test "one more bounce is turned down only if a tiny shift does change an answer" {
  set_time_limit(120s)
  puzzle = design(Fitting.all[each(0..6)], u32(each(0..25)))
  further = one_higher(puzzle)
  safe = puzzle.shoppers.filter(shopper => not shopper.is_exposed())
  expect (puzzle.with_one_more_bounce() is none)
    == safe.any(shopper => answers_round(further, shopper.spot).size == 2)
}
