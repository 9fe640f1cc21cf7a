// A shop with its shoppers, and the right answer for each. Only this file can make one, and it
// checks each, so the code that designs layouts can propose anything, and needs no proof of its
// own.
import ./geometry { Point, point }
import ./shop { Shop }
import ./sight { Sight, SightLine, is_unobstructed, reaches }
import ./spans { Region, Span }
import ./sweep { reaches_all }

// A shift of up to this many centimeters is tiny. It's also the radius of a shopper's head.
pub const tiny_shift = 18

// A place on the floor, in whole centimeters.
pub data Spot { x: u16, y: u16 }

pub fn Spot.point(self) -> Point { point(F64(@x), F64(@y)) }

// A shopper who has no sight line is safe.
pub data Shopper { spot: Spot, line: SightLine? }

pub fn Shopper.is_exposed(self) -> Bool { @line is not none }

// A shift may be in any direction, and by any fraction of a centimeter that a float can hold.
pub spec fn is_tiny(shift: Point) -> Bool {
  shift.x.abs() <= tiny_shift
    and shift.y.abs() <= tiny_shift
    and shift.dot(shift) <= tiny_shift * tiny_shift
}

// The answer here is also the answer after any tiny shift.
pub spec fn is_steady(sight: Sight, spot: Spot) -> Bool {
  every shift: Point {
    if is_tiny(shift) {
      sight.exposes(spot.point() + shift) == sight.exposes(spot.point())
    }
  }
}

pub spec fn has_right_answer(sight: Sight, shopper: Shopper) -> Bool {
  shopper.is_exposed() == sight.exposes(shopper.spot.point())
    and if shopper.line is some(line) {
      is_unobstructed(sight.shop, line, shopper.spot.point(), none)
        and line.bounces() <= sight.limit
    }
}

pub type Puzzle {
  pub readonly sight: Sight,
  pub readonly shoppers: List<Shopper>,
  pub readonly blindfolds: Int,
}
  claim every shopper in @shoppers { has_right_answer(@sight, shopper) }
  claim every shopper in @shoppers { is_steady(@sight, shopper.spot) }
  claim @blindfolds >= @shoppers.count(shopper => shopper.is_exposed())

// Returns none if a tiny shift of any shopper would change their answer, or if that's too close to
// call.
pub fn Puzzle.checked(take sight: Sight, spots: [Spot], spare_blindfolds: u8) -> Puzzle? {
  claim if result is not none {
    every spot in spots { is_steady(sight, spot) }
  }

  // Nothing but the sweep of a shopper's head can turn a layout down.
  claim (result is not none) == every spot in spots { is_surely_steady(sight, spot) }

  // No shopper holds up the page for long, wherever they stand.
  claim Region.halves.calls.size <= 10_000 * spots.size

  claim if result is some(puzzle) {
    identical(puzzle.sight, sight)
      and puzzle.shoppers.map(shopper => shopper.spot) == spots
      and puzzle.blindfolds == puzzle.shoppers.count(it => it.is_exposed()) + spare_blindfolds
  }

  var shoppers = List<Shopper>()
  for at, spot in spots {
    // Each head has its own allowance of cuts.
    invariant Region.halves.calls.size <= 10_000 * at

    if not is_surely_steady(sight, spot) { return none }
    shoppers.push(Shopper { spot, line: sight.line_to(spot.point()) })
  }

  blindfolds = shoppers.count(shopper => shopper.is_exposed()) + spare_blindfolds
  Puzzle { sight, shoppers, blindfolds }
}

// The shoppers were placed for the old limit, so the new bounce's light may have an edge across one
// of their heads. This returns none then, or if that's too close to call.
pub fn Puzzle.with_one_more_bounce(self) -> Puzzle? {
  claim if result is some(harder) { harder.is_one_bounce_past(self) }

  // Nothing but the sweep of a shopper who was safe can turn it down.
  spec further = Sight(@sight.shop, @sight.limit + 1)
  claim (result is not none) == every shopper in @shoppers {
    shopper.is_exposed() or has_one_answer(further, shopper.spot)
  }

  claim Region.halves.calls.size <= 10_000 * @shoppers.size

  sight = Sight(@sight.shop, @sight.limit + 1)
  var shoppers = List<Shopper>()
  for at, shopper in @shoppers {
    invariant shoppers.size == at
      and every i, placed in shoppers { placed.spot == @shoppers[i].spot }

    invariant every placed in shoppers {
      has_right_answer(sight, placed) and is_steady(sight, placed.spot)
    }

    invariant every passed in @shoppers[..at] {
      passed.is_exposed() or has_one_answer(sight, passed.spot)
    }

    invariant Region.halves.calls.size <= 10_000 * at

    spot = shopper.spot
    proof if shopper.is_exposed() { stays_exposed(@sight, sight, spot) }
    if not shopper.is_exposed() and not has_one_answer(sight, spot) { return none }
    shoppers.push(Shopper { spot, line: sight.line_to(spot.point()) })
  }

  blindfolds = max(@blindfolds, shoppers.count(shopper => shopper.is_exposed()))
  Puzzle { sight, shoppers, blindfolds }
}

// A higher limit takes no light away, so a head that was wholly lit needs no second sweep.
proof fn stays_exposed(before: Sight, after: Sight, spot: Spot) {
  require identical(after.shop, before.shop), after.limit >= before.limit
  require before.exposes(spot.point()), is_steady(before, spot)

  claim after.exposes(spot.point()) and is_steady(after, spot)
}

// Nothing has moved, the limit is one higher, and the pile has grown only as far as it had to.
pub spec fn Puzzle.is_one_bounce_past(self, before: Puzzle) -> Bool {
  identical(@sight.shop, before.sight.shop)
    and @sight.limit == before.sight.limit + 1
    and @shoppers.size == before.shoppers.size
    and (every i, shopper in @shoppers { shopper.spot == before.shoppers[i].spot })
    and @blindfolds == max(before.blindfolds, @shoppers.count(shopper => shopper.is_exposed()))
}

// Where one thing's shadow only just overlaps another's, it takes many small regions to show that
// no light gets between them. These limits keep that from holding up the page. A change to either
// changes what some links deal.
const most_regions = 20_000
const most_cuts = 40

// Trying points, however many, would miss a thin beam or shadow that passes between two of them. A
// safe head has to be out of reach of every route, and an exposed one wholly in reach of one.
fn is_surely_steady(sight: Sight, spot: Spot) -> Bool {
  claim if result { is_steady(sight, spot) }
  claim Region.halves.calls.size <= 10_000

  // A safe shopper is turned down only for a route that wasn't settled, and an exposed one only if
  // no route was.
  claim if not result {
    if sight.exposes(spot.point()) {
      every route in sight.routes {
        settles(sight.shop, route, spot.point(), answer: true) returned false
      }
    } else {
      any route in sight.routes {
        settles(sight.shop, route, spot.point(), answer: false) returned false
      }
    }
  }

  middle = spot.point()
  across = Span { low: -tiny_shift, high: tiny_shift }
  shifts = Region { x: across, y: across }
  is_exposed = sight.line_to(middle) is not none
  prove every shift: Point {
    if is_tiny(shift) { shifts.has(shift) }
  }

  var regions_left: Size = most_regions
  for at, route in sight.routes {
    invariant regions_left == most_regions - 2 * Region.halves.calls.size
    invariant is_exposed
      or every tried in sight.routes[..at] { holds_for(sight.shop, tried, middle, shifts, false) }

    is_settled =
      settles(sight.shop, route, middle, shifts, is_exposed, most_cuts, edit regions_left)
    if is_exposed and is_settled { return true }
    if not is_exposed and not is_settled { return false }
  }

  not is_exposed
}

// After each of these shifts that's tiny, whether the route reaches the shopper has this answer.
spec fn holds_for(shop: Shop, route: [Int], middle: Point, shifts: Region, answer: Bool) -> Bool {
  every shift: Point {
    if is_tiny(shift) and shifts.has(shift) { reaches(shop, route, middle + shift, none) == answer }
  }
}

// Cuts the region in two until each part is small enough to have one answer.
fn settles(
  shop: Shop,
  route: [Int],
  middle: Point,
  shifts: Region,
  answer: Bool,
  cuts: Size,
  edit regions_left: Size,
) -> Bool {
  claim if result { holds_for(shop, route, middle, shifts, answer) }

  // It gives up only at one of its limits, or on finding a part that has the other answer.
  claim if not result {
    regions_left < 2
      or cuts == 0
      or settles(cuts: 0) called
      or any reaches_all(_, swept) returned found { swept == route and found == not answer }
  }

  claim Region.halves.calls.size <= old regions_left / 2
  claim regions_left == old regions_left - 2 * Region.halves.calls.size

  if shifts.dot(shifts).exceeds(Span.just(tiny_shift * tiny_shift)) == true { return true }
  places = Region.just(middle).plus(shifts)
  found = reaches_all(shop, route, places, none, needs_yes: answer)
  if found is not none { return found == answer }
  if cuts == 0 or regions_left < 2 { return false }
  regions_left -= 2
  (first, second) = shifts.halves()
  settles(shop, route, middle, first, answer, cuts - 1, edit regions_left)
    and settles(shop, route, middle, second, answer, cuts - 1, edit regions_left)
}

// The designer puts each exposed head wholly in one beam, but a higher limit may light one from two
// sides. So unlike `is_surely_steady`, this lets each part of it have its own route.
fn has_one_answer(sight: Sight, spot: Spot) -> Bool {
  claim if result { is_steady(sight, spot) }
  claim Region.halves.calls.size <= 10_000

  if sight.line_to(spot.point()) is none { return is_surely_steady(sight, spot) }
  across = Span { low: -tiny_shift, high: tiny_shift }
  shifts = Region { x: across, y: across }
  prove every shift: Point {
    if is_tiny(shift) { shifts.has(shift) }
  }

  var regions_left: Size = most_regions
  is_all_lit(sight.shop, sight.routes, spot.point(), shifts, most_cuts, edit regions_left)
}

// Cuts the region in two until each part is wholly in reach of one of the routes.
fn is_all_lit(
  shop: Shop,
  routes: [List<Int>],
  middle: Point,
  shifts: Region,
  cuts: Size,
  edit regions_left: Size,
) -> Bool {
  claim if result {
    every shift: Point {
      if is_tiny(shift) and shifts.has(shift) {
        any route in routes { reaches(shop, route, middle + shift, none) }
      }
    }
  }

  claim Region.halves.calls.size <= old regions_left / 2
  claim regions_left == old regions_left - 2 * Region.halves.calls.size

  if shifts.dot(shifts).exceeds(Span.just(tiny_shift * tiny_shift)) == true { return true }
  places = Region.just(middle).plus(shifts)
  var unsettled = List<List<Int>>()
  for route in routes {
    invariant every kept in unsettled { routes.has(kept) }

    found = reaches_all(shop, route, places, none)
    if found == true { return true }
    if found is none { unsettled.push(route) }
  }

  if unsettled.is_empty() or cuts == 0 or regions_left < 2 { return false }
  regions_left -= 2
  (first, second) = shifts.halves()
  is_all_lit(shop, unsettled, middle, first, cuts - 1, edit regions_left)
    and is_all_lit(shop, unsettled, middle, second, cuts - 1, edit regions_left)
}
