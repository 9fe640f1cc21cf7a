// Checks that no tiny shift of a shopper would change their answer, by sweeping their whole head.
// Trying points, however many, would miss a thin beam or shadow that passes between two of them.
//
// There are two checks, which differ only for a head that's exposed. What each accepts decides what
// links deal, so neither may accept more heads, or fewer.
import ./geometry { Point }
import ./shop { Shop, Spot }
import ./sight { Sight, reaches }
import ./spans { Region, Span }
import ./sweep { reaches_all }

// A shift of up to this many centimeters is tiny. It's also the radius of a shopper's head.
pub const tiny_shift = 18

// Where one thing's shadow only just overlaps another's, it takes many small regions to show that
// no light gets between them. These limits keep that from holding up the page. A change to either
// changes what some links deal.
const most_regions = 20_000
const most_depth = 40

// The most times that a head is cut, as the claims promise. A cut makes two regions, so this is
// half of `most_regions`. It's written out, so that raising that limit breaks the claims.
pub const promised_cuts = 10_000

// A shift may be in any direction, and by any fraction of a centimeter that a float can hold.
pub spec fn is_tiny(shift: Point) -> Bool {
  shift.x.abs() <= tiny_shift
    and shift.y.abs() <= tiny_shift
    and shift.dot(shift) <= tiny_shift * tiny_shift
}

// The answer here is also the answer after any tiny shift.
pub spec fn is_steady(sight: Sight, spot: Spot) -> Bool {
  every shift: Point {
    if is_tiny(shift) {
      sight.exposes(spot.point() + shift) == sight.exposes(spot.point())
    }
  }
}

// A shift's check. A safe head has to be out of reach of every route, and an exposed one wholly in
// reach of one.
pub fn is_steady_by_one_beam(sight: Sight, spot: Spot) -> Bool {
  claim if result { is_steady(sight, spot) }
  claim Region.halves.calls.size <= promised_cuts

  // A safe shopper is turned down only for a route that wasn't settled, and an exposed one only if
  // no route was.
  claim if not result {
    if sight.exposes(spot.point()) {
      every route in sight.routes {
        settles(sight.shop, [route], spot.point(), answer: true) returned false
      }
    } else {
      any route in sight.routes {
        settles(sight.shop, [route], spot.point(), answer: false) returned false
      }
    }
  }

  middle = spot.point()
  is_exposed = sight.line_to(middle) is not none
  var regions_left: Size = most_regions
  for at, route in sight.routes {
    invariant regions_left == most_regions - 2 * Region.halves.calls.size
    invariant is_exposed or every tried in sight.routes[..at] {
      holds_for(sight.shop, [tried], middle, whole_head(), false)
    }

    is_settled =
      settles(sight.shop, [route], middle, whole_head(), is_exposed, most_depth, edit regions_left)
    if is_exposed and is_settled { return true }
    if not is_exposed and not is_settled { return false }
  }

  not is_exposed
}

// An extra round's check. A higher limit may light a head from two sides, so this lets each part of
// an exposed one have its own route.
pub fn is_steady_by_any_beams(sight: Sight, spot: Spot) -> Bool {
  claim if result { is_steady(sight, spot) }
  claim Region.halves.calls.size <= promised_cuts

  if sight.line_to(spot.point()) is none { return is_steady_by_one_beam(sight, spot) }
  var regions_left: Size = most_regions
  settles(sight.shop, sight.routes, spot.point(), whole_head(), true, most_depth, edit regions_left)
}

// The square round all of the tiny shifts.
fn whole_head() -> Region {
  claim every shift: Point {
    if is_tiny(shift) { result.has(shift) }
  }

  across = Span { low: -tiny_shift, high: tiny_shift }
  Region { x: across, y: across }
}

// After each of these shifts that's tiny, one of the routes gives this answer to whether it reaches
// the shopper.
spec fn holds_for(
  shop: Shop,
  routes: [List<Int>],
  middle: Point,
  shifts: Region,
  answer: Bool,
) -> Bool {
  every shift: Point {
    if is_tiny(shift) and shifts.has(shift) {
      any route in routes { reaches(shop, route, middle + shift, none) == answer }
    }
  }
}

// Cuts the region in two until each part is small enough for one of the routes to give the answer
// all over it.
fn settles(
  shop: Shop,
  routes: [List<Int>],
  middle: Point,
  shifts: Region,
  answer: Bool,
  depth_left: Size,
  edit regions_left: Size,
) -> Bool {
  decreases depth_left
  claim if result { holds_for(shop, routes, middle, shifts, answer) }

  // It gives up only at one of its limits, or when each route has the other answer in some part.
  claim if not result {
    regions_left < 2 or depth_left == 0 or settles(depth_left: 0) called or every route in routes {
      any reaches_all(_, swept) returned found { swept == route and found == not answer }
    }
  }

  claim Region.halves.calls.size <= old regions_left / 2
  claim regions_left == old regions_left - 2 * Region.halves.calls.size

  if shifts.dot(shifts).exceeds(Span.just(tiny_shift * tiny_shift)) == true { return true }
  places = Region.just(middle).plus(shifts)
  var unsettled = List<List<Int>>()
  for at, route in routes {
    invariant every kept in unsettled { routes.has(kept) }
    invariant every tried in routes[..at] {
      unsettled.has(tried)
        or any reaches_all(_, swept) returned found { swept == tried and found == not answer }
    }

    found = reaches_all(shop, route, places, none, needs_yes: answer)
    if found == answer { return true }
    if found is none { unsettled.push(route) }
  }

  if unsettled.is_empty() or depth_left == 0 or regions_left < 2 { return false }
  regions_left -= 2
  (first, second) = shifts.halves()
  settles(shop, unsettled, middle, first, answer, depth_left - 1, edit regions_left)
    and settles(shop, unsettled, middle, second, answer, depth_left - 1, edit regions_left)
}
