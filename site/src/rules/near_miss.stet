// Explains why a place is safe, by finding one change to the shop that would expose it.
import ./geometry { Point, Segment, segment }
import ./put_back { lacks_mirror, still_exposes }
import ./shop { Shop, is_on_floor }
import ./sight { Leg, Sight, SightLine, is_clear, is_unobstructed, reaches, turns_only_on_mirrors }
import ./what_if { Overshoot, WhatIf, glasses, is_behind_mirror, touches_any, without_shelves }

pub type Cause =
  | one_bounce_too_many
  | shelf_in_the_way
  | mirror_in_the_way
  | shelf_and_mirror
  | misses_the_glass

// The line that the gaze would have had to take, and the point on it where that goes wrong. The
// legs number the mirrors as the changed shop does.
pub data NearMiss { cause: Cause, line: SightLine, stop: Point, missing_glass: Segment? = none }

// A safe place may have no near miss, as when it would take two changes to expose it.
pub type Verdict = exposed(SightLine) | safe(NearMiss?)

fn without_mirror(shop: Shop, index: Int) -> Shop {
  require 0 <= index < shop.mirrors.size
  claim never panics
  claim lacks_mirror(result, shop, index) and identical(result.shelves, shop.shelves)

  Shop { ..shop, mirrors: shop.mirrors[..index] + shop.mirrors[index + 1..] }
}

spec fn would_expose(shop: Shop, limit: u8, spot: Point) -> Bool {
  any route: List<Int> { route.size <= limit and reaches(shop, route, spot, none) }
}

spec fn is_within_limit(shop: Shop, limit: u8, line: SightLine, spot: Point) -> Bool {
  opaque
  is_unobstructed(shop, line, spot, none) and line.bounces() <= limit
}

// The line is one that the gaze would take if what's blamed were changed, and the cross is on that.
spec fn is_true_reason(what_if: WhatIf, miss: NearMiss, spot: Point) -> Bool {
  opaque
  (shop, limit, line) = (what_if.real.shop, what_if.real.limit, miss.line)
  stops_at_first_thing(shop, miss) and match miss.cause {
    :shelf_in_the_way => is_within_limit(without_shelves(shop), limit, line, spot)
      and stops_on(line, shelf_sides(shop), miss.stop)
    :mirror_in_the_way => (is_direct(shop, line, spot) and stops_on(line, glasses(shop), miss.stop))
      or any index, mirror in shop.mirrors {
        is_within_limit(without_mirror(shop, index), limit, line, spot)
          and stops_on(line, [mirror.glass], miss.stop)
      }
    :shelf_and_mirror => is_direct(shop, line, spot)
      and touches_any(line.legs[0].path, glasses(shop))
      and stops_on(line, shelf_sides(shop), miss.stop)
    :one_bounce_too_many => is_unobstructed(shop, line, spot, none)
      and line.bounces() == limit + 1
      and identical(miss.stop, line.legs[line.bounces()].path.from)
    :misses_the_glass => any index, changed in what_if.longer_mirrors {
      is_within_limit(changed.shop, limit, line, spot)
        and bounces_off_the_end(line, shop, index, miss.stop)
    }
  }
}

spec fn is_direct(shop: Shop, line: SightLine, spot: Point) -> Bool {
  shop.basilisk.faces(spot)
    and line.legs.size == 1
    and identical(line.legs[0].path, segment(shop.basilisk.eye, spot))
}

// The stop is where the nearest of the edges meets the first leg that touches any of them.
spec fn stops_on(line: SightLine, edges: [Segment], stop: Point) -> Bool {
  opaque
  any i, leg in line.legs {
    (any edge in edges {
      leg.path.touches(edge) and identical(stop, contact(leg.path, edge))
    })
      and is_nearest(leg.path, edges, stop)
      and every earlier in line.legs[..i] {
        every edge in edges { not earlier.path.touches(edge) }
      }
  }
}

// Unlike `meets_none_sooner`, this rules out a stop that's NaN while some contact isn't.
spec fn is_nearest(path: Segment, edges: [Segment], stop: Point) -> Bool {
  every edge in edges {
    distance = path.from.distance_to(contact(path, edge))
    if path.touches(edge) and not distance.is_nan() { path.from.distance_to(stop) <= distance }
  }
}

spec fn meets_none_sooner(path: Segment, edges: [Segment], stop: Point) -> Bool {
  every edge in edges {
    not (path.touches(edge)
      and path.from.distance_to(contact(path, edge)) < path.from.distance_to(stop))
  }
}

spec fn stops_at_first_thing(shop: Shop, miss: NearMiss) -> Bool {
  opaque
  if miss.line.legs is [leg] {
    meets_none_sooner(leg.path, shelf_sides(shop), miss.stop)
      and meets_none_sooner(leg.path, glasses(shop), miss.stop)
  }
}

spec fn bounces_off_the_end(line: SightLine, shop: Shop, index: Int, stop: Point) -> Bool {
  (any leg in line.legs { leg.meets == index and identical(leg.path.to, stop) })
    and shop.mirrors[index].glass.distance_to(stop) > 0.0
    and is_on_floor(stop, 0.0)
}

spec fn has_mirrors_inside(shop: Shop) -> Bool {
  opaque
  every mirror in shop.mirrors {
    every fraction: F64 {
      if 0.0 <= fraction <= 1.0 { is_on_floor(mirror.glass.at(fraction), 0.0) }
    }
  }
}

pub fn verdict_at(what_if: WhatIf, spot: Point) -> Verdict {
  claim never panics except ["deep recursion"]
  claim (result is :exposed(_)) == what_if.real.exposes(spot)

  // The line that's shown is a true one.
  claim if result is :exposed(line) {
    is_within_limit(what_if.real.shop, what_if.real.limit, line, spot) and every route: List<Int> {
      if reaches(what_if.real.shop, route, spot, none) { line.bounces() <= route.size }
    }
  }

  claim if result is :safe(some(miss)) { is_true_reason(what_if, miss, spot) }

  // A direct line gets past no furniture on its way to the cross, whatever is blamed.
  claim if result is :safe(some(miss)) { stops_at_first_thing(what_if.real.shop, miss) }

  // No line bounces outside the shop, unless a real mirror reaches out there.
  claim if result is :safe(some(miss)) and has_mirrors_inside(what_if.real.shop) {
    every i in 1..miss.line.legs.size { is_on_floor(miss.line.legs[i].path.from, 0.0) }
  }

  // Shelves are blamed whenever they alone keep a place safe.
  claim if result is :safe(reason) {
    (reason?.cause == :shelf_in_the_way)
      == would_expose(without_shelves(what_if.real.shop), what_if.real.limit, spot)
  }

  // A place that one more bounce would reach is never left with no reason.
  claim if result is :safe(none) { not what_if.extra_bounce.exposes(spot) }

  // Nor is a place that one mirror alone keeps safe.
  claim if result is :safe(none) {
    every index in 0..what_if.real.shop.mirrors.size {
      not would_expose(without_mirror(what_if.real.shop, index), what_if.real.limit, spot)
    }
  }

  if what_if.real.line_to(spot) is some(line) { return :exposed(line) }
  miss =
    first_four_reasons(what_if, spot) else (blame_any_mirror(what_if, spot) else return :safe(none))
  proof if has_mirrors_inside(what_if.real.shop) { reason_stays_inside(what_if, miss, spot) }
  :safe(miss)
}

proof fn reason_stays_inside(what_if: WhatIf, miss: NearMiss, spot: Point) {
  spec shop = what_if.real.shop
  spec line = miss.line

  require is_true_reason(what_if, miss, spot), has_mirrors_inside(shop)
  require if miss.cause == :misses_the_glass { bounces_inside(line) }

  claim every i in 1..line.legs.size { is_on_floor(line.legs[i].path.from, 0.0) }

  match miss.cause {
    :shelf_in_the_way => line_stays_inside(without_shelves(shop), line, spot)
    :one_bounce_too_many => line_stays_inside(shop, line, spot)
    :mirror_in_the_way => {
      prove every index in 0..shop.mirrors.size {
        if is_unobstructed(without_mirror(shop, index), line, spot, none) {
          every i in 1..line.legs.size { is_on_floor(line.legs[i].path.from, 0.0) }
        }
      } by {
        if is_unobstructed(without_mirror(shop, index), line, spot, none) {
          rest_are_inside(without_mirror(shop, index), shop, index)
          line_stays_inside(without_mirror(shop, index), line, spot)
        }
      }
    }
    :shelf_and_mirror | :misses_the_glass => {}
  }
}

// This keeps the search for `reason_stays_inside` short.
proof fn rest_are_inside(emptier: Shop, real: Shop, gone: Int) {
  require lacks_mirror(emptier, real, gone), has_mirrors_inside(real)
  claim has_mirrors_inside(emptier)
}

proof fn line_stays_inside(shop: Shop, line: SightLine, spot: Point) {
  require is_unobstructed(shop, line, spot, none), has_mirrors_inside(shop)
  claim every i in 1..line.legs.size { is_on_floor(line.legs[i].path.from, 0.0) }

  prove every i in 1..line.legs.size { is_on_floor(line.legs[i].path.from, 0.0) } by {
    turns_only_on_mirrors(shop, line, spot, i)
  }
}

fn first_four_reasons(what_if: WhatIf, spot: Point) -> NearMiss? {
  proved require not what_if.real.exposes(spot)
  claim if result is some(miss) { is_true_reason(what_if, miss, spot) }
  claim if result is some(miss) and miss.cause == :misses_the_glass { bounces_inside(miss.line) }
  claim (result?.cause == :shelf_in_the_way) == what_if.no_shelves.exposes(spot)
  claim if result is none {
    not what_if.extra_bounce.exposes(spot) and not is_behind_mirror(what_if.real.shop, spot)
  }

  if blame_shelf(what_if, spot) is some(miss) { return miss }
  if blame_direct_mirror(what_if, spot) is some(miss) { return miss }
  if blame_limit(what_if, spot) is some(miss) { return miss }
  blame_short_mirror(what_if, spot)
}

fn blame_limit(what_if: WhatIf, spot: Point) -> NearMiss? {
  proved require not what_if.real.exposes(spot)
  claim (result is not none) == what_if.extra_bounce.exposes(spot)
  claim if result is some(miss) {
    miss.cause == :one_bounce_too_many and is_true_reason(what_if, miss, spot)
  }

  line = try what_if.extra_bounce.line_to(spot)
  NearMiss { cause: :one_bounce_too_many, stop: line.legs[line.bounces()].path.from, line }
}

fn blame_shelf(what_if: WhatIf, spot: Point) -> NearMiss? {
  proved require not what_if.real.exposes(spot)
  claim (result is not none) == what_if.no_shelves.exposes(spot)
  claim if result is some(miss) {
    miss.cause == :shelf_in_the_way and is_true_reason(what_if, miss, spot)
  }

  line = try what_if.no_shelves.line_to(spot)
  proof still_exposes(
    what_if.real, what_if.no_shelves.shop, what_if.real.shop.mirrors.size, line, spot,
  )
  stop = stop_at(shelf_sides(what_if.real.shop), line)
  proof if line.legs.size == 1 { stops_on_first_shelf(what_if.real.shop, line, stop) }
  NearMiss { cause: :shelf_in_the_way, stop, line }
}

proof fn stops_on_first_shelf(shop: Shop, line: SightLine, stop: Point) {
  require line.legs.size == 1, stops_on(line, shelf_sides(shop), stop)

  spec leg = line.legs[0]

  require is_clear(without_shelves(shop), leg), leg.leaves is none, leg.meets is none

  claim meets_none_sooner(leg.path, shelf_sides(shop), stop)
  claim meets_none_sooner(leg.path, glasses(shop), stop)

  prove is_nearest(leg.path, shelf_sides(shop), stop)
  prove every i in 0..shop.mirrors.size { not leg.path.touches(shop.mirrors[i].glass) }
}

fn shelf_sides(shop: Shop) -> List<Segment> { shop.shelves.flat_map(shelf => shelf.sides()) }

fn blame_direct_mirror(what_if: WhatIf, spot: Point) -> NearMiss? {
  claim (result is not none) == is_behind_mirror(what_if.real.shop, spot)
  claim if result is some(miss) {
    miss.cause is :mirror_in_the_way | :shelf_and_mirror and is_true_reason(what_if, miss, spot)
  }

  shop = what_if.real.shop
  if not is_behind_mirror(shop, spot) { return none }
  path = segment(shop.basilisk.eye, spot)
  line = SightLine { legs: [Leg { path, leaves: none, meets: none }] }
  on_mirror = stop_at(glasses(shop), line)
  prove is_nearest(path, glasses(shop), on_mirror)
  if touches_any(path, shelf_sides(shop)) {
    on_shelf = stop_at(shelf_sides(shop), line)
    prove is_nearest(path, shelf_sides(shop), on_shelf)
    if path.from.distance_to(on_shelf) < path.from.distance_to(on_mirror) {
      prove meets_none_sooner(path, shelf_sides(shop), on_shelf)
      return NearMiss { cause: :shelf_and_mirror, line, stop: on_shelf }
    }
  }

  prove meets_none_sooner(path, shelf_sides(shop), on_mirror)
  prove meets_none_sooner(path, glasses(shop), on_mirror)
  NearMiss { cause: :mirror_in_the_way, line, stop: on_mirror }
}

fn blame_short_mirror(what_if: WhatIf, spot: Point) -> NearMiss? {
  claim if result is some(miss) {
    miss.cause == :misses_the_glass
      and is_true_reason(what_if, miss, spot)
      and bounces_inside(miss.line)
  }

  for index in 0..what_if.longer_mirrors.size {
    Overshoot { line, bounce } = what_if.overshoot(index, spot) else continue
    if not bounces_inside(line) { continue }
    missing_glass = segment(what_if.real.shop.mirrors[index].glass.nearest_to(bounce), bounce)
    return NearMiss { cause: :misses_the_glass, line, stop: bounce, missing_glass }
  }

  none
}

fn bounces_inside(line: SightLine) -> Bool {
  line.legs.all(leg => leg.leaves is none or is_on_floor(leg.path.from, 0.0))
}

// These shops are made on demand, since the designer makes many WhatIfs and never needs them.
fn blame_any_mirror(what_if: WhatIf, spot: Point) -> NearMiss? {
  proved require not what_if.real.exposes(spot) and not is_behind_mirror(what_if.real.shop, spot)
  claim if result is none {
    every index in 0..what_if.real.shop.mirrors.size {
      not would_expose(without_mirror(what_if.real.shop, index), what_if.real.limit, spot)
    }
  }

  claim if result is some(miss) {
    miss.cause == :mirror_in_the_way and is_true_reason(what_if, miss, spot)
  }

  var misses = List<NearMiss>()
  for index, mirror in what_if.real.shop.mirrors {
    invariant if misses.is_empty() {
      every tried in 0..index {
        not would_expose(without_mirror(what_if.real.shop, tried), what_if.real.limit, spot)
      }
    }

    invariant every miss in misses {
      miss.cause == :mirror_in_the_way and is_true_reason(what_if, miss, spot)
    }

    opened = Sight(without_mirror(what_if.real.shop, index), what_if.real.limit)
    line = opened.line_to(spot) else continue
    proof still_exposes(what_if.real, opened.shop, index, line, spot)
    prove identical(glasses(what_if.real.shop)[index], mirror.glass)
    prove line.bounces() > 0
    misses.push(NearMiss { cause: :mirror_in_the_way, stop: stop_at([mirror.glass], line), line })
  }

  misses.min_by(miss => miss.line.bounces())
}

// Where the line first touches one of the edges.
fn stop_at(edges: [Segment], line: SightLine) -> Point {
  proved require any leg in line.legs { touches_any(leg.path, edges) }
  claim never panics
  claim stops_on(line, edges, result)

  first = line.legs.find_where(leg => touches_any(leg.path, edges)) else never
  path = line.legs[first].path
  touched = edges.filter(edge => path.touches(edge))
  nearest = touched.min_by(edge => path.from.distance_to(contact(path, edge))) else never
  prove any edge in edges { identical(edge, nearest) }
  prove is_nearest(path, touched, contact(path, nearest))
  prove is_nearest(path, edges, contact(path, nearest))
  contact(path, nearest)
}

// A path that meets an edge end-on never crosses it, and stops at its nearer end.
fn contact(path: Segment, edge: Segment) -> Point {
  if path.crossing(edge) is some(fraction) { path.at(fraction) } else { edge.nearest_to(path.from) }
}
