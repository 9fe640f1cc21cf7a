// Says whether a place is exposed, and finds the reason if it's safe. The reasons are numbered as
// in README.md. near_miss.stet says what makes one true, and no deal depends on either file.
import ./geometry { Point, Segment, segment }
import ./near_miss {
  NearMiss, bounces_inside, contact, has_mirrors_inside, is_nearest, is_true_reason,
  is_within_limit, meets_none_sooner, reason_stays_inside, shelf_sides, stops_at_first_thing,
  stops_on, stops_on_first_shelf, without_mirror, would_expose,
}
import ./put_back { still_exposes }
import ./shop { is_on_floor }
import ./sight { Leg, Sight, SightLine, reaches }
import ./what_if { Overshoot, WhatIf, glasses, is_behind_mirror, touches_any, without_shelves }

// A safe place may have no near miss, as when it would take two changes to expose it.
pub type Verdict = exposed(SightLine) | safe(NearMiss?)

pub fn verdict_at(what_if: WhatIf, spot: Point) -> Verdict {
  claim never panics except ["deep recursion"]
  claim (result is :exposed(_)) == what_if.real.exposes(spot)

  // The line that's shown is a true one.
  claim if result is :exposed(line) {
    is_within_limit(what_if.real.shop, what_if.real.limit, line, spot) and every route: List<Int> {
      if reaches(what_if.real.shop, route, spot, none) { line.bounces() <= route.size }
    }
  }

  claim if result is :safe(some(miss)) { is_true_reason(what_if, miss, spot) }

  // A direct line gets past no furniture on its way to the cross, whatever is blamed.
  claim if result is :safe(some(miss)) { stops_at_first_thing(what_if.real.shop, miss) }

  // No line bounces outside the shop, unless a real mirror reaches out there.
  claim if result is :safe(some(miss)) and has_mirrors_inside(what_if.real.shop) {
    every i in 1..miss.line.legs.size { is_on_floor(miss.line.legs[i].path.from, 0.0) }
  }

  // Shelves are blamed whenever they alone keep a place safe.
  claim if result is :safe(reason) {
    (reason?.cause == :shelf_in_the_way)
      == would_expose(without_shelves(what_if.real.shop), what_if.real.limit, spot)
  }

  // A place that one more bounce would reach is never left with no reason.
  claim if result is :safe(none) { not what_if.extra_bounce.exposes(spot) }

  // Nor is a place that one mirror alone keeps safe.
  claim if result is :safe(none) {
    every index in 0..what_if.real.shop.mirrors.size {
      not would_expose(without_mirror(what_if.real.shop, index), what_if.real.limit, spot)
    }
  }

  if what_if.real.line_to(spot) is some(line) { return :exposed(line) }
  miss =
    first_four_reasons(what_if, spot) else (blame_any_mirror(what_if, spot) else return :safe(none))
  proof if has_mirrors_inside(what_if.real.shop) { reason_stays_inside(what_if, miss, spot) }
  :safe(miss)
}

fn first_four_reasons(what_if: WhatIf, spot: Point) -> NearMiss? {
  proved require not what_if.real.exposes(spot)
  claim if result is some(miss) { is_true_reason(what_if, miss, spot) }
  claim if result is some(miss) and miss.cause == :misses_the_glass { bounces_inside(miss.line) }
  claim (result?.cause == :shelf_in_the_way) == what_if.no_shelves.exposes(spot)
  claim if result is none {
    not what_if.extra_bounce.exposes(spot) and not is_behind_mirror(what_if.real.shop, spot)
  }

  if blame_shelf(what_if, spot) is some(miss) { return miss }
  if blame_direct_mirror(what_if, spot) is some(miss) { return miss }
  if blame_limit(what_if, spot) is some(miss) { return miss }
  blame_short_mirror(what_if, spot)
}

// Reason 1.
fn blame_shelf(what_if: WhatIf, spot: Point) -> NearMiss? {
  proved require not what_if.real.exposes(spot)
  claim (result is not none) == what_if.no_shelves.exposes(spot)
  claim if result is some(miss) {
    miss.cause == :shelf_in_the_way and is_true_reason(what_if, miss, spot)
  }

  line = try what_if.no_shelves.line_to(spot)
  proof still_exposes(
    what_if.real, what_if.no_shelves.shop, what_if.real.shop.mirrors.size, line, spot,
  )
  stop = stop_at(shelf_sides(what_if.real.shop), line)
  proof if line.legs.size == 1 { stops_on_first_shelf(what_if.real.shop, line, stop) }
  NearMiss { cause: :shelf_in_the_way, stop, line }
}

// Reason 2, which may blame a shelf as well.
fn blame_direct_mirror(what_if: WhatIf, spot: Point) -> NearMiss? {
  claim (result is not none) == is_behind_mirror(what_if.real.shop, spot)
  claim if result is some(miss) {
    miss.cause is :mirror_in_the_way | :shelf_and_mirror and is_true_reason(what_if, miss, spot)
  }

  shop = what_if.real.shop
  if not is_behind_mirror(shop, spot) { return none }
  path = segment(shop.basilisk.eye, spot)
  line = SightLine { legs: [Leg { path, leaves: none, meets: none }] }
  on_mirror = stop_at(glasses(shop), line)
  prove is_nearest(path, glasses(shop), on_mirror)
  if touches_any(path, shelf_sides(shop)) {
    on_shelf = stop_at(shelf_sides(shop), line)
    prove is_nearest(path, shelf_sides(shop), on_shelf)
    if path.from.distance_to(on_shelf) < path.from.distance_to(on_mirror) {
      prove meets_none_sooner(path, shelf_sides(shop), on_shelf)
      return NearMiss { cause: :shelf_and_mirror, line, stop: on_shelf }
    }
  }

  prove meets_none_sooner(path, shelf_sides(shop), on_mirror)
  prove meets_none_sooner(path, glasses(shop), on_mirror)
  NearMiss { cause: :mirror_in_the_way, line, stop: on_mirror }
}

// Reason 3.
fn blame_limit(what_if: WhatIf, spot: Point) -> NearMiss? {
  proved require not what_if.real.exposes(spot)
  claim (result is not none) == what_if.extra_bounce.exposes(spot)
  claim if result is some(miss) {
    miss.cause == :one_bounce_too_many and is_true_reason(what_if, miss, spot)
  }

  line = try what_if.extra_bounce.line_to(spot)
  NearMiss { cause: :one_bounce_too_many, stop: line.legs[line.bounces()].path.from, line }
}

// Reason 4.
fn blame_short_mirror(what_if: WhatIf, spot: Point) -> NearMiss? {
  claim if result is some(miss) {
    miss.cause == :misses_the_glass
      and is_true_reason(what_if, miss, spot)
      and bounces_inside(miss.line)
  }

  for index in 0..what_if.longer_mirrors.size {
    Overshoot { line, bounce } = what_if.overshoot(index, spot) else continue
    if not bounces_inside(line) { continue }
    missing_glass = segment(what_if.real.shop.mirrors[index].glass.nearest_to(bounce), bounce)
    return NearMiss { cause: :misses_the_glass, line, stop: bounce, missing_glass }
  }

  none
}

// Reason 5. Its shops aren't part of a WhatIf, since the designer makes many of those and never
// needs them.
fn blame_any_mirror(what_if: WhatIf, spot: Point) -> NearMiss? {
  proved require not what_if.real.exposes(spot) and not is_behind_mirror(what_if.real.shop, spot)
  claim if result is none {
    every index in 0..what_if.real.shop.mirrors.size {
      not would_expose(without_mirror(what_if.real.shop, index), what_if.real.limit, spot)
    }
  }

  claim if result is some(miss) {
    miss.cause == :mirror_in_the_way and is_true_reason(what_if, miss, spot)
  }

  var misses = List<NearMiss>()
  for index, mirror in what_if.real.shop.mirrors {
    invariant if misses.is_empty() {
      every tried in 0..index {
        not would_expose(without_mirror(what_if.real.shop, tried), what_if.real.limit, spot)
      }
    }

    invariant every miss in misses {
      miss.cause == :mirror_in_the_way and is_true_reason(what_if, miss, spot)
    }

    opened = Sight(without_mirror(what_if.real.shop, index), what_if.real.limit)
    line = opened.line_to(spot) else continue
    proof still_exposes(what_if.real, opened.shop, index, line, spot)
    prove line.bounces() > 0
    misses.push(NearMiss { cause: :mirror_in_the_way, stop: stop_at([mirror.glass], line), line })
  }

  misses.min_by(miss => miss.line.bounces())
}

// Where the line first touches one of the edges.
fn stop_at(edges: [Segment], line: SightLine) -> Point {
  proved require any leg in line.legs { touches_any(leg.path, edges) }
  claim never panics
  claim stops_on(line, edges, result)

  first = line.legs.find_where(leg => touches_any(leg.path, edges)) else never
  path = line.legs[first].path
  touched = edges.filter(edge => path.touches(edge))
  nearest = touched.min_by(edge => path.from.distance_to(contact(path, edge))) else never
  prove any edge in edges { identical(edge, nearest) }
  prove is_nearest(path, touched, contact(path, nearest))
  prove is_nearest(path, edges, contact(path, nearest))
  contact(path, nearest)
}
