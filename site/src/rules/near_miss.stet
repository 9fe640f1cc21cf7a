// What a near miss is, and what makes one a true reason for a place to be safe. verdict.stet finds
// them, and its claims are written in these terms.
import ./geometry { Point, Segment, segment }
import ./put_back { lacks_mirror }
import ./shop { Shop, is_on_floor }
import ./sight { SightLine, is_clear, is_unobstructed, reaches, turns_only_on_mirrors }
import ./what_if { WhatIf, glasses, touches_any, without_shelves }

pub type Cause =
  | one_bounce_too_many
  | shelf_in_the_way
  | mirror_in_the_way
  | shelf_and_mirror
  | misses_the_glass

// The line that the gaze would have had to take, and the point on it where that goes wrong. The
// legs number the mirrors as the changed shop does.
pub data NearMiss { cause: Cause, line: SightLine, stop: Point, missing_glass: Segment? = none }

// The claims share these four functions with the code that they check.
pub fn without_mirror(shop: Shop, index: Int) -> Shop {
  require 0 <= index < shop.mirrors.size
  claim never panics
  claim lacks_mirror(result, shop, index) and identical(result.shelves, shop.shelves)

  Shop { ..shop, mirrors: shop.mirrors[..index] + shop.mirrors[index + 1..] }
}

pub fn shelf_sides(shop: Shop) -> List<Segment> { shop.shelves.flat_map(shelf => shelf.sides()) }

pub fn bounces_inside(line: SightLine) -> Bool {
  line.legs.all(leg => leg.leaves is none or is_on_floor(leg.path.from, 0.0))
}

// A path that meets an edge end-on never crosses it, and stops at its nearer end.
pub fn contact(path: Segment, edge: Segment) -> Point {
  if path.crossing(edge) is some(fraction) { path.at(fraction) } else { edge.nearest_to(path.from) }
}

pub spec fn would_expose(shop: Shop, limit: u8, spot: Point) -> Bool {
  any route: List<Int> { route.size <= limit and reaches(shop, route, spot, none) }
}

pub spec fn is_within_limit(shop: Shop, limit: u8, line: SightLine, spot: Point) -> Bool {
  opaque
  is_unobstructed(shop, line, spot, none) and line.bounces() <= limit
}

// The line is one that the gaze would take if what's blamed were changed, and the cross is on that.
pub spec fn is_true_reason(what_if: WhatIf, miss: NearMiss, spot: Point) -> Bool {
  opaque
  (shop, limit, line) = (what_if.real.shop, what_if.real.limit, miss.line)
  stops_at_first_thing(shop, miss) and match miss.cause {
    :shelf_in_the_way => is_within_limit(without_shelves(shop), limit, line, spot)
      and stops_on(line, shelf_sides(shop), miss.stop)
    :mirror_in_the_way => (is_direct(shop, line, spot) and stops_on(line, glasses(shop), miss.stop))
      or any index, mirror in shop.mirrors {
        is_within_limit(without_mirror(shop, index), limit, line, spot)
          and stops_on(line, [mirror.glass], miss.stop)
      }
    :shelf_and_mirror => is_direct(shop, line, spot)
      and touches_any(line.legs[0].path, glasses(shop))
      and stops_on(line, shelf_sides(shop), miss.stop)
    :one_bounce_too_many => is_unobstructed(shop, line, spot, none)
      and line.bounces() == limit + 1
      and identical(miss.stop, line.legs[line.bounces()].path.from)
    :misses_the_glass => any index, changed in what_if.longer_mirrors {
      is_within_limit(changed.shop, limit, line, spot)
        and bounces_off_the_end(line, shop, index, miss.stop)
    }
  }
}

spec fn is_direct(shop: Shop, line: SightLine, spot: Point) -> Bool {
  shop.basilisk.faces(spot)
    and line.legs.size == 1
    and identical(line.legs[0].path, segment(shop.basilisk.eye, spot))
}

// The stop is where the nearest of the edges meets the first leg that touches any of them.
pub spec fn stops_on(line: SightLine, edges: [Segment], stop: Point) -> Bool {
  opaque
  any i, leg in line.legs {
    (any edge in edges {
      leg.path.touches(edge) and identical(stop, contact(leg.path, edge))
    })
      and is_nearest(leg.path, edges, stop)
      and every earlier in line.legs[..i] {
        every edge in edges { not earlier.path.touches(edge) }
      }
  }
}

// Unlike `meets_none_sooner`, this rules out a stop that's NaN while some contact isn't.
pub spec fn is_nearest(path: Segment, edges: [Segment], stop: Point) -> Bool {
  every edge in edges {
    distance = path.from.distance_to(contact(path, edge))
    if path.touches(edge) and not distance.is_nan() { path.from.distance_to(stop) <= distance }
  }
}

pub spec fn meets_none_sooner(path: Segment, edges: [Segment], stop: Point) -> Bool {
  every edge in edges {
    not (path.touches(edge)
      and path.from.distance_to(contact(path, edge)) < path.from.distance_to(stop))
  }
}

pub spec fn stops_at_first_thing(shop: Shop, miss: NearMiss) -> Bool {
  opaque
  if miss.line.legs is [leg] {
    meets_none_sooner(leg.path, shelf_sides(shop), miss.stop)
      and meets_none_sooner(leg.path, glasses(shop), miss.stop)
  }
}

spec fn bounces_off_the_end(line: SightLine, shop: Shop, index: Int, stop: Point) -> Bool {
  (any leg in line.legs { leg.meets == index and identical(leg.path.to, stop) })
    and shop.mirrors[index].glass.distance_to(stop) > 0.0
    and is_on_floor(stop, 0.0)
}

pub spec fn has_mirrors_inside(shop: Shop) -> Bool {
  opaque
  every mirror in shop.mirrors {
    every fraction: F64 {
      if 0.0 <= fraction <= 1.0 { is_on_floor(mirror.glass.at(fraction), 0.0) }
    }
  }
}

pub proof fn reason_stays_inside(what_if: WhatIf, miss: NearMiss, spot: Point) {
  spec shop = what_if.real.shop
  spec line = miss.line

  require is_true_reason(what_if, miss, spot), has_mirrors_inside(shop)
  require if miss.cause == :misses_the_glass { bounces_inside(line) }

  claim every i in 1..line.legs.size { is_on_floor(line.legs[i].path.from, 0.0) }

  match miss.cause {
    :shelf_in_the_way => line_stays_inside(without_shelves(shop), line, spot)
    :one_bounce_too_many => line_stays_inside(shop, line, spot)
    :mirror_in_the_way => {
      prove every index in 0..shop.mirrors.size {
        if is_unobstructed(without_mirror(shop, index), line, spot, none) {
          every i in 1..line.legs.size { is_on_floor(line.legs[i].path.from, 0.0) }
        }
      } by {
        if is_unobstructed(without_mirror(shop, index), line, spot, none) {
          rest_are_inside(without_mirror(shop, index), shop, index)
          line_stays_inside(without_mirror(shop, index), line, spot)
        }
      }
    }
    :shelf_and_mirror | :misses_the_glass => {}
  }
}

// This keeps the search for `reason_stays_inside` short.
proof fn rest_are_inside(emptier: Shop, real: Shop, gone: Int) {
  require lacks_mirror(emptier, real, gone), has_mirrors_inside(real)
  claim has_mirrors_inside(emptier)
}

proof fn line_stays_inside(shop: Shop, line: SightLine, spot: Point) {
  require is_unobstructed(shop, line, spot, none), has_mirrors_inside(shop)
  claim every i in 1..line.legs.size { is_on_floor(line.legs[i].path.from, 0.0) }

  prove every i in 1..line.legs.size { is_on_floor(line.legs[i].path.from, 0.0) } by {
    turns_only_on_mirrors(shop, line, spot, i)
  }
}

pub proof fn stops_on_first_shelf(shop: Shop, line: SightLine, stop: Point) {
  require line.legs.size == 1, stops_on(line, shelf_sides(shop), stop)

  spec leg = line.legs[0]

  require is_clear(without_shelves(shop), leg), leg.leaves is none, leg.meets is none

  claim meets_none_sooner(leg.path, shelf_sides(shop), stop)
  claim meets_none_sooner(leg.path, glasses(shop), stop)

  prove is_nearest(leg.path, shelf_sides(shop), stop)
  prove every i in 0..shop.mirrors.size { not leg.path.touches(shop.mirrors[i].glass) }
}
