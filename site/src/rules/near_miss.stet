// Explains why a place is safe, by finding one change to the shop that would expose it.
import ./geometry { Point, Segment, segment }
import ./put_back { lacks_mirror, still_exposes }
import ./shop { Shop, is_on_floor }
import ./sight { Leg, Sight, SightLine, is_clear, is_unobstructed, reaches, turns_only_on_mirrors }

pub type Cause =
  | one_bounce_too_many
  | shelf_in_the_way
  | mirror_in_the_way
  | shelf_and_mirror
  | misses_the_glass

// The line that the gaze would have had to take, and the point on it where that goes wrong. The
// legs number the mirrors as the changed shop does.
pub data NearMiss { cause: Cause, line: SightLine, stop: Point, missing_glass: Segment? = none }

// A safe place may have no near miss, as when it would take two changes to expose it.
pub type Verdict = exposed(SightLine) | safe(NearMiss?)

// What might make a safe place look exposed. The designer chooses its safe shoppers by these, and
// not by their reasons, so that a better explanation doesn't change what a link deals.
pub type Decoy = past_the_limit | behind_shelf | behind_mirror | past_the_glass

// A bounce that falls this far past the end of a mirror still counts as near.
const near_the_glass = 90.0

// A shop, and the versions of it that each have one thing changed.
pub type WhatIf {
  pub readonly real: Sight,
  extra_bounce: Sight,
  no_shelves: Sight,
  wider_mirrors: List<Sight>,
}
  claim identical(@extra_bounce.shop, @real.shop) and @extra_bounce.limit == @real.limit + 1
  claim identical(@no_shelves.shop, without_shelves(@real.shop))
    and @no_shelves.limit == @real.limit
  claim @wider_mirrors.size == @real.shop.mirrors.size
  claim every index, wider in @wider_mirrors {
    has_longer_mirror(wider.shop, @real.shop, index) and wider.limit == @real.limit
  }

pub fn WhatIf.new(real: Sight) -> WhatIf {
  claim identical(result.real, real)

  (shop, limit) = (real.shop, real.limit)
  WhatIf {
    real,
    extra_bounce: Sight(shop, limit + 1),
    no_shelves: Sight(without_shelves(shop), limit),
    wider_mirrors: List.filled_by(shop.mirrors.size, i => Sight(with_wider_mirror(shop, i), limit)),
  }
}

fn without_shelves(shop: Shop) -> Shop { Shop { ..shop, shelves: [] } }

fn lengthened(glass: Segment) -> Segment {
  extra = near_the_glass / glass.length()
  segment(glass.at(-extra), glass.at(1.0 + extra))
}

spec fn has_longer_mirror(changed: Shop, real: Shop, index: Int) -> Bool {
  identical(changed.basilisk, real.basilisk)
    and identical(changed.shelves, real.shelves)
    and changed.mirrors.size == real.mirrors.size
    and every i, mirror in real.mirrors {
      identical(
        changed.mirrors[i].glass,
        if i == index { lengthened(mirror.glass) } else { mirror.glass },
      )
    }
}

fn with_wider_mirror(take shop: Shop, index: Int) -> Shop {
  require 0 <= index < shop.mirrors.size
  claim has_longer_mirror(result, old shop, index)

  edit glass = shop.mirrors[index].glass
  glass = lengthened(glass)
  shop
}

fn without_mirror(shop: Shop, index: Int) -> Shop {
  require 0 <= index < shop.mirrors.size
  claim never panics
  claim lacks_mirror(result, shop, index) and identical(result.shelves, shop.shelves)

  Shop { ..shop, mirrors: shop.mirrors[..index] + shop.mirrors[index + 1..] }
}

spec fn would_expose(shop: Shop, limit: u8, spot: Point) -> Bool {
  any route: List<Int> { route.size <= limit and reaches(shop, route, spot, none) }
}

spec fn is_within_limit(shop: Shop, limit: u8, line: SightLine, spot: Point) -> Bool {
  opaque
  is_unobstructed(shop, line, spot, none) and line.bounces() <= limit
}

// The line is one that the gaze would take if what's blamed were changed, and the cross is on that.
spec fn WhatIf.is_true_reason(self, miss: NearMiss, spot: Point) -> Bool {
  opaque
  (shop, limit, line) = (@real.shop, @real.limit, miss.line)
  stops_at_first_thing(shop, miss) and match miss.cause {
    :shelf_in_the_way => is_within_limit(without_shelves(shop), limit, line, spot)
      and stops_on(line, shelf_sides(shop), miss.stop)
    :mirror_in_the_way => (is_direct(shop, line, spot) and stops_on(line, glasses(shop), miss.stop))
      or any index, mirror in shop.mirrors {
        is_within_limit(without_mirror(shop, index), limit, line, spot)
          and stops_on(line, [mirror.glass], miss.stop)
      }
    :shelf_and_mirror => is_direct(shop, line, spot)
      and touches_any(line.legs[0].path, glasses(shop))
      and stops_on(line, shelf_sides(shop), miss.stop)
    :one_bounce_too_many => is_unobstructed(shop, line, spot, none)
      and line.bounces() == limit + 1
      and identical(miss.stop, line.legs[line.bounces()].path.from)
    :misses_the_glass => any index, wider in @wider_mirrors {
      is_within_limit(wider.shop, limit, line, spot)
        and bounces_off_the_end(line, shop, index, miss.stop)
    }
  }
}

spec fn is_direct(shop: Shop, line: SightLine, spot: Point) -> Bool {
  shop.basilisk.faces(spot)
    and line.legs.size == 1
    and identical(line.legs[0].path, segment(shop.basilisk.eye, spot))
}

// The stop is where the nearest of the edges meets the first leg that touches any of them.
spec fn stops_on(line: SightLine, edges: [Segment], stop: Point) -> Bool {
  opaque
  any i, leg in line.legs {
    (any edge in edges {
      leg.path.touches(edge) and identical(stop, contact(leg.path, edge))
    })
      and is_nearest(leg.path, edges, stop)
      and every earlier in line.legs[..i] {
        every edge in edges { not earlier.path.touches(edge) }
      }
  }
}

// Unlike `meets_none_sooner`, this rules out a stop that's NaN while some contact isn't.
spec fn is_nearest(path: Segment, edges: [Segment], stop: Point) -> Bool {
  every edge in edges {
    distance = path.from.distance_to(contact(path, edge))
    if path.touches(edge) and not distance.is_nan() { path.from.distance_to(stop) <= distance }
  }
}

spec fn meets_none_sooner(path: Segment, edges: [Segment], stop: Point) -> Bool {
  every edge in edges {
    not (path.touches(edge)
      and path.from.distance_to(contact(path, edge)) < path.from.distance_to(stop))
  }
}

spec fn stops_at_first_thing(shop: Shop, miss: NearMiss) -> Bool {
  opaque
  if miss.line.legs is [leg] {
    meets_none_sooner(leg.path, shelf_sides(shop), miss.stop)
      and meets_none_sooner(leg.path, glasses(shop), miss.stop)
  }
}

spec fn bounces_off_the_end(line: SightLine, shop: Shop, index: Int, stop: Point) -> Bool {
  (any leg in line.legs { leg.meets == index and identical(leg.path.to, stop) })
    and shop.mirrors[index].glass.distance_to(stop) > 0.0
    and is_on_floor(stop, 0.0)
}

spec fn has_mirrors_inside(shop: Shop) -> Bool {
  opaque
  every mirror in shop.mirrors {
    every fraction: F64 {
      if 0.0 <= fraction <= 1.0 { is_on_floor(mirror.glass.at(fraction), 0.0) }
    }
  }
}

pub fn WhatIf.verdict(self, spot: Point) -> Verdict {
  claim never panics except ["deep recursion"]
  claim (result is :exposed(_)) == @real.exposes(spot)

  // The line that's shown is a true one.
  claim if result is :exposed(line) {
    is_within_limit(@real.shop, @real.limit, line, spot) and every route: List<Int> {
      if reaches(@real.shop, route, spot, none) { line.bounces() <= route.size }
    }
  }

  claim if result is :safe(some(miss)) { @is_true_reason(miss, spot) }

  // A direct line gets past no furniture on its way to the cross, whatever is blamed.
  claim if result is :safe(some(miss)) { stops_at_first_thing(@real.shop, miss) }

  // No line bounces outside the shop, unless a real mirror reaches out there.
  claim if result is :safe(some(miss)) and has_mirrors_inside(@real.shop) {
    every i in 1..miss.line.legs.size { is_on_floor(miss.line.legs[i].path.from, 0.0) }
  }

  // Shelves are blamed whenever they alone keep a place safe.
  claim if result is :safe(reason) {
    (reason?.cause == :shelf_in_the_way)
      == would_expose(without_shelves(@real.shop), @real.limit, spot)
  }

  // A place that one more bounce would reach is never left with no reason.
  claim if result is :safe(none) { not @extra_bounce.exposes(spot) }

  // Nor is a place that one mirror alone keeps safe.
  claim if result is :safe(none) {
    every index in 0..@real.shop.mirrors.size {
      not would_expose(without_mirror(@real.shop, index), @real.limit, spot)
    }
  }

  if @real.line_to(spot) is some(line) { return :exposed(line) }
  miss = @simple_miss(spot) else (@stopped_by_one_mirror(spot) else return :safe(none))
  proof if has_mirrors_inside(@real.shop) { reason_stays_inside(self, miss, spot) }
  :safe(miss)
}

proof fn reason_stays_inside(what_if: WhatIf, miss: NearMiss, spot: Point) {
  spec shop = what_if.real.shop
  spec line = miss.line

  require what_if.is_true_reason(miss, spot), has_mirrors_inside(shop)
  require if miss.cause == :misses_the_glass { bounces_inside(line) }

  claim every i in 1..line.legs.size { is_on_floor(line.legs[i].path.from, 0.0) }

  match miss.cause {
    :shelf_in_the_way => line_stays_inside(without_shelves(shop), line, spot)
    :one_bounce_too_many => line_stays_inside(shop, line, spot)
    :mirror_in_the_way => {
      prove every index in 0..shop.mirrors.size {
        if is_unobstructed(without_mirror(shop, index), line, spot, none) {
          every i in 1..line.legs.size { is_on_floor(line.legs[i].path.from, 0.0) }
        }
      } by {
        if is_unobstructed(without_mirror(shop, index), line, spot, none) {
          rest_are_inside(without_mirror(shop, index), shop, index)
          line_stays_inside(without_mirror(shop, index), line, spot)
        }
      }
    }
    :shelf_and_mirror | :misses_the_glass => {}
  }
}

// This keeps the search for `reason_stays_inside` short.
proof fn rest_are_inside(emptier: Shop, real: Shop, gone: Int) {
  require lacks_mirror(emptier, real, gone), has_mirrors_inside(real)
  claim has_mirrors_inside(emptier)
}

proof fn line_stays_inside(shop: Shop, line: SightLine, spot: Point) {
  require is_unobstructed(shop, line, spot, none), has_mirrors_inside(shop)
  claim every i in 1..line.legs.size { is_on_floor(line.legs[i].path.from, 0.0) }

  prove every i in 1..line.legs.size { is_on_floor(line.legs[i].path.from, 0.0) } by {
    turns_only_on_mirrors(shop, line, spot, i)
  }
}

// A change to this or to what it calls can change what links deal.
pub fn WhatIf.decoy(self, spot: Point) -> Decoy? {
  if @no_shelves.line_to(spot) is not none { return :behind_shelf }
  if is_behind_mirror(@real.shop, spot) { return :behind_mirror }
  if @extra_bounce.line_to(spot) is not none { return :past_the_limit }
  for index in 0..@wider_mirrors.size {
    if @past_the_end_of(index, spot) is not none { return :past_the_glass }
  }

  none
}

fn WhatIf.simple_miss(self, spot: Point) -> NearMiss? {
  proved require not @real.exposes(spot)
  claim if result is some(miss) { @is_true_reason(miss, spot) }
  claim if result is some(miss) and miss.cause == :misses_the_glass { bounces_inside(miss.line) }
  claim (result?.cause == :shelf_in_the_way) == @no_shelves.exposes(spot)
  claim if result is none {
    not @extra_bounce.exposes(spot) and not is_behind_mirror(@real.shop, spot)
  }

  if @behind_shelf(spot) is some(miss) { return miss }
  if @behind_mirror(spot) is some(miss) { return miss }
  if @past_the_limit(spot) is some(miss) { return miss }
  @past_the_glass(spot)
}

fn WhatIf.past_the_limit(self, spot: Point) -> NearMiss? {
  proved require not @real.exposes(spot)
  claim (result is not none) == @extra_bounce.exposes(spot)
  claim if result is some(miss) {
    miss.cause == :one_bounce_too_many and @is_true_reason(miss, spot)
  }

  line = try @extra_bounce.line_to(spot)
  NearMiss { cause: :one_bounce_too_many, stop: line.legs[line.bounces()].path.from, line }
}

fn WhatIf.behind_shelf(self, spot: Point) -> NearMiss? {
  proved require not @real.exposes(spot)
  claim (result is not none) == @no_shelves.exposes(spot)
  claim if result is some(miss) {
    miss.cause == :shelf_in_the_way and @is_true_reason(miss, spot)
  }

  line = try @no_shelves.line_to(spot)
  proof still_exposes(@real, @no_shelves.shop, @real.shop.mirrors.size, line, spot)
  stop = stop_at(shelf_sides(@real.shop), line)
  proof if line.legs.size == 1 { stops_on_first_shelf(@real.shop, line, stop) }
  NearMiss { cause: :shelf_in_the_way, stop, line }
}

proof fn stops_on_first_shelf(shop: Shop, line: SightLine, stop: Point) {
  require line.legs.size == 1, stops_on(line, shelf_sides(shop), stop)

  spec leg = line.legs[0]

  require is_clear(without_shelves(shop), leg), leg.leaves is none, leg.meets is none

  claim meets_none_sooner(leg.path, shelf_sides(shop), stop)
  claim meets_none_sooner(leg.path, glasses(shop), stop)

  prove is_nearest(leg.path, shelf_sides(shop), stop)
  prove every i in 0..shop.mirrors.size { not leg.path.touches(shop.mirrors[i].glass) }
}

fn shelf_sides(shop: Shop) -> List<Segment> { shop.shelves.flat_map(shelf => shelf.sides()) }

fn glasses(shop: Shop) -> List<Segment> { shop.mirrors.map(mirror => mirror.glass) }

fn is_behind_mirror(shop: Shop, spot: Point) -> Bool {
  shop.basilisk.faces(spot) and touches_any(segment(shop.basilisk.eye, spot), glasses(shop))
}

fn WhatIf.behind_mirror(self, spot: Point) -> NearMiss? {
  claim (result is not none) == is_behind_mirror(@real.shop, spot)
  claim if result is some(miss) {
    miss.cause is :mirror_in_the_way | :shelf_and_mirror and @is_true_reason(miss, spot)
  }

  shop = @real.shop
  if not is_behind_mirror(shop, spot) { return none }
  path = segment(shop.basilisk.eye, spot)
  line = SightLine { legs: [Leg { path, leaves: none, meets: none }] }
  on_mirror = stop_at(glasses(shop), line)
  prove is_nearest(path, glasses(shop), on_mirror)
  if touches_any(path, shelf_sides(shop)) {
    on_shelf = stop_at(shelf_sides(shop), line)
    prove is_nearest(path, shelf_sides(shop), on_shelf)
    if path.from.distance_to(on_shelf) < path.from.distance_to(on_mirror) {
      prove meets_none_sooner(path, shelf_sides(shop), on_shelf)
      return NearMiss { cause: :shelf_and_mirror, line, stop: on_shelf }
    }
  }

  prove meets_none_sooner(path, shelf_sides(shop), on_mirror)
  prove meets_none_sooner(path, glasses(shop), on_mirror)
  NearMiss { cause: :mirror_in_the_way, line, stop: on_mirror }
}

fn WhatIf.past_the_glass(self, spot: Point) -> NearMiss? {
  claim if result is some(miss) {
    miss.cause == :misses_the_glass and @is_true_reason(miss, spot) and bounces_inside(miss.line)
  }

  for index in 0..@wider_mirrors.size {
    miss = @past_the_end_of(index, spot) else continue
    if bounces_inside(miss.line) { return miss }
  }

  none
}

fn bounces_inside(line: SightLine) -> Bool {
  line.legs.all(leg => leg.leaves is none or is_on_floor(leg.path.from, 0.0))
}

// This may give a line that has a later bounce outside the shop. That's no good as a reason, but
// it still counts as a decoy.
fn WhatIf.past_the_end_of(self, index: Int, spot: Point) -> NearMiss? {
  require 0 <= index < @wider_mirrors.size
  claim if result is some(miss) {
    miss.cause == :misses_the_glass and @is_true_reason(miss, spot)
  }

  line = try @wider_mirrors[index].line_to(spot)
  glass = @real.shop.mirrors[index].glass
  wide = line.legs.first_where(leg => leg.meets == index and glass.distance_to(leg.path.to) > 0.01)
  stop = (try wide).path.to
  if not is_on_floor(stop, 0.0) { return none }
  missing_glass = segment(glass.nearest_to(stop), stop)
  NearMiss { cause: :misses_the_glass, line, stop, missing_glass }
}

// These shops are made on demand, since the designer makes many WhatIfs and never needs them.
fn WhatIf.stopped_by_one_mirror(self, spot: Point) -> NearMiss? {
  proved require not @real.exposes(spot) and not is_behind_mirror(@real.shop, spot)
  claim if result is none {
    every index in 0..@real.shop.mirrors.size {
      not would_expose(without_mirror(@real.shop, index), @real.limit, spot)
    }
  }

  claim if result is some(miss) {
    miss.cause == :mirror_in_the_way and @is_true_reason(miss, spot)
  }

  var misses = List<NearMiss>()
  for index, mirror in @real.shop.mirrors {
    invariant if misses.is_empty() {
      every tried in 0..index {
        not would_expose(without_mirror(@real.shop, tried), @real.limit, spot)
      }
    }

    invariant every miss in misses {
      miss.cause == :mirror_in_the_way and @is_true_reason(miss, spot)
    }

    opened = Sight(without_mirror(@real.shop, index), @real.limit)
    line = opened.line_to(spot) else continue
    proof still_exposes(@real, opened.shop, index, line, spot)
    prove identical(glasses(@real.shop)[index], mirror.glass)
    prove line.bounces() > 0
    misses.push(NearMiss { cause: :mirror_in_the_way, stop: stop_at([mirror.glass], line), line })
  }

  misses.min_by(miss => miss.line.bounces())
}

fn touches_any(path: Segment, edges: [Segment]) -> Bool { edges.any(edge => path.touches(edge)) }

// Where the line first touches one of the edges.
fn stop_at(edges: [Segment], line: SightLine) -> Point {
  proved require any leg in line.legs { touches_any(leg.path, edges) }
  claim never panics
  claim stops_on(line, edges, result)

  first = line.legs.find_where(leg => touches_any(leg.path, edges)) else never
  path = line.legs[first].path
  touched = edges.filter(edge => path.touches(edge))
  nearest = touched.min_by(edge => path.from.distance_to(contact(path, edge))) else never
  prove any edge in edges { identical(edge, nearest) }
  prove is_nearest(path, touched, contact(path, nearest))
  prove is_nearest(path, edges, contact(path, nearest))
  contact(path, nearest)
}

// A path that meets an edge end-on never crosses it, and stops at its nearer end.
fn contact(path: Segment, edge: Segment) -> Point {
  if path.crossing(edge) is some(fraction) { path.at(fraction) } else { edge.nearest_to(path.from) }
}
