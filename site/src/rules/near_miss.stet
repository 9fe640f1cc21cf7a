// Explains why a place is safe, by finding one change to the shop that would expose it.
import ./geometry { Point, Segment, segment }
import ./shop { Shop, is_on_floor }
import ./sight { Leg, Sight, SightLine, reaches }

pub type Cause = one_bounce_too_many | shelf_in_the_way | mirror_in_the_way | misses_the_glass

// The line that the gaze would have had to take, and the point on it where that goes wrong. The
// legs number the mirrors as the changed shop does.
pub data NearMiss { cause: Cause, line: SightLine, stop: Point, missing_glass: Segment? = none }

// A safe place may have no near miss, as when it would take two changes to expose it.
pub type Verdict = exposed(SightLine) | safe(NearMiss?)

// A bounce that falls this far past the end of a mirror still counts as near.
const near_the_glass = 90.0

// A shop, and the versions of it that each have one thing changed.
pub type WhatIf { real: Sight, extra_bounce: Sight, no_shelves: Sight, wider_mirrors: List<Sight> }

pub fn WhatIf.new(real: Sight) -> WhatIf {
  (shop, limit) = (real.shop, real.limit)
  WhatIf {
    real,
    extra_bounce: Sight(shop, limit + 1),
    no_shelves: Sight(Shop { ..shop, shelves: [] }, limit),
    wider_mirrors: List.filled_by(shop.mirrors.size, i => Sight(with_wider_mirror(shop, i), limit)),
  }
}

fn with_wider_mirror(take shop: Shop, index: Int) -> Shop {
  edit glass = shop.mirrors[index].glass
  extra = near_the_glass / glass.length()
  glass = segment(glass.at(-extra), glass.at(1.0 + extra))
  shop
}

fn without_mirror(shop: Shop, index: Int) -> Shop {
  Shop { ..shop, mirrors: shop.mirrors[..index] + shop.mirrors[index + 1..] }
}

spec fn would_expose(shop: Shop, limit: u8, spot: Point) -> Bool {
  any route: List<Int> { route.size <= limit and reaches(shop, route, spot, none) }
}

pub fn WhatIf.verdict(self, spot: Point) -> Verdict {
  claim (result is :exposed(_)) == @real.exposes(spot)

  // A place that one mirror alone keeps safe is never left with no reason.
  claim if result is :safe(none) {
    every index in 0..@real.shop.mirrors.size {
      not would_expose(without_mirror(@real.shop, index), @real.limit, spot)
    }
  }

  if @real.line_to(spot) is some(line) { return :exposed(line) }
  if @simple_miss(spot) is some(miss) { return :safe(miss) }
  :safe(@stopped_by_one_mirror(spot))
}

// The designer chooses its safe shoppers by these, so a change here changes what a shift deals.
pub fn WhatIf.simple_miss(self, spot: Point) -> NearMiss? {
  misses = [@behind_shelf(spot), @behind_mirror(spot), @past_the_limit(spot), @past_the_glass(spot)]
  misses.filter_map(miss => miss).first()
}

fn WhatIf.past_the_limit(self, spot: Point) -> NearMiss? {
  line = try @extra_bounce.line_to(spot)
  NearMiss { cause: :one_bounce_too_many, stop: line.legs[line.bounces()].path.from, line }
}

fn WhatIf.behind_shelf(self, spot: Point) -> NearMiss? {
  line = try @no_shelves.line_to(spot)
  sides = @real.shop.shelves.flat_map(shelf => shelf.sides())
  stop = try line.legs.filter_map(leg => first_touch(leg.path, sides)).first()
  NearMiss { cause: :shelf_in_the_way, line, stop }
}

fn WhatIf.behind_mirror(self, spot: Point) -> NearMiss? {
  shop = @real.shop
  if not shop.basilisk.faces(spot) { return none }
  path = segment(shop.basilisk.eye, spot)
  stop = try first_touch(path, shop.mirrors.map(mirror => mirror.glass))
  line = SightLine { legs: [Leg { path, leaves: none, meets: none }] }
  NearMiss { cause: :mirror_in_the_way, line, stop }
}

fn WhatIf.past_the_glass(self, spot: Point) -> NearMiss? {
  for index, wider in @wider_mirrors {
    line = wider.line_to(spot) else continue
    glass = @real.shop.mirrors[index].glass
    wide =
      line.legs.first_where(leg => leg.meets == index and glass.distance_to(leg.path.to) > 0.01)
    stop = (wide else continue).path.to
    if not is_on_floor(stop, 0.0) { continue }
    missing_glass = segment(glass.nearest_to(stop), stop)
    return NearMiss { cause: :misses_the_glass, line, stop, missing_glass }
  }

  none
}

// These shops are made on demand, since the designer makes many WhatIfs and never needs them.
fn WhatIf.stopped_by_one_mirror(self, spot: Point) -> NearMiss? {
  var misses = List<NearMiss>()
  for index, mirror in @real.shop.mirrors {
    invariant if misses.is_empty() {
      every tried in 0..index {
        not would_expose(without_mirror(@real.shop, tried), @real.limit, spot)
      }
    }

    line = Sight(without_mirror(@real.shop, index), @real.limit).line_to(spot) else continue
    misses.push(NearMiss { cause: :mirror_in_the_way, stop: stop_at(mirror.glass, line), line })
  }

  misses.min_by(miss => miss.line.bounces())
}

fn stop_at(glass: Segment, line: SightLine) -> Point {
  leg = line.legs.first_where(it => it.path.touches(glass)) else panic("nothing stops this line")

  // A path that meets the mirror edge-on never crosses it, and stops at its nearer end.
  first_touch(leg.path, [glass]) else glass.nearest_to(leg.path.from)
}

fn first_touch(path: Segment, edges: [Segment]) -> Point? {
  fractions = edges.filter(edge => path.touches(edge)).filter_map(edge => path.crossing(edge))
  path.at(try fractions.min())
}
