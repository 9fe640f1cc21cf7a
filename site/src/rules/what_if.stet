// What the gaze would do if one thing about a shop were changed. The designer's decoys ask this, as
// well as the explanations, so a change to anything here can change what links deal.
import ./geometry { Point, Segment, segment }
import ./shop { Shop, is_on_floor }
import ./sight { Sight, SightLine }

// A bounce that falls this far past the end of a mirror still counts as near.
const near_the_glass = 90.0

// A shop, and the versions of it that each have one thing changed.
pub type WhatIf {
  pub readonly real: Sight,
  pub readonly extra_bounce: Sight,
  pub readonly no_shelves: Sight,
  pub readonly longer_mirrors: List<Sight>,
}
  claim identical(@extra_bounce.shop, @real.shop) and @extra_bounce.limit == @real.limit + 1
  claim identical(@no_shelves.shop, without_shelves(@real.shop))
    and @no_shelves.limit == @real.limit
  claim @longer_mirrors.size == @real.shop.mirrors.size
  claim every index, changed in @longer_mirrors {
    has_longer_mirror(changed.shop, @real.shop, index) and changed.limit == @real.limit
  }

pub fn WhatIf.new(real: Sight) -> WhatIf {
  claim identical(result.real, real)

  (shop, limit) = (real.shop, real.limit)
  WhatIf {
    real,
    extra_bounce: Sight(shop, limit + 1),
    no_shelves: Sight(without_shelves(shop), limit),
    longer_mirrors: List.filled_by(
      shop.mirrors.size,
      i => Sight(with_longer_mirror(shop, i), limit),
    ),
  }
}

pub fn without_shelves(shop: Shop) -> Shop { Shop { ..shop, shelves: [] } }

fn longer(glass: Segment) -> Segment {
  extra = near_the_glass / glass.length()
  segment(glass.at(-extra), glass.at(1.0 + extra))
}

spec fn has_longer_mirror(changed: Shop, real: Shop, index: Int) -> Bool {
  identical(changed.basilisk, real.basilisk)
    and identical(changed.shelves, real.shelves)
    and changed.mirrors.size == real.mirrors.size
    and every i, mirror in real.mirrors {
      identical(
        changed.mirrors[i].glass,
        if i == index { longer(mirror.glass) } else { mirror.glass },
      )
    }
}

fn with_longer_mirror(take shop: Shop, index: Int) -> Shop {
  require 0 <= index < shop.mirrors.size
  claim has_longer_mirror(result, old shop, index)

  edit glass = shop.mirrors[index].glass
  glass = longer(glass)
  shop
}

// A line that needs a longer mirror, and its first bounce that's past the real one's end.
pub data Overshoot { line: SightLine, bounce: Point }

// That bounce is inside the shop, but a later one may not be.
pub fn WhatIf.overshoot(self, mirror: Int, spot: Point) -> Overshoot? {
  require 0 <= mirror < @longer_mirrors.size

  line = try @longer_mirrors[mirror].line_to(spot)
  glass = @real.shop.mirrors[mirror].glass
  past = line.legs.first_where(leg => leg.meets == mirror and glass.distance_to(leg.path.to) > 0.01)
  bounce = (try past).path.to
  if is_on_floor(bounce, 0.0) { Overshoot { line, bounce } } else { none }
}

// The place is in the wedge, and a mirror is across the direct line to it.
pub fn is_behind_mirror(shop: Shop, spot: Point) -> Bool {
  shop.basilisk.faces(spot) and touches_any(segment(shop.basilisk.eye, spot), glasses(shop))
}

pub fn glasses(shop: Shop) -> List<Segment> { shop.mirrors.map(mirror => mirror.glass) }

pub fn touches_any(path: Segment, edges: [Segment]) -> Bool {
  edges.any(edge => path.touches(edge))
}
