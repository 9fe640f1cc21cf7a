// Proves that a line which gets through a shop with some furniture taken out, and touches none of
// that furniture, would still get through with it put back. So where a place is safe, such a line
// always has somewhere to draw its cross.
import ./geometry { Point, Segment }
import ./shop { Shop }
import ./sight {
  Leg, Sight, SightLine, are_joined, image_after, is_clear, is_reflection, is_unobstructed, reaches,
}

// The emptier shop has all of the real one's mirrors but number `gone`. That may be one past the
// last, so that it has them all.
pub spec fn lacks_mirror(emptier: Shop, real: Shop, gone: Int) -> Bool {
  identical(emptier.basilisk, real.basilisk)
    and 0 <= gone <= real.mirrors.size
    and emptier.mirrors.size == real.mirrors.size - (if gone < real.mirrors.size { 1 } else { 0 })
    and every i, mirror in emptier.mirrors { identical(real.mirrors[renumbered(i, gone)], mirror) }
}

// The real shop's number for one of the emptier shop's mirrors. It always fits in an Int.
pub spec fn renumbered(index: Int, gone: Int) -> Int {
  if gone <= index < Int.max_value() { index + 1 } else { index }
}

spec fn real_route(route: [Int], gone: Int) -> [Int] { route.map(index => renumbered(index, gone)) }

spec fn real_end(end: Int?, gone: Int) -> Int? { renumbered(try end, gone) }

// The path touches neither the mirror that was taken out, nor any of the real shop's shelves.
pub spec fn avoids_the_rest(path: Segment, real: Shop, gone: Int) -> Bool {
  (real.mirrors.get(gone) is not some(mirror) or not path.touches(mirror.glass))
    and every shelf in real.shelves { not shelf.blocks(path) }
}

pub proof fn still_exposes(real: Sight, emptier: Shop, gone: Int, line: SightLine, spot: Point) {
  require lacks_mirror(emptier, real.shop, gone)
  require is_unobstructed(emptier, line, spot, none), line.bounces() <= real.limit

  spec is_open = every leg in line.legs { avoids_the_rest(leg.path, real.shop, gone) }
  claim if is_open { real.exposes(spot) }

  if is_open {
    still_reaches(real.shop, emptier, gone, line, spot, line.bounces())
    spec route = real_route(line.route(), gone)
    prove every index in route { 0 <= index < real.shop.mirrors.size } by {
      names_mirrors(real.shop, route)
    }
  }
}

proof fn names_mirrors(shop: Shop, route: [Int]) {
  require image_after(shop, route) is not none
  claim every index in route { 0 <= index < shop.mirrors.size }

  if route.size > 0 { names_mirrors(shop, route[..route.size - 1]) }
}

proof fn still_reaches(
  real: Shop,
  emptier: Shop,
  gone: Int,
  line: SightLine,
  spot: Point,
  bounces: Int,
) {
  require lacks_mirror(emptier, real, gone)
  require every leg in line.legs { avoids_the_rest(leg.path, real, gone) }
  require is_unobstructed(emptier, line, spot, none), 0 <= bounces < line.legs.size

  spec route = line.route()[..bounces]
  spec leg = line.legs[bounces]
  claim reaches(real, real_route(route, gone), leg.path.to, real_end(leg.meets, gone))

  if bounces == 0 {
    direct_leg_reaches(real, emptier, gone, leg)
  } else {
    still_reaches(real, emptier, gone, line, spot, bounces - 1)
    next_leg_reaches(real, emptier, gone, route, leg)
  }
}

proof fn direct_leg_reaches(real: Shop, emptier: Shop, gone: Int, leg: Leg) {
  require lacks_mirror(emptier, real, gone),
    is_clear(emptier, leg),
    avoids_the_rest(leg.path, real, gone)
  require identical(leg.path.from, emptier.basilisk.eye),
    emptier.basilisk.faces(leg.path.to),
    leg.leaves is none
  claim reaches(real, [], leg.path.to, real_end(leg.meets, gone))

  still_clear(real, emptier, gone, leg)
}

proof fn next_leg_reaches(real: Shop, emptier: Shop, gone: Int, route: [Int], leg: Leg) {
  require lacks_mirror(emptier, real, gone),
    is_clear(emptier, leg),
    avoids_the_rest(leg.path, real, gone)
  require is_reflection(emptier, route, leg.path), route.last() == leg.leaves
  require reaches(
    real,
    real_route(route[..route.size - 1], gone),
    leg.path.from,
    real_end(leg.leaves, gone),
  )
  claim reaches(real, real_route(route, gone), leg.path.to, real_end(leg.meets, gone))

  still_clear(real, emptier, gone, leg)
  same_image(real, emptier, gone, route)
  prove real_route(route, gone)[..route.size - 1] == real_route(route[..route.size - 1], gone)
}

proof fn still_clear(real: Shop, emptier: Shop, gone: Int, leg: Leg) {
  require lacks_mirror(emptier, real, gone),
    is_clear(emptier, leg),
    avoids_the_rest(leg.path, real, gone)
  claim is_clear(real, Leg {
    path: leg.path,
    leaves: real_end(leg.leaves, gone),
    meets: real_end(leg.meets, gone),
  })

  prove every i, mirror in real.mirrors {
    if i < gone { identical(mirror, emptier.mirrors[i]) }
  }

  prove every i, mirror in real.mirrors {
    if i > gone {
      identical(mirror, emptier.mirrors[i - 1]) and renumbered(i - 1, gone) == i
    }
  }

  prove every i, mirror in real.mirrors {
    real_end(leg.leaves, gone) == i
      or real_end(leg.meets, gone) == i
      or not leg.path.touches(mirror.glass)
  }
}

proof fn same_image(real: Shop, emptier: Shop, gone: Int, route: [Int]) {
  require lacks_mirror(emptier, real, gone)
  claim identical(image_after(real, real_route(route, gone)), image_after(emptier, route))

  if route.size > 0 { same_image(real, emptier, gone, route[..route.size - 1]) }
}
