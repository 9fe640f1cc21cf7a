// Decides who can meet the basilisk's gaze. A route is the mirrors that the gaze bounces off, in
// order, by their positions in the shop's list. A route gives at most one path to any point, so
// trying every route settles the question, with no rays to slip past someone.
import ./geometry { Point, Segment, segment }
import ./shop { Shop }

// One straight part of a sight line, with the mirrors at its two ends, if it has them.
pub data Leg { path: Segment, leaves: Int?, meets: Int? }

// The legs run from the basilisk's eye to whoever is looking.
pub data SightLine { legs: List<Leg> }

pub fn SightLine.bounces(self) -> Int { @legs.size - 1 }

// The mirrors that the line says it bounces off. A turn that names none gets a number that no
// mirror has.
pub spec fn SightLine.route(self) -> [Int] {
  require @legs.size > 0

  @legs[1..].map(leg => leg.leaves else -1)
}

// Where the basilisk's eye seems to be in the last mirror of a route. It's none if the route meets
// a mirror from behind.
pub spec fn image_after(shop: Shop, route: [Int]) -> Point? {
  last = route.last() else return shop.basilisk.eye
  mirror = try shop.mirrors.get(last)
  mirror.image_of(try image_after(shop, route[..route.size - 1]))
}

// A leg is clear if it touches no shelf, and no mirror but those that it bounces off.
pub spec fn is_clear(shop: Shop, leg: Leg) -> Bool {
  (every shelf in shop.shelves { not shelf.blocks(leg.path) }) and every i, mirror in shop.mirrors {
    leg.leaves == i or leg.meets == i or not leg.path.touches(mirror.glass)
  }
}

// This defines what it is for the gaze to reach a point by a route. `meets` is the mirror that the
// point is on, if it's on one.
pub spec fn reaches(shop: Shop, route: [Int], target: Point, meets: Int?) -> Bool {
  claim if result { image_after(shop, route) is not none }

  last = route.last() else {
    direct = Leg { path: segment(shop.basilisk.eye, target), leaves: none, meets }
    return shop.basilisk.faces(target) and is_clear(shop, direct)
  }

  image = image_after(shop, route) else return false
  bounce = shop.mirrors[last].shows_at(image, target) else return false
  is_clear(shop, Leg { path: segment(bounce, target), leaves: last, meets })
    and reaches(shop, route[..route.size - 1], bounce, last)
}

// The line starts in the gaze, ends at the target, has no gaps, and nothing is in its way. Its
// route reaches the target, and it turns just where that route's mirrors reflect the gaze.
pub spec fn is_unobstructed(shop: Shop, line: SightLine, target: Point, meets: Int?) -> Bool {
  legs = line.legs
  legs.size > 0
    and identical(legs[0].path.from, shop.basilisk.eye)
    and shop.basilisk.faces(legs[0].path.to)
    and legs[0].leaves is none
    and identical(legs[legs.size - 1].path.to, target)
    and legs[legs.size - 1].meets == meets
    and (every i in 1..legs.size { are_joined(legs[i - 1], legs[i]) })
    and (every leg in legs { is_clear(shop, leg) })
    and reaches(shop, line.route(), target, meets)
    and every i in 1..legs.size { is_reflection(shop, line.route()[..i], legs[i].path) }
}

// The path starts on the glass of the route's last mirror, where its far end sees the eye's image.
pub spec fn is_reflection(shop: Shop, route: [Int], path: Segment) -> Bool {
  last = route.last() else return false
  image = image_after(shop, route) else return false
  identical(shop.mirrors[last].shows_at(image, path.to), some(path.from))
}

pub spec fn are_joined(before: Leg, after: Leg) -> Bool {
  identical(before.path.to, after.path.from)
    and before.meets == after.leaves
    and after.leaves is not none
}

// A shop, with the most bounces that the gaze survives there, and every route that's worth trying.
pub type Sight {
  pub readonly shop: Shop,
  pub readonly limit: u8,
  pub readonly routes: List<List<Int>>,
}
  claim every route: List<Int> {
    @routes.has(route) == (route.size <= @limit and image_after(@shop, route) is not none)
  }

pub fn Sight.new(take shop: Shop, limit: u8) -> Sight {
  claim identical(result.shop, shop) and result.limit == limit

  Sight { routes: routes_within(shop, limit), shop, limit }
}

// The rule of the game: a point is exposed if any route within the limit reaches it.
pub spec fn Sight.exposes(self, target: Point) -> Bool {
  opaque
  any route: List<Int> { route.size <= @limit and reaches(@shop, route, target, none) }
}

// Returns the sight line with the fewest bounces, or none if the target is safe.
pub fn Sight.line_to(self, target: Point) -> SightLine? {
  claim (result is not none) == @exposes(target)
  claim if result is some(line) {
    is_unobstructed(@shop, line, target, none)
      and line.bounces() <= @limit
      and every route: List<Int> {
        if reaches(@shop, route, target, none) { line.bounces() <= route.size }
      }
  }

  var best: SightLine? = none
  for at, route in @routes {
    invariant every tried in @routes[..at] {
      if reaches(@shop, tried, target, none) { best is some(line) and line.bounces() <= tried.size }
    }

    invariant if best is some(line) {
      @exposes(target) and is_unobstructed(@shop, line, target, none) and line.bounces() <= @limit
    }

    if best is some(line) and line.bounces() <= route.size { continue }
    if follow(@shop, route, target, none) is some(line) { best = line }
  }

  best
}

fn routes_within(shop: Shop, limit: u8) -> List<List<Int>> {
  claim every route: List<Int> {
    result.has(route) == (route.size <= limit and image_after(shop, route) is not none)
  }

  var routes: List<List<Int>> = [[]]
  if limit == 0 { return routes }
  shorter = routes_within(shop, limit - 1)
  for at, start in shorter {
    invariant every route: List<Int> {
      routes.has(route)
        == (route.is_empty()
          or (shorter[..at].has(route[..route.size - 1]) and image_after(shop, route) is not none))
    }

    routes.append(one_bounce_longer(shop, start))
  }

  routes
}

fn one_bounce_longer(shop: Shop, start: List<Int>) -> List<List<Int>> {
  claim every route: List<Int> {
    result.has(route)
      == (route.size > 0
        and route[..route.size - 1] == start
        and image_after(shop, route) is not none)
  }

  var routes = List<List<Int>>()
  for next in 0..shop.mirrors.size {
    invariant every route: List<Int> {
      routes.has(route)
        == (route.size > 0
          and route[..route.size - 1] == start
          and route[route.size - 1] < next
          and image_after(shop, route) is not none)
    }

    longer = start + [next]
    if find_image(shop, longer) is not none { routes.push(longer) }
  }

  routes
}

pub fn find_image(shop: Shop, route: [Int]) -> Point? {
  claim identical(result, image_after(shop, route))

  last = route.last() else return shop.basilisk.eye
  mirror = try shop.mirrors.get(last)
  mirror.image_of(try find_image(shop, route[..route.size - 1]))
}

// Works back from the target, by looking at the eye's image in each mirror in turn.
fn follow(shop: Shop, route: [Int], target: Point, meets: Int?) -> SightLine? {
  claim (result is not none) == reaches(shop, route, target, meets)
  claim if result is some(line) {
    is_unobstructed(shop, line, target, meets) and line.route() == route
  }

  last = route.last() else {
    direct = Leg { path: segment(shop.basilisk.eye, target), leaves: none, meets }
    if not shop.basilisk.faces(target) or is_blocked(shop, direct) { return none }
    return SightLine { legs: [direct] }
  }

  image = try find_image(shop, route)
  bounce = try shop.mirrors[last].shows_at(image, target)
  leg = Leg { path: segment(bounce, target), leaves: last, meets }
  if is_blocked(shop, leg) { return none }
  var line = try follow(shop, route[..route.size - 1], bounce, last)
  line.legs.push(leg)
  line
}

fn is_blocked(shop: Shop, leg: Leg) -> Bool {
  claim result == not is_clear(shop, leg)

  for i, mirror in shop.mirrors {
    if leg.leaves != i and leg.meets != i and leg.path.touches(mirror.glass) { return true }
  }

  shop.shelves.any(shelf => shelf.blocks(leg.path))
}

// A line can't pass for unobstructed if it turns in mid-air, or goes on through the glass.
pub proof fn turns_only_on_mirrors(shop: Shop, line: SightLine, target: Point, i: Int) {
  require is_unobstructed(shop, line, target, none), 1 <= i < line.legs.size

  spec leg = line.legs[i]
  claim leg.leaves is some(index)
    and shop.mirrors.get(index) is some(mirror)
    and mirror.sends_out(leg.path)

  prove is_reflection(shop, line.route()[..i], leg.path)
}
