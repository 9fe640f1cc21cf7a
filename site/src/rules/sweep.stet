// Follows a route for every place in a region at once, by repeating the sums of sight.stet on
// spans. Each answer holds for all of the region, and is none if the spans are too wide to tell.
import ./geometry { Point, Segment, direction, segment }
import ./shop { Basilisk, Mirror, Shelf, Shop, gaze_degrees }
import ./sight { Leg, find_image, is_clear, reaches }
import ./spans { Region, Span }

spec fn fits(answer: Bool?, fact: Bool) -> Bool { answer != some(not fact) }

fn both(a: Bool?, b: Bool?) -> Bool? {
  if a == false or b == false { false } else if a == true and b == true { true } else { none }
}

fn either(a: Bool?, b: Bool?) -> Bool? {
  if a == true or b == true { true } else if a == false and b == false { false } else { none }
}

// All of the paths from one region to another.
data Bundle { from: Region, to: Region }

spec fn Bundle.has(self, path: Segment) -> Bool { @from.has(path.from) and @to.has(path.to) }

fn Bundle.just(path: Segment) -> Bundle {
  claim result.has(path)

  Bundle { from: Region.just(path.from), to: Region.just(path.to) }
}

fn Bundle.step(self) -> Region {
  claim every path: Segment {
    if @has(path) { result.has(path.step()) }
  }

  @to.minus(@from)
}

fn Bundle.side_of(self, region: Region) -> Span {
  claim every path: Segment, place: Point {
    if @has(path) and region.has(place) { result.has(path.side_of(place)) }
  }

  @step().cross(region.minus(@from))
}

fn Bundle.is_beside(self, other: Bundle) -> Bool? {
  claim every a: Segment, b: Segment {
    if @has(a) and other.has(b) { fits(result, a.is_beside(b)) }
  }

  other.side_of(@from).times(other.side_of(@to)).exceeds(Span.just(0.0))
}

fn Bundle.ends_short_of(self, other: Bundle) -> Bool? {
  claim every a: Segment, b: Segment {
    if @has(a) and other.has(b) { fits(result, a.ends_short_of(b)) }
  }

  step = @step()
  (a, b) = (step.dot(other.from.minus(@from)), step.dot(other.to.minus(@from)))
  (start, end) = (Span.just(0.0), step.dot(step))
  either(start.exceeds(a.max(b)), a.min(b).exceeds(end))
}

fn Bundle.misses(self, edge: Segment) -> Bool? {
  claim every path: Segment {
    if @has(path) { fits(result, not path.touches(edge)) }
  }

  other = Bundle.just(edge)
  is_beside = @is_beside(other)
  if is_beside == true { return true }
  is_apart = either(is_beside, other.is_beside(self))
  if is_apart == true { return true }
  either(is_apart, @ends_short_of(other))
}

fn Bundle.misses_shelf(self, shelf: Shelf) -> Bool? {
  claim every path: Segment {
    if @has(path) { fits(result, not shelf.blocks(path)) }
  }

  [a, b, c, d] = shelf.sides()
  both(both(@misses(a), @misses(b)), both(@misses(c), @misses(d)))
}

fn Bundle.is_clear(self, shop: Shop, leaves: Int?, meets: Int?, needs_yes: Bool) -> Bool? {
  claim every path: Segment {
    if @has(path) { fits(result, is_clear(shop, Leg { path, leaves, meets })) }
  }

  // Once the answer can't be yes, all that matters is something that stops every path. That has to
  // stop this one, which is far quicker to try.
  sample = segment(@from.corner(), @to.corner())
  var answer: Bool? = if needs_yes { true } else { none }
  for at, shelf in shop.shelves {
    invariant if answer == true {
      every path: Segment {
        if @has(path) {
          every passed in shop.shelves[..at] { not passed.blocks(path) }
        }
      }
    }

    if answer is none and not shelf.blocks(sample) { continue }
    answer = both(answer, @misses_shelf(shelf))
    if answer == false { return false }
  }

  for at, mirror in shop.mirrors {
    invariant answer != false
    invariant if answer == true {
      every path: Segment {
        if @has(path) {
          (every passed in shop.shelves { not passed.blocks(path) }) and every i in 0..at {
            leaves == i or meets == i or not path.touches(shop.mirrors[i].glass)
          }
        }
      }
    }

    if answer is none and not sample.touches(mirror.glass) { continue }
    if leaves != at and meets != at { answer = both(answer, @misses(mirror.glass)) }
    if answer == false { return false }
  }

  answer
}

fn faces_all(basilisk: Basilisk, region: Region) -> Bool? {
  claim every place: Point {
    if region.has(place) { fits(result, basilisk.faces(place)) }
  }

  step = region.minus(Region.just(basilisk.eye))
  least = step.dot(step).sqrt().times(Span.just(direction(gaze_degrees / 2.0).x))
  Region.just(direction(basilisk.heading)).dot(step).exceeds(least)
}

// Whether the viewers see the image in the mirror, and where on the glass, for those who do.
fn shows_to_all(mirror: Mirror, image: Point, viewers: Region) -> (Bool?, Region) {
  claim every viewer: Point {
    if viewers.has(viewer) {
      fits(result.0, mirror.shows_at(image, viewer) is not none)
        and if mirror.shows_at(image, viewer) is some(bounce) { result.1.has(bounce) }
    }
  }

  glass = Bundle.just(mirror.glass)
  ray = viewers.minus(Region.just(image))
  slant = glass.step().cross(ray)
  fraction = Region.just(image - mirror.glass.from).cross(ray).over(slant)
  is_in_front = glass.side_of(viewers).exceeds(Span.just(0.0))
  bounces = glass.from.plus(glass.step().times(fraction.fractions()))
  (both(is_in_front, fraction.is_fraction()), bounces)
}

// Without `needs_yes` this is quicker, and gives none in place of true.
pub fn reaches_all(
  shop: Shop,
  route: [Int],
  targets: Region,
  meets: Int?,
  needs_yes: Bool = true,
) -> Bool? {
  claim if result is some(answer) {
    every target: Point {
      if targets.has(target) { reaches(shop, route, target, meets) == answer }
    }
  }

  last = route.last() else {
    is_faced = faces_all(shop.basilisk, targets)
    if is_faced == false { return false }
    direct = Bundle { from: Region.just(shop.basilisk.eye), to: targets }
    return both(is_faced, direct.is_clear(shop, none, meets, needs_yes))
  }

  image = find_image(shop, route) else return false
  (is_shown, bounces) = shows_to_all(shop.mirrors[last], image, targets)
  if is_shown == false { return false }
  leg = Bundle { from: bounces, to: targets }
  is_open = both(is_shown, leg.is_clear(shop, last, meets, needs_yes))
  if is_open == false { return false }
  both(is_open, reaches_all(shop, route[..route.size - 1], bounces, last, needs_yes))
}
