// Furnishes a shop at random. Scattered mirrors would seldom catch each other's light, so each one
// is put in the path of the one before it.
import random { Rng }
import ./fittings { Fitting }
import ./geometry { Point, Segment, direction, point, segment }
import ./shop { Basilisk, Mirror, Shelf, Shop, depth, is_on_floor, shelf_thickness, width }

// The basilisk's coils fit within this distance of its eye.
pub const basilisk_room = 80.0

const aisle = 44.0
const tries_for_each_piece = 40

// Returns none if it runs out of room.
pub fn furnish(fitting: Fitting, edit rng: Rng) -> Shop? {
  var plan = Plan { shop: Shop { basilisk: place_basilisk(edit rng) } }
  while plan.shop.mirrors.size < fitting.mirrors {
    // A full chain is one mirror longer than the gaze can follow, to tempt the player onward.
    length = min(fitting.limit + 1, fitting.mirrors - plan.shop.mirrors.size)
    if not plan.add_chain(length, edit rng) { return none }
  }

  for _ in 0..fitting.shelves { plan.shop.shelves.push(try plan.find_shelf(edit rng)) }

  plan.shop
}

pub fn anywhere(gap_to_walls: F64, edit rng: Rng) -> Point {
  x = between(gap_to_walls, width - gap_to_walls, edit rng)
  point(x, between(gap_to_walls, depth - gap_to_walls, edit rng))
}

fn between(low: F64, high: F64, edit rng: Rng) -> F64 { low + (high - low) * rng.float() }

fn place_basilisk(edit rng: Rng) -> Basilisk {
  eye = anywhere(basilisk_room + 10.0, edit rng)
  to_middle = point(width / 2.0, depth / 2.0) - eye
  Basilisk { eye, heading: to_middle.degrees() + between(-70.0, 70.0, edit rng) }
}

// The lanes lead from each mirror of a chain to the next, and later furniture keeps off them.
data Plan { shop: Shop, lanes: List<Segment> = [] }

fn Plan.add_chain(edit self, length: Int, edit rng: Rng) -> Bool {
  var start = @shop.basilisk.eye
  var heading = @shop.basilisk.heading + between(-40.0, 40.0, edit rng)
  for _ in 0..length {
    mirror = @find_mirror(start, heading, edit rng) else return false
    middle = mirror.glass.middle()
    @lanes.push(segment(start, middle))
    @shop.mirrors.push(mirror)
    heading = (middle - mirror.glass.reflect(start)).degrees()
    start = middle
  }

  true
}

fn Plan.find_mirror(self, start: Point, heading: F64, edit rng: Rng) -> Mirror? {
  for _ in 0..tries_for_each_piece {
    lane = segment(start, start + direction(heading) * between(150.0, 420.0, edit rng))
    slant = between(15.0, 55.0, edit rng) * (if rng.chance(0.5) { 1.0 } else { -1.0 })
    mirror = Mirror.facing(heading + 180.0 + slant, lane.to, between(115.0, 175.0, edit rng))
    if @has_room_for(mirror.glass, 0.0) and @is_clear_by(lane, 0.0, ignored: start) {
      return mirror
    }
  }

  none
}

fn Plan.find_shelf(self, edit rng: Rng) -> Shelf? {
  for _ in 0..tries_for_each_piece {
    middle = anywhere(60.0, edit rng)

    // The first shelf stands in the gaze, so that there's always a shadow to think about.
    if @shop.shelves.is_empty() and not @shop.basilisk.faces(middle) { continue }
    spine = Segment.around(middle, F64(90 * rng.below(2)), F64(90 + 30 * rng.below(3)))
    if @has_room_for(spine, shelf_thickness / 2.0) { return Shelf { spine } }
  }

  none
}

fn Plan.has_room_for(self, spine: Segment, half_thickness: F64) -> Bool {
  [spine.from, spine.to].all(end => is_on_floor(end, 16.0 + half_thickness))
    and spine.distance_to(@shop.basilisk.eye) > basilisk_room + 20.0 + half_thickness
    and @lanes.all(lane => lane.gap_to(spine) > aisle / 2.0 + half_thickness)
    and @is_clear_by(spine, aisle + half_thickness)
}

// A lane starts in the middle of a mirror, so that one has to be ignored.
fn Plan.is_clear_by(self, line: Segment, gap: F64, ignored: Point? = none) -> Bool {
  @shop.mirrors.all(mirror => mirror.glass.middle() == ignored or mirror.glass.gap_to(line) > gap)
    and @shop.shelves.all(shelf => shelf.spine.gap_to(line) > gap + shelf_thickness / 2.0)
}
