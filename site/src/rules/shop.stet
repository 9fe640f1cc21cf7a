// The shop's floor, and the things on it that send, turn or stop the gaze.
import ./geometry { Point, Segment, direction, outline, point, segment }

pub const width = 800.0
pub const depth = 600.0

pub const walls: List<Segment> =
  outline([point(0.0, 0.0), point(width, 0.0), point(width, depth), point(0.0, depth)])

pub fn is_on_floor(spot: Point, gap_to_walls: F64) -> Bool {
  gap_to_walls <= spot.x <= width - gap_to_walls and gap_to_walls <= spot.y <= depth - gap_to_walls
}

pub const middle_of_floor = point(width / 2.0, depth / 2.0)

pub fn nearest_on_floor(spot: Point) -> Point {
  point(spot.x.clamp(0.0, width), spot.y.clamp(0.0, depth))
}

// The gaze is a wedge of this many degrees.
pub const gaze_degrees = 110.0

pub data Basilisk { eye: Point, heading: F64 }

pub fn Basilisk.faces(self, spot: Point) -> Bool {
  direction(@heading).dot(spot - @eye) > @eye.distance_to(spot) * direction(gaze_degrees / 2.0).x
}

// Only the right side of the glass is silvered. Its back stops the gaze.
pub data Mirror { glass: Segment }

pub fn Mirror.facing(degrees: F64, middle: Point, length: F64) -> Mirror {
  Mirror { glass: Segment.around(middle, degrees - 90.0, length) }
}

// Where the mirror shows something to be, or none if that's behind it.
pub fn Mirror.image_of(self, spot: Point) -> Point? {
  if @glass.side_of(spot) > 0.0 { @glass.reflect(spot) } else { none }
}

// The place on the glass in which a viewer sees an image. It's none if they're behind the mirror,
// or too far to one side.
pub fn Mirror.shows_at(self, image: Point, viewer: Point) -> Point? {
  claim if result is some(place) { @sends_out(segment(place, viewer)) }

  if not (@glass.side_of(viewer) > 0.0) { return none }
  fraction = try @glass.crossing(segment(image, viewer))
  if 0.0 <= fraction <= 1.0 { @glass.at(fraction) } else { none }
}

// The path starts between the two ends of the glass, and ends on its silvered side.
pub spec fn Mirror.sends_out(self, path: Segment) -> Bool {
  opaque
  @glass.side_of(path.to) > 0.0 and any fraction: F64 {
    0.0 <= fraction <= 1.0 and identical(path.from, @glass.at(fraction))
  }
}

pub const shelf_thickness = 36.0

// A rack of sunglasses that's too tall to see over. Its spine runs down its middle.
pub data Shelf { spine: Segment }

pub fn Shelf.sides(self) -> [Segment; 4] {
  out = @spine.step().quarter_turn() * (shelf_thickness / 2.0 / @spine.length())
  (a, b, c, d) = (@spine.from + out, @spine.to + out, @spine.to - out, @spine.from - out)
  [segment(a, b), segment(b, c), segment(c, d), segment(d, a)]
}

pub fn Shelf.blocks(self, path: Segment) -> Bool { @sides().any(side => path.touches(side)) }

pub data Shop { basilisk: Basilisk, mirrors: List<Mirror> = [], shelves: List<Shelf> = [] }

// A place on the floor, in whole centimeters.
pub data Spot { x: u16, y: u16 }

pub fn Spot.point(self) -> Point { point(F64(@x), F64(@y)) }
