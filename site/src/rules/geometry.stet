// Points and segments on the shop's floor. Lengths are in centimeters, and y points down the page,
// so angles grow clockwise.

pub data Point { x: F64 = 0.0, y: F64 = 0.0 }
pub Point is vector

pub fn point(x: F64, y: F64) -> Point { Point { x, y } }

// A step of one centimeter, where 0 degrees is to the right.
pub fn direction(degrees: F64) -> Point {
  point(degrees.to_radians().cos(), degrees.to_radians().sin())
}

pub fn Point.dot(self, other: Point) -> F64 { @x * other.x + @y * other.y }
pub fn Point.cross(self, other: Point) -> F64 { @x * other.y - @y * other.x }
pub fn Point.length(self) -> F64 { @dot(self).sqrt() }
pub fn Point.distance_to(self, other: Point) -> F64 { (other - self).length() }
pub fn Point.degrees(self) -> F64 { @y.atan2(@x).to_degrees() }
pub fn Point.quarter_turn(self) -> Point { point(-@y, @x) }

pub data Segment { from: Point, to: Point }

pub fn segment(from: Point, to: Point) -> Segment { Segment { from, to } }

pub fn Segment.around(middle: Point, degrees: F64, length: F64) -> Segment {
  half = direction(degrees) * (length / 2.0)
  segment(middle - half, middle + half)
}

pub fn Segment.step(self) -> Point { @to - @from }
pub fn Segment.length(self) -> F64 { @step().length() }
pub fn Segment.at(self, fraction: F64) -> Point { @from + @step() * fraction }
pub fn Segment.middle(self) -> Point { @at(0.5) }

// This is positive for a point on the right of someone who walks the segment, negative for one on
// their left, and zero for one in line with it.
pub fn Segment.side_of(self, spot: Point) -> F64 { @step().cross(spot - @from) }

// Where a point seems to be, in an endless mirror that runs along this segment.
pub fn Segment.reflect(self, spot: Point) -> Point {
  spot - @step().quarter_turn() * (2.0 * @side_of(spot) / @step().dot(@step()))
}

// The fraction of the way along this segment at which it meets the other, if both went on forever.
// Parallel segments never meet.
pub fn Segment.crossing(self, other: Segment) -> F64? {
  slant = @step().cross(other.step())
  if slant == 0.0 { none } else { (other.from - @from).cross(other.step()) / slant }
}

// The ends count, so that nothing slips between two sides of a shelf at their corner.
pub fn Segment.touches(self, other: Segment) -> Bool {
  not (@is_beside(other) or other.is_beside(self) or @ends_short_of(other))
}

pub fn Segment.is_beside(self, other: Segment) -> Bool {
  other.side_of(@from) * other.side_of(@to) > 0.0
}

// This tells apart two segments that lie on one line.
pub fn Segment.ends_short_of(self, other: Segment) -> Bool {
  (a, b) = (@step().dot(other.from - @from), @step().dot(other.to - @from))
  max(a, b) < 0.0 or min(a, b) > @step().dot(@step())
}

// The part that's on the right of an endless line along the edge, or none if no part is.
pub fn Segment.part_right_of(self, edge: Segment) -> Segment? {
  (start, end) = (edge.side_of(@from), edge.side_of(@to))
  if start <= 0.0 and end <= 0.0 { return none }
  if start >= 0.0 and end >= 0.0 { return self }
  cut = @at(start / (start - end))
  if start > 0.0 { segment(@from, cut) } else { segment(cut, @to) }
}

pub fn Segment.nearest_to(self, spot: Point) -> Point {
  if @from == @to { return @from }
  fraction = @step().dot(spot - @from) / @step().dot(@step())
  @at(fraction.clamp(0.0, 1.0))
}

pub fn Segment.distance_to(self, spot: Point) -> F64 { spot.distance_to(@nearest_to(spot)) }

pub fn Segment.gap_to(self, other: Segment) -> F64 {
  if @touches(other) { return 0.0 }
  min(
    min(@distance_to(other.from), @distance_to(other.to)),
    min(other.distance_to(@from), other.distance_to(@to)),
  )
}

// The sides of the polygon that has these corners.
pub fn outline(corners: [Point]) -> List<Segment> {
  List.filled_by(corners.size, i => segment(corners[i], corners[(i + 1) % corners.size]))
}
