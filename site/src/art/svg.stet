// Writes points in the forms that SVG's attributes take.
import ../rules/flip { Flip }
import ../rules/geometry { Point, Segment, point }

pub fn points(corners: [Point]) -> Text {
  corners.map(corner => "{corner.x.to_fixed(1)},{corner.y.to_fixed(1)}").join(" ")
}

// Each thing is drawn at the origin, facing right, and put in its place by this transform.
pub fn placed(at: Point, degrees: F64 = 0.0) -> Text {
  "translate({points([at])}) rotate({degrees.to_fixed(2)})"
}

pub fn along(line: Segment) -> Text { placed(line.from, line.step().degrees()) }

pub fn flipped(flip: Flip) -> Text {
  (corner, scale) = (flip.place(point(0.0, 0.0)), flip.step(point(1.0, 1.0)))
  "translate({points([corner])}) scale({points([scale])})"
}
