// Writes points in the forms that SVG's attributes take.
import ../rules/geometry { Point, Segment }

pub fn points(corners: [Point]) -> Text {
  corners.map(corner => "{corner.x.to_fixed(1)},{corner.y.to_fixed(1)}").join(" ")
}

// Each thing is drawn at the origin, facing right, and put in its place by this transform.
pub fn placed(at: Point, degrees: F64 = 0.0) -> Text {
  "translate({points([at])}) rotate({degrees.to_fixed(2)})"
}

pub fn along(line: Segment) -> Text { placed(line.from, line.step().degrees()) }
