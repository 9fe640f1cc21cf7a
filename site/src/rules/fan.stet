// The light that would follow a route if nothing were in its way. Nothing here is told where the
// shoppers are, so a fan can't give an answer away.
import ./geometry { Point, Segment, direction, outline, segment }
import ./shop { Basilisk, Mirror, Shop, gaze_degrees, walls }
import ./sight { image_after }

// Light that spreads from an image of the basilisk, through a window, to the window's right. After
// a bounce, the window is the lit part of the glass.
pub data Fan { image: Basilisk, window: Segment }

// It's the wedge for an empty route, and none if no light gets to the route's last glass.
pub fn fan_after(shop: Shop, route: [Int]) -> Fan? {
  // The ghost stands where the rules of the game put the eye's image.
  claim if result is some(fan) { identical(some(fan.image.eye), image_after(shop, route)) }

  last = route.last() else return wedge(shop.basilisk)
  (try fan_after(shop, route[..route.size - 1])).off(try shop.mirrors.get(last))
}

fn wedge(basilisk: Basilisk) -> Fan {
  (eye, heading, half) = (basilisk.eye, basilisk.heading, gaze_degrees / 2.0)
  Fan {
    image: basilisk,
    window: segment(eye + direction(heading + half), eye + direction(heading - half)),
  }
}

fn Fan.off(self, mirror: Mirror) -> Fan? {
  eye = try mirror.image_of(@image.eye)
  var window = mirror.glass
  for edge in @edges() { window = try window.part_right_of(edge) }

  ahead = mirror.glass.reflect(@image.eye + direction(@image.heading))
  Fan { image: Basilisk { eye, heading: (ahead - eye).degrees() }, window }
}

// The light is on the right of all three.
fn Fan.edges(self) -> [Segment; 3] {
  [@window, segment(@window.from, @image.eye), segment(@image.eye, @window.to)]
}

// The corners of the floor that it covers.
pub fn Fan.corners(self) -> List<Point> {
  var corners = walls.map(wall => wall.from)
  for edge in @edges() { corners = cut_off(corners, edge) }

  corners
}

// What's left of a convex shape on the right of the edge.
fn cut_off(corners: [Point], edge: Segment) -> List<Point> {
  var kept = List<Point>()
  for side in outline(corners) {
    part = side.part_right_of(edge) else continue
    kept.push(part.from)
    if part.to != side.to or edge.side_of(side.to) == 0.0 { kept.push(part.to) }
  }

  kept
}
