// Proves that the method of images keeps the law of reflection, in spite of rounding. The claims in
// sight.stet take `image_of` and `shows_at` on trust, and these say what those two really do.
import ./geometry { Point, Segment, segment }
import ./shop { Mirror }

// The proofs are for places within 10 m of the shop's corner, and images within 90 m.
pub const floor_range = 1000.0
pub const image_range = 9000.0

pub fn is_within(place: Point, range: F64) -> Bool {
  place.x.abs() <= range and place.y.abs() <= range
}

// The glass is in range, and from 1 m to 4 m long.
pub fn is_ordinary(glass: Segment) -> Bool {
  is_within(glass.from, floor_range)
    and is_within(glass.to, floor_range)
    and is_within(glass.step(), 400.0)
    and 100.0 * 100.0 <= glass.step().dot(glass.step()) <= 400.0 * 400.0
}

// The imbalance is the sine of the difference between the two angles, times the lengths of the two
// steps and the square of the glass's. So steps of 40 cm agree to within a thousandth of a degree.
spec fn are_equal_angles(along: Point, incoming: Point, outgoing: Point) -> Bool {
  imbalance =
    along.dot(incoming) * along.cross(outgoing) + along.cross(incoming) * along.dot(outgoing)
  imbalance.abs() <= 250.0
}

// The source is the eye, or its image in the mirror before. One that's within 0.2 mm of being in
// line with the glass is left out.
pub proof fn bounces_at_equal_angles(
  mirror: Mirror,
  source: Point,
  image: Point,
  bounce: Point,
  viewer: Point,
) {
  require is_ordinary(mirror.glass), mirror.glass.side_of(source) >= 2.0
  require is_within(source, image_range), is_within(image, image_range)
  require is_within(viewer, floor_range)
  require identical(mirror.image_of(source), some(image))
  require identical(mirror.shows_at(image, viewer), some(bounce))

  // The bounce is in line with the glass, and the light leaves it at the angle that it came in.
  claim mirror.glass.side_of(bounce).abs() <= 1e-6
  claim are_equal_angles(mirror.glass.step(), bounce - source, viewer - bounce)

  // It leaves straight from the image, which can therefore be the source for the next mirror.
  claim segment(image, viewer).side_of(bounce).abs() <= 1e-5

  image_is_opposite(mirror, source, image)
  bounce_is_on_both_lines(mirror, image, bounce, viewer)
  places_make_equal_angles(mirror.glass, source, image, bounce, viewer)
}

// An image is as far behind the glass as its source is in front, and straight across from it.
spec fn are_opposite(glass: Segment, source: Point, image: Point) -> Bool {
  (glass.side_of(image) + glass.side_of(source)).abs() <= 1e-5
    and glass.step().dot(image - source).abs() <= 1e-5
}

proof fn image_is_opposite(mirror: Mirror, source: Point, image: Point) {
  require is_ordinary(mirror.glass), is_within(source, image_range)
  require identical(mirror.image_of(source), some(image))
  claim are_opposite(mirror.glass, source, image)
  claim if mirror.glass.side_of(source) >= 2.0 { mirror.glass.side_of(image) <= -1.0 }

  reflection_is_opposite(mirror.glass, source)
}

proof fn reflection_is_opposite(glass: Segment, source: Point) {
  require is_within(glass.from, floor_range), is_within(glass.to, floor_range)
  require glass.step().dot(glass.step()) >= 100.0 * 100.0, is_within(source, image_range)
  claim (glass.side_of(glass.reflect(source)) + glass.side_of(source)).abs() <= 1e-5
  claim glass.step().dot(glass.reflect(source) - source).abs() <= 1e-5
}

spec fn is_on_both_lines(place: Point, glass: Segment, ray: Segment) -> Bool {
  is_within(place, 1401.0)
    and glass.side_of(place).abs() <= 1e-6
    and ray.side_of(place).abs() <= 1e-5
}

proof fn bounce_is_on_both_lines(mirror: Mirror, image: Point, bounce: Point, viewer: Point) {
  require is_ordinary(mirror.glass), is_within(image, image_range), is_within(viewer, floor_range)
  require mirror.glass.side_of(image) <= -1.0
  require identical(mirror.shows_at(image, viewer), some(bounce))
  claim is_on_both_lines(bounce, mirror.glass, segment(image, viewer))

  if mirror.glass.crossing(segment(image, viewer)) is some(fraction) {
    crossing_is_on_both_lines(mirror.glass, segment(image, viewer), fraction)
  }
}

proof fn crossing_is_on_both_lines(glass: Segment, ray: Segment, fraction: F64) {
  require is_ordinary(glass), is_within(ray.from, image_range), is_within(ray.to, floor_range)
  require glass.side_of(ray.from) <= -1.0, glass.side_of(ray.to) > 0.0
  require glass.crossing(ray) == fraction, 0.0 <= fraction <= 1.0
  claim is_on_both_lines(glass.at(fraction), glass, ray)

  spec slant = glass.step().cross(ray.step())
  spec gap = (ray.from - glass.from).cross(ray.step())
  prove 0.5 <= slant <= 1e8 and gap.abs() <= 1e9
  prove (fraction * slant - gap).abs() <= 1e-6
}

proof fn places_make_equal_angles(
  glass: Segment,
  source: Point,
  image: Point,
  bounce: Point,
  viewer: Point,
) {
  require is_ordinary(glass), is_within(viewer, floor_range)
  require is_within(source, image_range), is_within(image, image_range)
  require are_opposite(glass, source, image),
    is_on_both_lines(bounce, glass, segment(image, viewer))
  claim are_equal_angles(glass.step(), bounce - source, viewer - bounce)

  steps_make_equal_angles(glass.step(), bounce - source, bounce - image, viewer - bounce)
}

// `mirrored` is the incoming step as the glass shows it, and the outgoing step carries straight on.
proof fn steps_make_equal_angles(along: Point, incoming: Point, mirrored: Point, outgoing: Point) {
  require is_within(along, 400.0), is_within(outgoing, 2500.0)
  require is_within(incoming, 11000.0), is_within(mirrored, 11000.0)
  require (along.cross(incoming) + along.cross(mirrored)).abs() <= 3e-5
  require (along.dot(incoming) - along.dot(mirrored)).abs() <= 3e-5
  require mirrored.cross(outgoing).abs() <= 3e-5
  claim are_equal_angles(along, incoming, outgoing)

  spec (run, rise) = (along.dot(outgoing), along.cross(outgoing))
  spec straightness = along.dot(along) * mirrored.cross(outgoing)
  prove along.dot(along) <= 4e5
  prove (along.dot(mirrored) * rise - along.cross(mirrored) * run - straightness).abs() <= 10.0
  prove straightness.abs() <= 20.0
  prove (along.dot(mirrored) * rise - along.dot(incoming) * rise).abs() <= 100.0
  prove (along.cross(mirrored) * run + along.cross(incoming) * run).abs() <= 100.0
}
