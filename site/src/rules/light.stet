// The gaze as beams of light: the patch of floor that each bounce covers. These are for drawing,
// and for proposing where shoppers might stand. Only sight.stet decides who's exposed.
import ./geometry { Point, Segment, direction, outline, segment }
import ./shop { Shop, gaze_degrees, walls }

// Light that spreads from the eye, or from an image of it, through a window. After a bounce, the
// window is the lit part of a mirror. The corners go round the floor that the light covers, and the
// first two are where it starts: at the window's ends, or both at the eye for the direct gaze.
pub data Beam { source: Point, window: Segment, bounces: Int, corners: List<Point> }

pub fn Beam.covers(self, spot: Point) -> Bool {
  crossings = outline(@corners).count(side => {
    (side.from.y > spot.y) != (side.to.y > spot.y) and side.side_of(spot) * side.step().y > 0.0
  })

  crossings % 2 == 1
}

pub fn Beam.has_edge_near(self, spot: Point, distance: F64) -> Bool {
  outline(@corners).any(side => side.distance_to(spot) <= distance)
}

// The light's way from the window to a point in the beam.
pub fn Beam.ray_to(self, spot: Point) -> Segment {
  ray = segment(@source, spot)
  segment(ray.at(ray.crossing(@window) else panic("a ray runs along its window")), spot)
}

// This relies on no two pieces of furniture crossing each other.
pub fn beams(shop: Shop, limit: Int) -> List<Beam> {
  (eye, heading) = (shop.basilisk.eye, shop.basilisk.heading)
  pupil = segment(
    eye + direction(heading - gaze_degrees / 2.0),
    eye + direction(heading + gaze_degrees / 2.0),
  )
  shine(surfaces_of(shop), eye, pupil, 0, limit)
}

data Surface { edge: Segment, is_mirror: Bool = false }

// The part of a surface that a beam lands on.
data Patch { surface: Surface, lit: Segment }

fn surfaces_of(shop: Shop) -> List<Surface> {
  var surfaces = shop.mirrors.map(mirror => Surface { edge: mirror.glass, is_mirror: true })
  for edge in walls { surfaces.push(Surface { edge }) }
  for shelf in shop.shelves {
    for edge in shelf.sides() { surfaces.push(Surface { edge }) }
  }

  surfaces
}

fn shine(
  surfaces: [Surface],
  source: Point,
  window: Segment,
  bounces: Int,
  limit: Int,
) -> List<Beam> {
  patches = lit_patches(surfaces, source, window)
  var corners: List<Point> = if bounces == 0 { [source, source] } else { [window.to, window.from] }
  for patch in patches { corners.extend([patch.lit.from, patch.lit.to]) }

  var found: List<Beam> = [Beam { source, window, bounces, corners }]
  for patch in patches {
    glass = patch.surface.edge
    if bounces < limit and patch.surface.is_mirror and glass.side_of(source) > 0.0 {
      found.append(shine(surfaces, glass.reflect(source), patch.lit, bounces + 1, limit))
    }
  }

  found
}

// A difference this small is only rounding.
const rounding = 1e-9

// What a ray hits can change only as it sweeps past the end of a surface, so one ray stands for all
// of those between two ends.
fn lit_patches(surfaces: [Surface], source: Point, window: Segment) -> List<Patch> {
  cuts = cuts_across(surfaces, source, window)
  var patches = List<Patch>()
  for i in 1..cuts.size {
    if cuts[i] - cuts[i - 1] < rounding { continue }
    slit = segment(window.at(cuts[i - 1]), window.at(cuts[i]))
    surface = first_hit(surfaces, segment(source, slit.middle()))
    end = landing(segment(source, slit.to), surface)
    if patches.last()?.surface == surface {
      patches[patches.size - 1].lit.to = end
    } else {
      patches.push(Patch {
        surface,
        lit: segment(landing(segment(source, slit.from), surface), end),
      })
    }
  }

  patches
}

// The fractions of the way across the window at which a ray lines up with the end of a surface.
fn cuts_across(surfaces: [Surface], source: Point, window: Segment) -> List<F64> {
  var cuts: List<F64> = [0.0, 1.0]
  for surface in surfaces {
    for end in [surface.edge.from, surface.edge.to] {
      if window.crossing(segment(source, end)) is some(cut) and 0.0 < cut < 1.0 { cuts.push(cut) }
    }
  }

  cuts.sort_with((a, b) => a < b)
  cuts
}

// The ray runs from the source to the window, and the light starts where it ends.
fn first_hit(surfaces: [Surface], ray: Segment) -> Surface {
  var first: Surface? = none, nearest = F64.infinity()
  for surface in surfaces {
    distance = ray.crossing(surface.edge) else continue
    across = surface.edge.crossing(ray) else continue
    if 1.0 + rounding < distance < nearest and -rounding <= across <= 1.0 + rounding {
      first = surface
      nearest = distance
    }
  }

  first else panic("a ray got out through the walls")
}

fn landing(ray: Segment, surface: Surface) -> Point {
  ray.at(ray.crossing(surface.edge) else panic("a ray runs along the surface that it hit"))
}
