import ./geometry { Segment, direction, segment }
import ./shop { Shop, walls }

// A plain model, which uses no images. It fires a ray from the eye, turns it by the angle of each
// mirror that it meets, and returns the stretches that it travels.
pub fn fire_ray(shop: Shop, degrees: F64, limit: Int) -> List<Segment> {
  var stretches = List<Segment>(), start = shop.basilisk.eye, heading = degrees
  while stretches.size <= limit {
    var stretch = segment(start + direction(heading) * 1e-6, start + direction(heading) * 1000.0)
    var glass: Segment? = none
    for wall in walls { _ = cut_short(edit stretch, wall) }
    for shelf in shop.shelves {
      for side in shelf.sides() { _ = cut_short(edit stretch, side) }
    }

    for mirror in shop.mirrors {
      if cut_short(edit stretch, mirror.glass) { glass = mirror.glass }
    }

    stretches.push(stretch)
    slope = (glass else break).step().degrees()
    if (heading - slope).floor_mod(360.0) < 180.0 { break }  // It hit the mirror's back.
    heading = 2.0 * slope - heading
    start = stretch.to
  }

  stretches
}

fn cut_short(edit stretch: Segment, edge: Segment) -> Bool {
  (some(along), some(across)) = (stretch.crossing(edge), edge.crossing(stretch)) else return false
  if not (0.0 <= along <= 1.0 and 0.0 <= across <= 1.0) { return false }
  stretch.to = stretch.at(along)
  true
}
