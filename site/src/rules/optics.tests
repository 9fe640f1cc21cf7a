import ./fittings { Fitting }
import ./layout { design }
import ./puzzle { Puzzle }

test "each bounce of a dealt sight line is one that the proof covers" (
  fitting: Fitting,
  seed: u32,
) {
  check_bounces(design(fitting, seed))
}

test "so is each bounce of an extra round's sight lines" {
  puzzle = design(Fitting.all[each(0..6)], u32(each(0..40)))
  if puzzle.with_one_more_bounce() is some(harder) { check_bounces(harder) }
}

fn check_bounces(puzzle: Puzzle) {
  shop = puzzle.sight.shop
  for line in puzzle.shoppers.filter_map(shopper => shopper.line) {
    expect line.legs.all(leg => leg.path.length() >= 40.0)
    var source = shop.basilisk.eye
    for leg in line.legs[1..] {
      mirror = shop.mirrors[leg.leaves else panic("it turns on no mirror")]
      image = mirror.image_of(source) else panic("it meets a mirror's back")
      expect is_ordinary(mirror.glass) and mirror.glass.side_of(source) >= 2.0
      expect is_within(source, image_range) and is_within(image, image_range)
      expect is_within(leg.path.to, floor_range)
      expect mirror.shows_at(image, leg.path.to) == leg.path.from
      source = image
    }
  }
}
