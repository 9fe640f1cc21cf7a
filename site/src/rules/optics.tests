import ./fittings { Fitting }
import ./layout { design }

test "each bounce of a dealt sight line is one that the proof covers" (
  fitting: Fitting,
  seed: u32,
) {
  puzzle = design(fitting, seed)
  shop = puzzle.sight.shop
  for line in puzzle.shoppers.filter_map(shopper => shopper.line) {
    expect line.legs.all(leg => leg.path.length() >= 40.0)
    var source = shop.basilisk.eye
    for leg in line.legs[1..] {
      mirror = shop.mirrors[leg.leaves else panic("it turns on no mirror")]
      image = mirror.image_of(source) else panic("it meets a mirror's back")
      expect is_ordinary(mirror.glass) and mirror.glass.side_of(source) >= 2.0
      expect is_within(source, image_range) and is_within(image, image_range)
      expect is_within(leg.path.to, floor_range)
      expect mirror.shows_at(image, leg.path.to) == leg.path.from
      source = image
    }
  }
}
