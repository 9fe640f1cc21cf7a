import ./fittings { Fitting }
import ./geometry { Segment, direction, segment }
import ./layout { design }
import ./shop { Basilisk, Mirror, Shelf, Shop }
import ./sight { Sight }

expect Flip.all.map(flip => flip.place(point(100.0, 50.0)))
  == [point(100.0, 50.0), point(700.0, 50.0), point(100.0, 550.0), point(700.0, 550.0)]

expect Flip.left_to_right.step(point(10.0, 1.0)) == point(-10.0, 1.0)

// The shop that a player sees. One flip puts the silver on a mirror's other hand.
pub fn as_shown(shop: Shop, flip: Flip) -> Shop {
  heading = flip.step(direction(shop.basilisk.heading)).degrees()
  Shop {
    basilisk: Basilisk { eye: flip.place(shop.basilisk.eye), heading },
    mirrors: shop.mirrors.map(mirror => {
      (a, b) = (flip.place(mirror.glass.from), flip.place(mirror.glass.to))
      Mirror {
        glass: if flip.swaps_sides == flip.swaps_ends { segment(a, b) } else { segment(b, a) },
      }
    }),
    shelves: shop.shelves.map(shelf => Shelf {
      spine: segment(flip.place(shelf.spine.from), flip.place(shelf.spine.to)),
    }),
  }
}

test "each answer is right for the shop as it's shown, and the numbers run from the left" (
  fitting: Fitting,
  seed: u32,
) {
  puzzle = design(fitting, seed)
  count = puzzle.shoppers.size
  for flip in Flip.all {
    sight = Sight(as_shown(puzzle.sight.shop, flip), fitting.limit)
    var leftmost = 0.0
    for position in 0..count {
      shopper = puzzle.shoppers[flip.index_at(position, count)]
      place = flip.place(shopper.spot.point())
      expect sight.line_to(place)?.bounces() == shopper.line?.bounces() and place.x >= leftmost
      leftmost = place.x
    }
  }
}
