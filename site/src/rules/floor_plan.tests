import ./samples { random_shop }

test "a shop has its furniture, inside the walls and well apart" (seed: u32, fitting: Fitting) {
  shop = random_shop(fitting, seed)
  expect (shop.mirrors.size, shop.shelves.size) == (fitting.mirrors, fitting.shelves)

  var pieces = List<List<Segment>>()
  for mirror in shop.mirrors { pieces.push([mirror.glass]) }
  for shelf in shop.shelves { pieces.push(shelf.sides().map(side => side)) }
  for i, piece in pieces {
    for edge in piece {
      expect is_on_floor(edge.from, 10.0) and is_on_floor(edge.to, 10.0)
      expect edge.distance_to(shop.basilisk.eye) > 80.0
      expect pieces[..i].all(other => other.all(side => side.gap_to(edge) > 40.0))
    }
  }
}
