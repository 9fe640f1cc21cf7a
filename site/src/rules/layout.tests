import ./geometry { direction }

test "a puzzle has a mix of answers, and needs every bounce" (fitting: Fitting, seed: u32) {
  puzzle = design(fitting, seed)
  bounces = puzzle.shoppers.filter_map(shopper => shopper.line?.bounces())
  expect puzzle.shoppers.size == fitting.shoppers and puzzle.sight.limit == fitting.limit
  expect bounces.max() == Int(fitting.limit)
  expect bounces.size <= puzzle.blindfolds < fitting.shoppers
}

test "a tiny shift changes no answer, even by a fraction of a centimeter" (
  fitting: Fitting,
  seed: u32,
) {
  puzzle = design(fitting, seed)
  var rng = random.new(seed)
  for shopper in puzzle.shoppers {
    for _ in 0..40 {
      moved = shopper.spot.point() + direction(360.0 * rng.float()) * (18.0 * rng.float().sqrt())
      expect (puzzle.sight.line_to(moved) is not none) == shopper.is_exposed()
    }
  }
}

test "no sight line passes through another shopper" (fitting: Fitting, seed: u32) {
  shoppers = design(fitting, seed).shoppers
  for shopper in shoppers {
    line = shopper.line else continue
    for other in shoppers.filter(it => it.spot != shopper.spot) {
      expect line.legs.all(leg => leg.path.distance_to(other.spot.point()) > 30.0)
    }
  }
}

test "a seed repeats its puzzle, and another seed doesn't" {
  expect design(:stars, 7) == design(:stars, 7)
  expect design(:stars, 7) != design(:stars, 8)
}

test "the size of the pile doesn't give away how many are exposed" {
  puzzles = List.filled_by(30, seed => design(:hearts, u32(seed))).filter(it => it.blindfolds == 4)
  counts = puzzles.map(puzzle => puzzle.shoppers.count(shopper => shopper.is_exposed()))
  expect Set.of(counts).size == 3
}
