import crc
import ./geometry { direction }
import ./samples { random_shop }

test "a puzzle has a mix of answers, and needs every bounce" (fitting: Fitting, seed: u32) {
  puzzle = design(fitting, seed)
  bounces = puzzle.shoppers.filter_map(shopper => shopper.line?.bounces())
  expect puzzle.shoppers.size == fitting.shoppers and puzzle.sight.limit == fitting.limit
  expect bounces.max() == Int(fitting.limit)
  expect bounces.size <= puzzle.blindfolds < fitting.shoppers
}

// The limit on attempts is far enough only while they succeed about as often as they do now.
test "half of all shifts find even the hardest layout within 30 attempts" {
  set_time_limit(120s)
  fitting = each(Fitting.all)
  expect List.filled_by(40, seed => u32(seed)).count(seed => search(fitting, seed, 30) is not none)
    >= 20
}

test "the search gives up when its attempts run out" { expect search(:goggles, 0, 1) is none }

test "a tiny shift changes no answer, even by a fraction of a centimeter" (
  fitting: Fitting,
  seed: u32,
) {
  puzzle = design(fitting, seed)
  var rng = random.new(seed)
  for shopper in puzzle.shoppers {
    for _ in 0..40 {
      moved = shopper.spot.point() + direction(360.0 * rng.float()) * (18.0 * rng.float().sqrt())
      expect (puzzle.sight.line_to(moved) is not none) == shopper.is_exposed()
    }
  }
}

// The claims would let the puzzle's check turn down anything that it found hard.
test "the puzzle's check accepts the places that the beams call clear-cut" {
  (fitting, seed) = (each(Fitting.all), u32(each(0..5)))
  sight = Sight(random_shop(fitting, seed), fitting.limit)
  var rng = random.new(seed)
  spots = find_candidates(sight, edit rng).map(candidate => candidate.shopper.spot)
  expect spots.size > 10 and Puzzle.checked(sight, spots, 0) is not none
}

test "no sight line passes through another shopper" (fitting: Fitting, seed: u32) {
  shoppers = design(fitting, seed).shoppers
  for shopper in shoppers {
    line = shopper.line else continue
    for other in shoppers.filter(it => it.spot != shopper.spot) {
      expect line.legs.all(leg => leg.path.distance_to(other.spot.point()) > 30.0)
    }
  }
}

// On a phone, a shopper's outcome is drawn in this room.
test "everyone is 46 cm from the mirrors, and 88 cm from the others" (fitting: Fitting, seed: u32) {
  puzzle = design(fitting, seed)
  places = puzzle.shoppers.map(shopper => shopper.spot.point())
  for i, place in places {
    expect puzzle.sight.shop.mirrors.all(mirror => mirror.glass.distance_to(place) > 46.0)
    expect places[..i].all(other => other.distance_to(place) > 88.0)
  }
}

test "a seed repeats its puzzle, and another seed doesn't" {
  expect design(:stars, 7) == design(:stars, 7)
  expect design(:stars, 7) != design(:stars, 8)
}

test "the size of the pile doesn't give away how many are exposed" {
  puzzles = List.filled_by(30, seed => design(:hearts, u32(seed))).filter(it => it.blindfolds == 4)
  counts = puzzles.map(puzzle => puzzle.shoppers.count(shopper => shopper.is_exposed()))
  expect Set.of(counts).size == 3
}

fn describe(puzzle: Puzzle) -> Text {
  shop = puzzle.sight.shop
  furniture = shop.mirrors.map(mirror => mirror.glass) + shop.shelves.map(shelf => shelf.spine)
  var text = "{puzzle.blindfolds} {shop.basilisk.heading.to_fixed(0)}"
  for place in furniture.flat_map(piece => [piece.from, piece.to]) + [shop.basilisk.eye] {
    text.add(" {place.x.to_fixed(0)},{place.y.to_fixed(0)}")
  }

  for shopper in puzzle.shoppers {
    text.add(" {shopper.spot.x},{shopper.spot.y},{shopper.is_exposed()}")
  }

  text
}

fn checksum_of_shifts(first: u32, last: u32) -> u32 {
  var checksum: u32 = 0
  for seed in first..=last {
    for fitting in Fitting.all {
      checksum = crc.crc32(checksum, describe(design(fitting, seed)))
    }
  }

  checksum
}

test "links that have been sent still deal the same shops, shoppers and answers" {
  set_time_limit(120s)
  expect checksum_of_shifts(0, 99) == 3624509304
  expect checksum_of_shifts(20270108, 20270108) == 3797837153
}

// Its seventh pair would change if the designer passed over a line that bounces outside the shop.
test "a near miss that's no good as a reason still counts for the designer" {
  expect checksum_of_shifts(6240, 6240) == 3522721880
}
