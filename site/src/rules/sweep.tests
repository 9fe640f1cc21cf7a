import random
import ./fittings { Fitting }
import ./floor_plan { anywhere }
import ./samples { periscope, random_shop }

fn square_at(x: F64, y: F64) -> Region {
  Region { x: Span { low: x - 2.0, high: x + 2.0 }, y: Span { low: y - 2.0, high: y + 2.0 } }
}

test "a small region gets an answer, unless it's across the edge of a beam" {
  expect reaches_all(periscope(), [], square_at(450.0, 100.0), none) == true
  expect reaches_all(periscope(), [0, 1], square_at(300.0, 500.0), none) == true

  // These are behind the basilisk, behind the shelf, and wide of the first mirror's beam.
  expect reaches_all(periscope(), [], square_at(220.0, 60.0), none) == false
  expect reaches_all(periscope(), [], square_at(480.0, 340.0), none) == false
  expect reaches_all(periscope(), [0], square_at(300.0, 500.0), none) == false

  // The wedge's edge passes through here.
  expect reaches_all(periscope(), [], square_at(370.0, 200.0), none) is none
}

// This leaves no furniture out.
fn plainly_clear(bundle: Bundle, shop: Shop) -> Bool? {
  answers = shop.shelves.map(shelf => bundle.misses_shelf(shelf))
    + shop.mirrors.map(mirror => bundle.misses(mirror.glass))
  if answers.has(false) { false } else if answers.has(none) { none } else { true }
}

test "no answer is lost by skipping what one path misses" (fitting: Fitting, seed: u32) {
  shop = random_shop(fitting, seed)
  var rng = random.stream(seed, 1)
  for _ in 0..100 {
    (from, to) = (anywhere(0.0, edit rng), anywhere(0.0, edit rng))
    bundle = Bundle { from: square_at(from.x, from.y), to: square_at(to.x, to.y) }
    answer = plainly_clear(bundle, shop)
    expect bundle.is_clear(shop, none, none, true) == answer
    expect bundle.is_clear(shop, none, none, false) == if answer == true { none } else { answer }
  }
}
