// A shop with its shoppers, and the right answer for each. `Puzzle.checked` is the only way to make
// one, so the code that designs layouts can propose anything, and needs no proof of its own.
import ./geometry { Point, point }
import ./sight { Sight, SightLine, is_unobstructed }

// A shift of up to this many centimeters is tiny. It's also the radius of a shopper's head.
pub const tiny_shift = 18

// A place on the floor, in whole centimeters.
pub data Spot { x: u16, y: u16 }

pub fn Spot.point(self) -> Point { @shifted(0, 0) }

pub fn Spot.shifted(self, dx: Int, dy: Int) -> Point { point(F64(@x) + F64(dx), F64(@y) + F64(dy)) }

// A shopper who has no sight line is safe.
pub data Shopper { spot: Spot, line: SightLine? }

pub fn Shopper.is_exposed(self) -> Bool { @line is not none }

// The answer here is also the answer after any tiny shift.
pub spec fn is_steady(sight: Sight, spot: Spot) -> Bool {
  every dx in -tiny_shift..=tiny_shift {
    every dy in -tiny_shift..=tiny_shift { keeps_answer(sight, spot, dx, dy) }
  }
}

pub spec fn keeps_answer(sight: Sight, spot: Spot, dx: Int, dy: Int) -> Bool {
  require dx.abs() <= tiny_shift, dy.abs() <= tiny_shift

  if dx * dx + dy * dy <= tiny_shift * tiny_shift {
    sight.exposes(spot.shifted(dx, dy)) == sight.exposes(spot.point())
  }
}

pub spec fn has_right_answer(sight: Sight, shopper: Shopper) -> Bool {
  shopper.is_exposed() == sight.exposes(shopper.spot.point())
    and if shopper.line is some(line) {
      is_unobstructed(sight.shop, line, shopper.spot.point(), none)
        and line.bounces() <= sight.limit
    }
}

pub type Puzzle {
  pub readonly sight: Sight,
  pub readonly shoppers: List<Shopper>,
  pub readonly blindfolds: Int,
}
  claim every shopper in @shoppers { has_right_answer(@sight, shopper) }
  claim every shopper in @shoppers { is_steady(@sight, shopper.spot) }
  claim @blindfolds >= @shoppers.count(shopper => shopper.is_exposed())

// Returns none if a tiny shift of any shopper would change their answer.
pub fn Puzzle.checked(take sight: Sight, spots: [Spot], spare_blindfolds: u8) -> Puzzle? {
  claim (result is not none) == every spot in spots { is_steady(sight, spot) }
  claim if result is some(puzzle) {
    identical(puzzle.sight, sight)
      and puzzle.shoppers.map(shopper => shopper.spot) == spots
      and puzzle.blindfolds == puzzle.shoppers.count(it => it.is_exposed()) + spare_blindfolds
  }

  var shoppers = List<Shopper>()
  for spot in spots {
    if is_borderline(sight, spot) { return none }
    shoppers.push(Shopper { spot, line: sight.line_to(spot.point()) })
  }

  blindfolds = shoppers.count(shopper => shopper.is_exposed()) + spare_blindfolds
  Puzzle { sight, shoppers, blindfolds }
}

// Trying only the rim would miss a thin beam or shadow that passes between two samples.
fn is_borderline(sight: Sight, spot: Spot) -> Bool {
  claim result == not is_steady(sight, spot)

  is_safe = sight.line_to(spot.point()) is none
  for dx in -tiny_shift..=tiny_shift {
    invariant every x in -tiny_shift..dx {
      every y in -tiny_shift..=tiny_shift { keeps_answer(sight, spot, x, y) }
    }

    for dy in -tiny_shift..=tiny_shift {
      invariant every y in -tiny_shift..dy { keeps_answer(sight, spot, dx, y) }

      if dx * dx + dy * dy > tiny_shift * tiny_shift { continue }
      if (sight.line_to(spot.shifted(dx, dy)) is none) != is_safe { return true }
    }
  }

  false
}
