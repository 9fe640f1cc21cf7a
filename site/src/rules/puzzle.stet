// A shop with its shoppers, and the right answer for each. Only this file can make one, and it
// checks each, so the code that designs layouts can propose anything, and needs no proof of its
// own.
import ./shop { Spot }
import ./sight { Sight, SightLine, is_unobstructed }
import ./spans { Region }
import ./steadiness { is_steady, is_steady_by_any_beams, is_steady_by_one_beam, promised_cuts }

// A shopper who has no sight line is safe.
pub data Shopper { spot: Spot, line: SightLine? }

pub fn Shopper.is_exposed(self) -> Bool { @line is not none }

pub spec fn has_right_answer(sight: Sight, shopper: Shopper) -> Bool {
  shopper.is_exposed() == sight.exposes(shopper.spot.point())
    and if shopper.line is some(line) {
      is_unobstructed(sight.shop, line, shopper.spot.point(), none)
        and line.bounces() <= sight.limit
    }
}

pub type Puzzle {
  pub readonly sight: Sight,
  pub readonly shoppers: List<Shopper>,
  pub readonly blindfolds: Int,
}
  claim every shopper in @shoppers { has_right_answer(@sight, shopper) }
  claim every shopper in @shoppers { is_steady(@sight, shopper.spot) }
  claim @blindfolds >= @shoppers.count(shopper => shopper.is_exposed())

// Returns none if a tiny shift of any shopper would change their answer, or if that's too close to
// call.
pub fn Puzzle.checked(take sight: Sight, spots: [Spot], spare_blindfolds: u8) -> Puzzle? {
  claim if result is not none {
    every spot in spots { is_steady(sight, spot) }
  }

  // Nothing but the sweep of a shopper's head can turn a layout down.
  claim (result is not none) == every spot in spots { is_steady_by_one_beam(sight, spot) }

  // No shopper holds up the page for long, wherever they stand.
  claim Region.halves.calls.size <= promised_cuts * spots.size

  claim if result is some(puzzle) {
    identical(puzzle.sight, sight)
      and puzzle.shoppers.map(shopper => shopper.spot) == spots
      and puzzle.blindfolds == puzzle.shoppers.count(it => it.is_exposed()) + spare_blindfolds
  }

  var shoppers = List<Shopper>()
  for at, spot in spots {
    // Each head has its own allowance of cuts.
    invariant Region.halves.calls.size <= promised_cuts * at

    if not is_steady_by_one_beam(sight, spot) { return none }
    shoppers.push(Shopper { spot, line: sight.line_to(spot.point()) })
  }

  blindfolds = shoppers.count(shopper => shopper.is_exposed()) + spare_blindfolds
  Puzzle { sight, shoppers, blindfolds }
}

// The shoppers were placed for the old limit, so the new bounce's light may have an edge across one
// of their heads. This returns none then, or if that's too close to call.
pub fn Puzzle.with_one_more_bounce(self) -> Puzzle? {
  claim if result is some(harder) { harder.is_one_bounce_past(self) }

  // Nothing but the sweep of a shopper who was safe can turn it down.
  spec further = Sight(@sight.shop, @sight.limit + 1)
  claim (result is not none) == every shopper in @shoppers {
    shopper.is_exposed() or is_steady_by_any_beams(further, shopper.spot)
  }

  claim Region.halves.calls.size <= promised_cuts * @shoppers.size

  sight = Sight(@sight.shop, @sight.limit + 1)
  var shoppers = List<Shopper>()
  for at, shopper in @shoppers {
    invariant shoppers.size == at
      and every i, placed in shoppers { placed.spot == @shoppers[i].spot }

    invariant every placed in shoppers {
      has_right_answer(sight, placed) and is_steady(sight, placed.spot)
    }

    invariant every passed in @shoppers[..at] {
      passed.is_exposed() or is_steady_by_any_beams(sight, passed.spot)
    }

    invariant Region.halves.calls.size <= promised_cuts * at

    spot = shopper.spot
    proof if shopper.is_exposed() { stays_exposed(@sight, sight, spot) }
    if not shopper.is_exposed() and not is_steady_by_any_beams(sight, spot) { return none }
    shoppers.push(Shopper { spot, line: sight.line_to(spot.point()) })
  }

  blindfolds = max(@blindfolds, shoppers.count(shopper => shopper.is_exposed()))
  Puzzle { sight, shoppers, blindfolds }
}

// A higher limit takes no light away, so a head that was wholly lit needs no second sweep.
proof fn stays_exposed(before: Sight, after: Sight, spot: Spot) {
  require identical(after.shop, before.shop), after.limit >= before.limit
  require before.exposes(spot.point()), is_steady(before, spot)

  claim after.exposes(spot.point()) and is_steady(after, spot)
}

// Nothing has moved, the limit is one higher, and the pile has grown only as far as it had to.
pub spec fn Puzzle.is_one_bounce_past(self, before: Puzzle) -> Bool {
  identical(@sight.shop, before.sight.shop)
    and @sight.limit == before.sight.limit + 1
    and @shoppers.size == before.shoppers.size
    and (every i, shopper in @shoppers { shopper.spot == before.shoppers[i].spot })
    and @blindfolds == max(before.blindfolds, @shoppers.count(shopper => shopper.is_exposed()))
}
