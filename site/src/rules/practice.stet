// What a try and an extra round have in common: a round in a shop that was missed, with no clock,
// in which the light can be traced.
import ./practice_list { Missed }
import ./puzzle { Puzzle }
import ./round { Round }
import ./trace { after_tap, is_lit }

// The puzzle is flipped only as it's drawn. `route` is the mirrors of the trace, in order.
pub type Practice {
  pub readonly missed: Missed,
  pub readonly round: Round,
  pub readonly route: List<Int> = [],
  pub readonly was_traced: Bool = false,
}
  claim @round.time_left is none
  claim 1 <= @round.puzzle.sight.limit <= 3
  claim @route.size <= @round.puzzle.sight.limit and is_lit(@round.puzzle.sight.shop, @route)
  claim @was_traced or @route.is_empty()

pub fn Practice.new(missed: Missed, take puzzle: Puzzle) -> Practice {
  proved require 1 <= puzzle.sight.limit <= 3
  claim result.missed == missed and identical(result.round.puzzle, puzzle) and result.is_fresh()

  Practice { missed, round: Round(puzzle, none) }
}

pub spec fn Practice.is_fresh(self) -> Bool {
  not @round.is_over and not @round.blindfolded.has(true) and not @was_traced
}

// It's the same shop, no tracing has been forgotten, and if it was over, it's just as it was.
pub spec fn Practice.continues(self, before: Practice) -> Bool {
  @missed == before.missed
    and (@was_traced or not before.was_traced)
    and if before.round.is_over { identical(self, before) }
}

pub fn Practice.toggle(edit self, index: Int) {
  require 0 <= index < @round.blindfolded.size
  claim @continues(old self) and identical(self, Practice { ..old self, round: @round })
  claim fails == (old @round).refuses(index)
  claim if fails { identical(self, old self) } else { @round.is_toggled_from(old @round, index) }

  @round.toggle(index)
}

// Returns false if no light reaches the mirror's glass.
pub fn Practice.tap_mirror(edit self, mirror: Int) -> Bool {
  require not @round.is_over
  claim @continues(old self) and identical(@round, old @round)

  // The trace comes of the furniture, the limit and the taps alone, wherever the shoppers stand.
  spec sight = old @round.puzzle.sight
  claim if after_tap(sight.shop, sight.limit, old @route, mirror) is some(route) {
    result and @route == route and @was_traced
  } else {
    not result and identical(self, old self)
  }

  (shop, limit) = (@round.puzzle.sight.shop, @round.puzzle.sight.limit)
  @route = after_tap(shop, limit, @route, mirror) else return false
  @was_traced = true
  true
}

pub fn Practice.finish_round(edit self) {
  claim @continues(old self) and identical(self, Practice { ..old self, round: @round })
  claim @round.is_finished_from(old @round)

  @round.finish()
}
