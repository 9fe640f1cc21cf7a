// One try at a shop that was missed.
import ./layout { suits }
import ./practice_list { Missed }
import ./round { Round }
import ./trace { after_tap, is_lit }

// The round has the shift's own puzzle, which is flipped only as it's drawn. `route` is the mirrors
// of the trace, in order.
pub type Practice {
  pub readonly missed: Missed,
  pub readonly round: Round,
  pub readonly route: List<Int> = [],
  pub readonly was_traced: Bool = false,
}
  claim identical(@round.puzzle, layout.design(@missed.fitting, @missed.seed))
  claim suits(@round.puzzle, @missed.fitting) and @round.time_left is none
  claim @route.size <= @round.puzzle.sight.limit and is_lit(@round.puzzle.sight.shop, @route)
  claim @was_traced or @route.is_empty()

pub fn Practice.new(missed: Missed) -> Practice {
  claim result.missed == missed and not result.was_traced
  claim not result.round.is_over and not result.round.blindfolded.has(true)

  Practice { missed, round: Round(layout.design(missed.fitting, missed.seed), none) }
}

// It's the same try, no tracing has been forgotten, and if it was over, it's just as it was.
pub spec fn Practice.continues(self, before: Practice) -> Bool {
  @missed == before.missed
    and (@was_traced or not before.was_traced)
    and if before.round.is_over { identical(self, before) }
}

pub fn Practice.toggle(edit self, index: Int) {
  require 0 <= index < @round.blindfolded.size
  claim @continues(old self) and identical(self, Practice { ..old self, round: @round })
  claim fails == (old @round).refuses(index)
  claim if fails { identical(self, old self) } else { @round.is_toggled_from(old @round, index) }

  @round.toggle(index)
}

// Returns false if no light reaches the mirror's glass.
pub fn Practice.tap_mirror(edit self, mirror: Int) -> Bool {
  require not @round.is_over
  claim @continues(old self) and identical(@round, old @round)

  // The trace comes of the furniture, the limit and the taps alone, wherever the shoppers stand.
  spec sight = old @round.puzzle.sight
  claim if after_tap(sight.shop, sight.limit, old @route, mirror) is some(route) {
    result and @route == route and @was_traced
  } else {
    not result and identical(self, old self)
  }

  (shop, limit) = (@round.puzzle.sight.shop, @round.puzzle.sight.limit)
  @route = after_tap(shop, limit, @route, mirror) else return false
  @was_traced = true
  true
}

pub fn Practice.finish_round(edit self) {
  claim @continues(old self) and identical(self, Practice { ..old self, round: @round })
  claim @round.is_finished_from(old @round)

  @round.finish()
}

// Whether the try takes its shop off the list.
pub fn Practice.is_cleared(self) -> Bool {
  claim result
    == (not @was_traced and every i, shopper in @round.puzzle.shoppers {
      @round.blindfolded[i] == shopper.is_exposed()
    })

  @round.is_flawless() and not @was_traced
}
