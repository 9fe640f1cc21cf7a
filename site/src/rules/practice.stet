// One try at a shop that was missed, or the extra round that can follow once it's cleared.
import ./layout { suits }
import ./practice_list { Missed, PracticeList }
import ./puzzle { Puzzle }
import ./round { Round }
import ./trace { after_tap, is_lit }

const highest_limit = 3

// A try has the shift's own puzzle, and an extra round has that with one more bounce. Either is
// flipped only as it's drawn. `route` is the mirrors of the trace, in order.
pub type Practice {
  pub readonly missed: Missed,
  pub readonly round: Round,
  pub readonly route: List<Int> = [],
  pub readonly was_traced: Bool = false,
  pub readonly is_extra: Bool = false,
}
  claim if @is_extra {
    @round.puzzle.is_one_bounce_past(layout.design(@missed.fitting, @missed.seed))
  } else {
    identical(@round.puzzle, layout.design(@missed.fitting, @missed.seed))
  }

  claim (@is_extra or suits(@round.puzzle, @missed.fitting)) and @round.time_left is none
  claim 1 <= @round.puzzle.sight.limit <= 3
  claim @route.size <= @round.puzzle.sight.limit and is_lit(@round.puzzle.sight.shop, @route)
  claim @was_traced or @route.is_empty()

pub fn Practice.new(missed: Missed) -> Practice {
  claim result.missed == missed and not result.was_traced and not result.is_extra
  claim not result.round.is_over and not result.round.blindfolded.has(true)

  Practice { missed, round: Round(layout.design(missed.fitting, missed.seed), none) }
}

// It's the same try, no tracing has been forgotten, and if it was over, it's just as it was.
pub spec fn Practice.continues(self, before: Practice) -> Bool {
  @missed == before.missed
    and @is_extra == before.is_extra
    and (@was_traced or not before.was_traced)
    and if before.round.is_over { identical(self, before) }
}

pub fn Practice.toggle(edit self, index: Int) {
  require 0 <= index < @round.blindfolded.size
  claim @continues(old self) and identical(self, Practice { ..old self, round: @round })
  claim fails == (old @round).refuses(index)
  claim if fails { identical(self, old self) } else { @round.is_toggled_from(old @round, index) }

  @round.toggle(index)
}

// Returns false if no light reaches the mirror's glass.
pub fn Practice.tap_mirror(edit self, mirror: Int) -> Bool {
  require not @round.is_over
  claim @continues(old self) and identical(@round, old @round)

  // The trace comes of the furniture, the limit and the taps alone, wherever the shoppers stand.
  spec sight = old @round.puzzle.sight
  claim if after_tap(sight.shop, sight.limit, old @route, mirror) is some(route) {
    result and @route == route and @was_traced
  } else {
    not result and identical(self, old self)
  }

  (shop, limit) = (@round.puzzle.sight.shop, @round.puzzle.sight.limit)
  @route = after_tap(shop, limit, @route, mirror) else return false
  @was_traced = true
  true
}

pub fn Practice.finish_round(edit self) {
  claim @continues(old self) and identical(self, Practice { ..old self, round: @round })
  claim @round.is_finished_from(old @round)

  @round.finish()
}

// Whether the try takes its shop off the list.
pub fn Practice.is_cleared(self) -> Bool {
  claim result
    == (not @is_extra and not @was_traced and every i, shopper in @round.puzzle.shoppers {
      @round.blindfolded[i] == shopper.is_exposed()
    })

  @round.is_flawless() and not @was_traced and not @is_extra
}

// Nothing is at stake in an extra round, so every caller has to prove that this isn't one.
pub fn Practice.count_on(self, edit list: PracticeList) {
  proved require not @is_extra

  list.count_try(@missed, @is_cleared())
}

// The round that "One more bounce" would deal, or none if that isn't offered.
pub fn Practice.extra_round(self) -> Practice? {
  spec before = @round.puzzle
  claim (result is not none)
    == (@round.is_over
      and @is_cleared()
      and before.sight.limit < 3
      and before.with_one_more_bounce() is some(after)
      and any i, shopper in after.shoppers {
        shopper.is_exposed() != before.shoppers[i].is_exposed()
      })

  claim if result is some(extra) {
    extra.is_extra
      and extra.missed == @missed
      and extra.round.puzzle.is_one_bounce_past(before)
      and not extra.round.is_over
      and not extra.round.blindfolded.has(true)
      and not extra.was_traced
  }

  puzzle = @round.puzzle
  if not @round.is_over or not @is_cleared() or puzzle.sight.limit >= highest_limit { return none }
  harder = try puzzle.with_one_more_bounce()
  if answers(harder) == answers(puzzle) { return none }
  Practice { missed: @missed, round: Round(harder, none), is_extra: true }
}

fn answers(puzzle: Puzzle) -> List<Bool> { puzzle.shoppers.map(shopper => shopper.is_exposed()) }
