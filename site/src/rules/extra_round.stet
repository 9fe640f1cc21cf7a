// The round that "One more bounce" deals, after a try that has cleared its shop. It's played just
// as a try is, and differs from one in two ways:
//
// - Its limit is one higher, so it has its own answers, and may have a larger pile.
// - Nothing is at stake. It has no way to be cleared or counted on the practice list, so the page
//   says nothing of the list or of what tracing costs, and no other extra round can follow it.
import ./layout
import ./practice { Practice }
import ./practice_try { PracticeTry }
import ./puzzle { Puzzle }

const highest_limit = 3

pub type ExtraRound { pub readonly practice: Practice }
  claim @practice.round.puzzle.is_one_bounce_past(
    layout.design(@practice.missed.fitting, @practice.missed.seed)
  )

// This is none if "One more bounce" isn't offered.
pub fn ExtraRound.after(tried: PracticeTry) -> ExtraRound? {
  spec before = tried.practice.round.puzzle
  claim (result is not none)
    == (tried.practice.round.is_over
      and tried.is_cleared()
      and before.sight.limit < 3
      and before.with_one_more_bounce() is some(after)
      and any i, shopper in after.shoppers {
        shopper.is_exposed() != before.shoppers[i].is_exposed()
      })

  claim if result is some(extra) {
    extra.practice.missed == tried.practice.missed
      and extra.practice.round.puzzle.is_one_bounce_past(before)
      and extra.practice.is_fresh()
  }

  round = tried.practice.round
  if not round.is_over or not tried.is_cleared() { return none }
  if round.puzzle.sight.limit >= highest_limit { return none }
  harder = try round.puzzle.with_one_more_bounce()
  if answers(harder) == answers(round.puzzle) { return none }
  ExtraRound { practice: Practice(tried.practice.missed, harder) }
}

pub fn ExtraRound.toggle(edit self, index: Int) { @practice.toggle(index) }
pub fn ExtraRound.tap_mirror(edit self, mirror: Int) -> Bool { @practice.tap_mirror(mirror) }
pub fn ExtraRound.finish_round(edit self) { @practice.finish_round() }

fn answers(puzzle: Puzzle) -> List<Bool> { puzzle.shoppers.map(shopper => shopper.is_exposed()) }
