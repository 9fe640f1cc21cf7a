// A whole game: one round for each fitting, all from one seed.
import ./fittings { Fitting }
import ./layout { suits }
import ./practice_list { Missed }
import ./round { Round }

// Other files can't write a round, so they can change one only by the functions here.
pub type Shift {
  pub readonly seed: u32,
  pub readonly is_timed: Bool,
  pub readonly earlier: List<Round> = [],
  pub readonly round: Round,
}
  claim @earlier.size < Fitting.all.size
  claim is_for(@round, Fitting.all[@earlier.size], @is_timed)
  claim identical(@round.puzzle, layout.design(Fitting.all[@earlier.size], @seed))
  claim every i, round in @earlier { round.is_over and is_for(round, Fitting.all[i], @is_timed) }

spec fn is_for(round: Round, fitting: Fitting, is_timed: Bool) -> Bool {
  suits(round.puzzle, fitting) and (round.time_left is not none) == is_timed
}

// It's the same shift, and each round that was over is still in its place, just as it was.
pub spec fn Shift.continues(self, before: Shift) -> Bool {
  (rounds, old_rounds) = (@earlier + [@round], before.earlier + [before.round])
  @seed == before.seed and @is_timed == before.is_timed and every i, round in old_rounds {
    if round.is_over { i < rounds.size and identical(rounds[i], round) }
  }
}

pub fn Shift.new(seed: u32, is_timed: Bool) -> Shift {
  claim result.seed == seed and result.is_timed == is_timed and result.earlier.is_empty()
  claim is_fresh(result.round, result.fitting())

  Shift { seed, is_timed, round: deal(Fitting.all[0], seed, is_timed) }
}

// Nobody has a blindfold yet, and a clock has all of the fitting's time on it.
pub spec fn is_fresh(round: Round, fitting: Fitting) -> Bool {
  not round.is_over
    and not round.blindfolded.has(true)
    and if round.time_left is some(left) { left.micros() == 1_000_000 * fitting.seconds }
}

fn deal(fitting: Fitting, seed: u32, is_timed: Bool) -> Round {
  claim is_for(result, fitting, is_timed) and is_fresh(result, fitting)
  claim identical(result.puzzle, layout.design(fitting, seed))

  Round(layout.design(fitting, seed), if is_timed { some(1s * fitting.seconds) } else { none })
}

pub fn Shift.fitting(self) -> Fitting { Fitting.all[@earlier.size] }

pub fn Shift.next_fitting(self) -> Fitting? { Fitting.all.get(@earlier.size + 1) }

// The score that can set a record. It takes a whole shift against the clock.
pub fn Shift.final_score(self) -> Int? {
  claim (result is not none)
    == (@is_timed and @earlier.size + 1 == Fitting.all.size and @round.is_over)

  if not @is_timed or @next_fitting() is not none or not @round.is_over { return none }
  @earlier.sum(round => round.score()) + @round.score()
}

// The shop to practice, if the round has ended with a statue or a wasted blindfold.
pub fn Shift.missed(self) -> Missed? {
  claim (result is not none)
    == (@round.is_over and @round.count(:statue) + @round.count(:wasted) > 0)
  claim if result is some(missed) {
    identical(layout.design(missed.fitting, missed.seed), @round.puzzle)
      and missed.flip == :left_to_right
  }

  if not @round.is_over or @round.is_flawless() { return none }
  Missed { seed: @seed, fitting: @fitting(), flip: :left_to_right }
}

pub fn Shift.toggle(edit self, index: Int) {
  require 0 <= index < @round.blindfolded.size
  claim @continues(old self) and identical(@earlier, old @earlier)
  claim fails == (old @round).refuses(index)
  claim if fails { identical(self, old self) } else { @round.is_toggled_from(old @round, index) }

  @round.toggle(index)
}

pub fn Shift.tick(edit self, elapsed: Duration) {
  require elapsed >= 0s
  claim @continues(old self) and identical(@earlier, old @earlier)
  claim @round.is_ticked_from(old @round, elapsed)

  @round.tick(elapsed)
}

pub fn Shift.finish_round(edit self) {
  claim @continues(old self) and identical(@earlier, old @earlier)
  claim @round.is_finished_from(old @round)

  @round.finish()
}

// Does nothing in the middle of a round, or after the last.
pub fn Shift.move_on(edit self) {
  claim @continues(old self)
  claim if old @round.is_over and old @earlier.size + 1 < Fitting.all.size {
    identical(@earlier, old @earlier + [old @round]) and is_fresh(@round, @fitting())
  } else {
    identical(self, old self)
  }

  fitting = @next_fitting() else return
  if not @round.is_over { return }
  @earlier.push(replace(edit @round, deal(fitting, @seed, @is_timed)))
}
