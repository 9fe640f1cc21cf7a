// A whole game: one round for each fitting, all from one seed.
import ./fittings { Fitting }
import ./layout
import ./round { Round }

pub type Shift {
  pub readonly seed: u32,
  pub readonly is_timed: Bool,
  pub readonly earlier: List<Round> = [],
  pub round: Round,
}

pub fn Shift.new(seed: u32, is_timed: Bool) -> Shift {
  Shift { seed, is_timed, round: deal(Fitting.all[0], seed, is_timed) }
}

fn deal(fitting: Fitting, seed: u32, is_timed: Bool) -> Round {
  Round(layout.design(fitting, seed), if is_timed { some(1s * fitting.seconds) } else { none })
}

pub fn Shift.fitting(self) -> Fitting { Fitting.all[@earlier.size] }

pub fn Shift.next_fitting(self) -> Fitting? { Fitting.all.get(@earlier.size + 1) }

// Does nothing in the middle of a round, or after the last.
pub fn Shift.move_on(edit self) {
  fitting = @next_fitting() else return
  if not @round.is_over { return }
  @earlier.push(replace(edit @round, deal(fitting, @seed, @is_timed)))
}
