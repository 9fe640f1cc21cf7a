// What's being played: a shift, or a try at one shop from the practice list.
import ./fittings { Fitting }
import ./flip { Flip }
import ./practice { Practice }
import ./round { Round }
import ./shift { Shift }

pub type Mode = shift(Shift) | practice(Practice)

pub fn Mode.round(self) -> read Round {
  match self {
    :shift(shift) => shift.round
    :practice(practice) => practice.round
  }
}

pub fn Mode.seed(self) -> u32 {
  match self {
    :shift(shift) => shift.seed
    :practice(practice) => practice.missed.seed
  }
}

pub fn Mode.fitting(self) -> Fitting {
  match self {
    :shift(shift) => shift.fitting()
    :practice(practice) => practice.missed.fitting
  }
}

pub fn Mode.flip(self) -> Flip {
  claim (result == :unflipped) == (self is :shift(_))

  if self is :practice(practice) { practice.missed.flip } else { :unflipped }
}

pub fn Mode.next_fitting(self) -> Fitting? {
  if self is :shift(shift) { shift.next_fitting() } else { none }
}

pub fn Mode.is_timed(self) -> Bool { self is :shift(shift) and shift.is_timed }

// The score that can set a record.
pub fn Mode.final_score(self) -> Int? {
  claim if self is :shift(shift) { result == shift.final_score() } else { result is none }

  if self is :shift(shift) { shift.final_score() } else { none }
}

pub spec fn Mode.earlier(self) -> [Round] {
  if self is :shift(shift) { shift.earlier } else { [] }
}

pub spec fn Mode.continues(self, before: Mode) -> Bool {
  match self {
    :shift(shift) => before is :shift(was) and shift.continues(was)
    :practice(practice) => before is :practice(was) and practice.continues(was)
  }
}
