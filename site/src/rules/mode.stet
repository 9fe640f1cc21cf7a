// What's being played: a shift, a try at one shop from the practice list, or the extra round that
// can follow a try. extra_round.stet says how those last two differ.
import ./extra_round { ExtraRound }
import ./fittings { Fitting }
import ./flip { Flip }
import ./practice { Practice }
import ./practice_try { PracticeTry }
import ./round { Round }
import ./shift { Shift }

pub type Mode = shift(Shift) | practice_try(PracticeTry) | extra_round(ExtraRound)

pub fn Mode.practice(self) -> read Practice? {
  claim (result is none) == (self is :shift(_))

  match self {
    :shift(_) => none
    :practice_try(tried) => tried.practice
    :extra_round(extra) => extra.practice
  }
}

pub fn Mode.round(self) -> read Round {
  match self {
    :shift(shift) => shift.round
    :practice_try(tried) => tried.practice.round
    :extra_round(extra) => extra.practice.round
  }
}

pub fn Mode.seed(self) -> u32 {
  match self {
    :shift(shift) => shift.seed
    :practice_try(tried) => tried.practice.missed.seed
    :extra_round(extra) => extra.practice.missed.seed
  }
}

pub fn Mode.fitting(self) -> Fitting {
  match self {
    :shift(shift) => shift.fitting()
    :practice_try(tried) => tried.practice.missed.fitting
    :extra_round(extra) => extra.practice.missed.fitting
  }
}

pub fn Mode.flip(self) -> Flip {
  claim (result == :unflipped) == (self is :shift(_))

  if @practice() is some(practice) { practice.missed.flip } else { :unflipped }
}

pub fn Mode.next_fitting(self) -> Fitting? {
  if self is :shift(shift) { shift.next_fitting() } else { none }
}

pub fn Mode.is_timed(self) -> Bool { self is :shift(shift) and shift.is_timed }

// The score that can set a record.
pub fn Mode.final_score(self) -> Int? {
  claim if self is :shift(shift) { result == shift.final_score() } else { result is none }

  if self is :shift(shift) { shift.final_score() } else { none }
}

pub fn Mode.toggle(edit self, index: Int) {
  match edit self {
    :shift(shift) => shift.toggle(index)
    :practice_try(tried) => tried.toggle(index)
    :extra_round(extra) => extra.toggle(index)
  }
}

pub spec fn Mode.earlier(self) -> [Round] {
  if self is :shift(shift) { shift.earlier } else { [] }
}

pub spec fn Mode.continues(self, before: Mode) -> Bool {
  match self {
    :shift(shift) => before is :shift(was) and shift.continues(was)
    :practice_try(tried) => before is :practice_try(was) and tried.practice.continues(was.practice)
    :extra_round(extra) => before is :extra_round(was) and extra.practice.continues(was.practice)
  }
}
