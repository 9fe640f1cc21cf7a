// One try at a shop that was missed.
import ./layout { suits }
import ./practice_list { Missed }
import ./round { Round }

// The round has the shift's own puzzle, which is flipped only as it's drawn.
pub type Practice { pub readonly missed: Missed, pub readonly round: Round }
  claim identical(@round.puzzle, layout.design(@missed.fitting, @missed.seed))
  claim suits(@round.puzzle, @missed.fitting) and @round.time_left is none

pub fn Practice.new(missed: Missed) -> Practice {
  claim result.missed == missed
  claim not result.round.is_over and not result.round.blindfolded.has(true)

  Practice { missed, round: Round(layout.design(missed.fitting, missed.seed), none) }
}

// It's the same try, and if that was over, it's just as it was.
pub spec fn Practice.continues(self, before: Practice) -> Bool {
  @missed == before.missed and if before.round.is_over { identical(self, before) }
}

pub fn Practice.toggle(edit self, index: Int) {
  require 0 <= index < @round.blindfolded.size
  claim @continues(old self) and identical(self, Practice { ..old self, round: @round })
  claim fails == (old @round).refuses(index)
  claim if fails { identical(self, old self) } else { @round.is_toggled_from(old @round, index) }

  @round.toggle(index)
}

pub fn Practice.finish_round(edit self) {
  claim @continues(old self) and identical(self, Practice { ..old self, round: @round })
  claim @round.is_finished_from(old @round)

  @round.finish()
}

// Whether the try takes its shop off the list.
pub fn Practice.is_cleared(self) -> Bool { @round.is_flawless() }
