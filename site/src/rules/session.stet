// A shift as the player sees it: how far the gaze has unfolded, and what's being explained. This
// decides when the answers may be shown.
import ./geometry { Point }
import ./reveal { Reveal }
import ./round { Round, wastes_none }
import ./shift { Shift, is_fresh }

pub type Phase = marking | revealing | reviewing

// What the player has asked to have explained, in a review.
pub type Subject = shopper(Int) | floor(Point)

pub type Session {
  pub readonly shift: Shift,
  unfolded: Reveal = Reveal.start(),
  wound_back: Reveal? = none,
  pub readonly subject: Subject? = none,
}
  // Every reveal begins at its start, and nothing is explained or wound back until it has ended.
  claim @shift.round.is_over or identical(@unfolded, Reveal.start())
  claim if @subject is not none or @wound_back is not none {
    @shift.round.is_over and @unfolded.has_finished(@shift.round.puzzle.sight.limit)
  }

  claim not @unfolded.has_begun(@shift.round.puzzle.sight.limit + 1)
  claim if @wound_back is some(so_far) { not so_far.has_begun(@shift.round.puzzle.sight.limit + 1) }
  claim if @subject is some(:shopper(index)) { 0 <= index < @shift.round.puzzle.shoppers.size }

pub fn Session.new(seed: u32, is_timed: Bool) -> Session {
  claim result.phase() == :marking and result.results().is_empty()
  claim result.shift.seed == seed and result.shift.is_timed == is_timed
  claim is_fresh(result.shift.round, result.shift.fitting())

  Session { shift: Shift(seed, is_timed) }
}

pub fn Session.limit(self) -> Int { @shift.round.puzzle.sight.limit }

pub fn Session.phase(self) -> Phase {
  claim (result == :marking) == not @shift.round.is_over

  if not @shift.round.is_over {
    :marking
  } else if not @unfolded.has_finished(@limit()) {
    :revealing
  } else {
    :reviewing
  }
}

// How much of the gaze to draw. There's none while a blindfold can still change hands.
pub fn Session.shown(self) -> Reveal? {
  claim (result is none) == not @shift.round.is_over
  claim if @phase() == :revealing { identical(result, some(@unfolded)) }

  // The gaze is never seen or heard to go past the limit.
  claim if result is some(so_far) { not so_far.has_begun(@limit() + 1) }

  if @shift.round.is_over { @wound_back else @unfolded } else { none }
}

// The place to explain.
pub fn Session.examined(self) -> Point? {
  claim never panics
  claim if result is not none { @phase() == :reviewing }
  claim (result is none) == (@subject is none)

  match try @subject {
    :shopper(index) => @shift.round.puzzle.shoppers[index].spot.point()
    :floor(place) => place
  }
}

// The rounds whose outcome the player has seen. The score counts only these, or it would tell
// whether each blindfold was right.
pub fn Session.results(self) -> List<Round> {
  claim every round in result { round.is_over }
  claim identical(result, @shift.earlier + if @phase() == :reviewing { [@shift.round] } else { [] })

  if @phase() == :reviewing { @shift.earlier + [@shift.round] } else { @shift.earlier }
}

// No finished round has changed, and no result that the player has seen has been taken back.
spec fn Session.continues(self, before: Session) -> Bool {
  @shift.continues(before.shift) and seen_count(self) >= seen_count(before)
}

spec fn seen_count(session: Session) -> Int {
  session.shift.earlier.size + if session.phase() == :reviewing { 1 } else { 0 }
}

pub fn Session.toggle(edit self, index: Int) {
  require 0 <= index < @shift.round.blindfolded.size
  claim @continues(old self) and @phase() == old @phase()
  spec before = old @shift.round
  claim fails == before.refuses(index)
  claim if fails { identical(self, old self) } else { @shift.round.is_toggled_from(before, index) }
  claim if not before.is_over
      and wastes_none(before.puzzle.shoppers, before.blindfolded)
      and before.puzzle.shoppers[index].is_exposed() {
    succeeds and @shift.round.blindfolded[index] != before.blindfolded[index]
  }

  @shift.toggle(index)
}

pub fn Session.tick(edit self, elapsed: Duration) {
  require elapsed >= 0s
  claim @continues(old self) and @shift.round.is_ticked_from(old @shift.round, elapsed)

  @shift.tick(elapsed)
}

pub fn Session.unfold(edit self, elapsed: Duration) {
  claim @continues(old self) and identical(@shift, old @shift)

  if @phase() == :revealing { @unfolded.advance(elapsed, @shift.round.puzzle.sight.limit) }
}

// Takes the glasses off, skips the reveal, or moves on to the next pair if there is one.
pub fn Session.advance(edit self) {
  claim @continues(old self)
  claim match old @phase() {
    :marking => @phase() == :revealing
      and identical(@shift.earlier, old @shift.earlier)
      and @shift.round.is_finished_from(old @shift.round)
    :revealing => @phase() == :reviewing and identical(@shift, old @shift)
    :reviewing => if old @shift.next_fitting() is some(next) {
      @phase() == :marking and @shift.fitting() == next and is_fresh(@shift.round, next)
    } else {
      identical(self, old self)
    }
  }

  match @phase() {
    :marking => @shift.finish_round()
    :revealing => @unfolded = Reveal.through(@limit())
    :reviewing => if @shift.next_fitting() is not none {
      @unfolded = Reveal.start()
      @wound_back = none
      @subject = none
      @shift.move_on()
    }
  }
}

pub fn Session.examine(edit self, subject: Subject?) {
  require subject is not some(:shopper(index)) or 0 <= index < @shift.round.puzzle.shoppers.size
  claim @continues(old self) and identical(@shift, old @shift)
  claim if @phase() == :reviewing { identical(@subject, subject) }

  if @phase() != :reviewing { return }
  @subject = subject
  @wound_back = none
}

pub fn Session.wind_to(edit self, bounces: Int) {
  require 0 <= bounces <= @limit()
  claim @continues(old self) and identical(@shift, old @shift)
  claim if @phase() == :reviewing { identical(@shown(), some(Reveal.through(bounces))) }

  if @phase() != :reviewing { return }
  @wound_back = Reveal.through(bounces)
  @subject = none
}
