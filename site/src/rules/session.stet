// A shift, a try or an extra round as the player sees it: what's been refused, how far the gaze has
// unfolded, and what's being explained. This decides when the answers may be shown.
import ./extra_round { ExtraRound }
import ./geometry { Point }
import ./mode { Mode }
import ./practice_list { Missed }
import ./practice_try { PracticeTry }
import ./reveal { Reveal }
import ./round { Round, wastes_none }
import ./shift { Shift, is_fresh }
import ./trace { after_tap }

pub type Phase = marking | revealing | reviewing

// What the player has asked to have explained, in a review.
pub type Subject = shopper(Int) | floor(Point)

// `is_short` says that the last blindfold was asked for from an empty pile, and `is_unlit` that no
// light reaches the last mirror that was tapped.
pub type Session {
  pub readonly mode: Mode,
  pub readonly is_short: Bool = false,
  pub readonly is_unlit: Bool = false,
  unfolded: Reveal = Reveal.start(),
  wound_back: Reveal? = none,
  pub readonly subject: Subject? = none,
}
  // The pile is never said to be empty when it isn't.
  claim if @is_short { @mode.round().blindfolds_left() == 0 }

  // Every reveal begins at its start, and nothing is explained or wound back until it has ended.
  claim @mode.round().is_over or identical(@unfolded, Reveal.start())
  claim if @subject is not none or @wound_back is not none {
    @mode.round().is_over and @unfolded.has_finished(@mode.round().puzzle.sight.limit)
  }

  claim not @unfolded.has_begun(@mode.round().puzzle.sight.limit + 1)
  claim if @wound_back is some(so_far) {
    not so_far.has_begun(@mode.round().puzzle.sight.limit + 1)
  }
  claim if @subject is some(:shopper(index)) { 0 <= index < @mode.round().puzzle.shoppers.size }

pub fn Session.new(seed: u32, is_timed: Bool) -> Session {
  claim result.phase() == :marking and result.results().is_empty()
  claim result.mode is :shift(shift) and shift.seed == seed and shift.is_timed == is_timed
  claim is_fresh(result.mode.round(), result.mode.fitting())

  Session { mode: :shift(Shift(seed, is_timed)) }
}

pub fn Session.practicing(missed: Missed) -> Session {
  claim result.phase() == :marking
    and identical(result.mode, Mode.practice_try(PracticeTry(missed)))

  Session { mode: :practice_try(PracticeTry(missed)) }
}

pub fn Session.extra(take extra: ExtraRound) -> Session {
  require not extra.practice.round.is_over
  claim result.phase() == :marking and identical(result.mode, Mode.extra_round(old extra))

  Session { mode: :extra_round(extra) }
}

pub fn Session.limit(self) -> Int { @mode.round().puzzle.sight.limit }

pub fn Session.phase(self) -> Phase {
  claim (result == :marking) == not @mode.round().is_over

  if not @mode.round().is_over {
    :marking
  } else if not @unfolded.has_finished(@limit()) {
    :revealing
  } else {
    :reviewing
  }
}

// How much of the gaze to draw. There's none while a blindfold can still change hands.
pub fn Session.shown(self) -> Reveal? {
  claim (result is none) == not @mode.round().is_over
  claim if @phase() == :revealing { identical(result, some(@unfolded)) }

  // The gaze is never seen or heard to go past the limit.
  claim if result is some(so_far) { not so_far.has_begun(@limit() + 1) }

  if @mode.round().is_over { @wound_back else @unfolded } else { none }
}

// The mirrors of the trace to draw. It's none where there's no tracing, as in a shift.
pub fn Session.trace(self) -> List<Int>? {
  claim if @mode.practice() is some(practice) and not practice.round.is_over {
    result == some(practice.route)
  } else {
    result is none
  }

  if @mode.practice() is some(practice) and not practice.round.is_over {
    practice.route
  } else {
    none
  }
}

// The place to explain.
pub fn Session.examined(self) -> Point? {
  claim never panics
  claim if result is not none { @phase() == :reviewing }
  claim (result is none) == (@subject is none)

  match try @subject {
    :shopper(index) => @mode.round().puzzle.shoppers[index].spot.point()
    :floor(place) => place
  }
}

// The rounds whose outcome the player has seen. The score counts only these, or it would tell
// whether each blindfold was right. A practice round is never among them.
pub fn Session.results(self) -> List<Round> {
  claim every round in result { round.is_over }
  claim if @mode is :shift(shift) {
    identical(result, shift.earlier + if @phase() == :reviewing { [shift.round] } else { [] })
  } else {
    result.is_empty()
  }

  :shift(shift) = @mode else return []
  if @phase() == :reviewing { shift.earlier + [shift.round] } else { shift.earlier }
}

// No finished round has changed, and no result that the player has seen has been taken back.
spec fn Session.continues(self, before: Session) -> Bool {
  @mode.continues(before.mode) and seen_count(self) >= seen_count(before)
}

spec fn seen_count(session: Session) -> Int {
  session.mode.earlier().size + if session.phase() == :reviewing { 1 } else { 0 }
}

pub fn Session.toggle(edit self, index: Int) {
  require 0 <= index < @mode.round().blindfolded.size
  claim @continues(old self) and @phase() == old @phase()
  spec before = old @mode.round()
  claim fails == before.refuses(index)
  claim if fails {
    identical(self, Session { ..old self, is_short: @is_short })
  } else {
    @mode.round().is_toggled_from(before, index)
  }

  claim @is_short == (fails and not before.is_over) and @is_unlit == old @is_unlit
  claim if not before.is_over
      and wastes_none(before.puzzle.shoppers, before.blindfolded)
      and before.puzzle.shoppers[index].is_exposed() {
    succeeds and @mode.round().blindfolded[index] != before.blindfolded[index]
  }

  @is_short = false
  @mode.toggle(index) catch refusal {
    @is_short = refusal == :none_left
    fail refusal
  }
}

pub fn Session.tap_mirror(edit self, mirror: Int) {
  claim @continues(old self) and identical(@mode.round(), old @mode.round())
  claim if old @trace() is none { identical(self, old self) }
  spec sight = old @mode.round().puzzle.sight
  claim if old @trace() is some(route) {
    if after_tap(sight.shop, sight.limit, route, mirror) is some(traced) {
      not @is_unlit and @trace() == some(traced) and @is_short == old @is_short
    } else {
      identical(self, Session { ..old self, is_unlit: true })
    }
  }

  if @phase() != :marking { return }
  match edit @mode {
    :shift(_) => {}
    :practice_try(tried) => @is_unlit = not tried.tap_mirror(mirror)
    :extra_round(extra) => @is_unlit = not extra.tap_mirror(mirror)
  }
}

pub fn Session.tick(edit self, elapsed: Duration) {
  require elapsed >= 0s
  claim @continues(old self) and @mode.round().is_ticked_from(old @mode.round(), elapsed)

  if edit @mode is :shift(shift) { shift.tick(elapsed) }
}

pub fn Session.unfold(edit self, elapsed: Duration) {
  claim @continues(old self) and identical(@mode, old @mode)

  if @phase() == :revealing { @unfolded.advance(elapsed, @mode.round().puzzle.sight.limit) }
}

// Takes the glasses off, skips the reveal, or moves on to the next pair if there is one.
pub fn Session.advance(edit self) {
  claim @continues(old self)
  claim match old @phase() {
    :marking => @phase() == :revealing
      and identical(@mode.earlier(), old @mode.earlier())
      and @mode.round().is_finished_from(old @mode.round())
    :revealing => @phase() == :reviewing and identical(@mode, old @mode)
    :reviewing => if old @mode.next_fitting() is some(next) {
      @phase() == :marking and @mode.fitting() == next and is_fresh(@mode.round(), next)
    } else {
      identical(self, old self)
    }
  }

  match @phase() {
    :marking => match edit @mode {
      :shift(shift) => shift.finish_round()
      :practice_try(tried) => tried.finish_round()
      :extra_round(extra) => extra.finish_round()
    }
    :revealing => @unfolded = Reveal.through(@limit())
    :reviewing => if @mode.next_fitting() is not none {
      @is_short = false
      @unfolded = Reveal.start()
      @wound_back = none
      @subject = none
      if edit @mode is :shift(shift) { shift.move_on() }
    }
  }
}

pub fn Session.examine(edit self, subject: Subject?) {
  require subject is not some(:shopper(index)) or 0 <= index < @mode.round().puzzle.shoppers.size
  claim @continues(old self) and identical(@mode, old @mode)
  claim if @phase() == :reviewing { identical(@subject, subject) }

  if @phase() != :reviewing { return }
  @subject = subject
  @wound_back = none
}

pub fn Session.wind_to(edit self, bounces: Int) {
  require 0 <= bounces <= @limit()
  claim @continues(old self) and identical(@mode, old @mode)
  claim if @phase() == :reviewing { identical(@shown(), some(Reveal.through(bounces))) }

  if @phase() != :reviewing { return }
  @wound_back = Reveal.through(bounces)
  @subject = none
}
