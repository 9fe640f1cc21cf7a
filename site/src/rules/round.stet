// One fitting as it's played: who has a blindfold, the time that's left, and the score.
import ./puzzle { Puzzle, Shopper }

pub table Fate | points: Int {
  saved        | 100
  statue       | -100
  wasted       | -50
  left_alone   | 0
}

table fate_of(is_exposed: Bool, is_blindfolded: Bool) -> Fate {
  true  | true  => :saved
  true  | false => :statue
  false | true  => :wasted
  false | false => :left_alone
}

pub const flawless_points = 100
pub const points_per_second = 10

pub type Refusal = too_late | none_left

// `time_left` is none if there's no clock.
pub type Round {
  pub readonly puzzle: Puzzle,
  pub readonly blindfolded: List<Bool>,
  pub readonly time_left: Duration?,
  pub readonly is_over: Bool = false,
}
  claim @blindfolded.size == @puzzle.shoppers.size
  claim @blindfolded.count(it => it) <= @puzzle.blindfolds

  // Nobody plays on once their time has run out.
  claim if @time_left is some(left) { left > 0s or (left == 0s and @is_over) }

pub fn Round.new(take puzzle: Puzzle, time_left: Duration?) -> Round {
  require time_left is not some(time) or time > 0s
  claim identical(result.puzzle, puzzle) and result.time_left == time_left
  claim not result.is_over and not result.blindfolded.has(true)

  Round { blindfolded: List.filled(puzzle.shoppers.size, false), puzzle, time_left }
}

pub fn Round.blindfolds_left(self) -> Int {
  claim result >= 0 and result + @blindfolded.count(it => it) == @puzzle.blindfolds

  @puzzle.blindfolds - @blindfolded.count(it => it)
}

// Hands a shopper a blindfold, or takes theirs back.
pub fn Round.toggle(edit self, index: Int) {
  require 0 <= index < @blindfolded.size
  claim fails == (old self).refuses(index)
  claim if fails { identical(self, old self) } else { @is_toggled_from(old self, index) }

  // A player who has wasted none is never short of a blindfold for someone who needs it.
  claim if not old @is_over
      and wastes_none(@puzzle.shoppers, old @blindfolded)
      and @puzzle.shoppers[index].is_exposed() {
    succeeds
  }

  if @is_over { fail Refusal.too_late }
  if not @blindfolded[index] and @blindfolds_left() == 0 { fail Refusal.none_left }
  @blindfolded[index] = not @blindfolded[index]
}

pub spec fn Round.refuses(self, index: Int) -> Bool {
  require 0 <= index < @blindfolded.size

  @is_over or (not @blindfolded[index] and @blindfolds_left() == 0)
}

// That shopper's blindfold has changed hands, and nothing else has happened.
pub spec fn Round.is_toggled_from(self, before: Round, index: Int) -> Bool {
  require 0 <= index < before.blindfolded.size

  @blindfolded == before.blindfolded.with_item_at(index, not before.blindfolded[index])
    and identical(@puzzle, before.puzzle)
    and @time_left == before.time_left
    and @is_over == before.is_over
}

pub spec fn wastes_none(shoppers: [Shopper], blindfolded: [Bool]) -> Bool {
  shoppers.size == blindfolded.size and every i in 0..shoppers.size {
    if blindfolded[i] { shoppers[i].is_exposed() }
  }
}

pub fn Round.tick(edit self, elapsed: Duration) {
  require elapsed >= 0s
  claim @is_ticked_from(old self, elapsed)

  left = @time_left else return
  if @is_over { return }
  @time_left = max(left - elapsed, 0s)
  @is_over = elapsed >= left
}

// A running clock has lost just this much time, and has ended the round if that was all of it.
pub spec fn Round.is_ticked_from(self, before: Round, elapsed: Duration) -> Bool {
  identical(@puzzle, before.puzzle)
    and @blindfolded == before.blindfolded
    and if not before.is_over and before.time_left is some(left) {
      @time_left == some(if elapsed < left { left - elapsed } else { 0s })
        and @is_over == (@time_left == some(0s))
    } else {
      identical(self, before)
    }
}

pub fn Round.finish(edit self) {
  claim @is_finished_from(old self)

  @is_over = true
}

// It's over, with the blindfolds and the time that it had.
pub spec fn Round.is_finished_from(self, before: Round) -> Bool {
  identical(self, Round { ..before, is_over: true })
}

// This rounds up, so that the clock shows 0 only when the time has run out.
pub fn Round.seconds_left(self) -> Int? {
  claim (result is none) == (@time_left is none)
  claim if (result, @time_left) is (some(seconds), some(left)) {
    (seconds - 1) * 1_000_000 < left.micros() <= seconds * 1_000_000
  }

  (try @time_left).micros().ceil_div(1_000_000)
}

pub fn Round.fate(self, index: Int) -> Fate {
  require 0 <= index < @blindfolded.size
  spec is_exposed = @puzzle.sight.exposes(@puzzle.shoppers[index].spot.point())
  claim (result == :saved) == (is_exposed and @blindfolded[index])
  claim (result == :statue) == (is_exposed and not @blindfolded[index])
  claim (result == :wasted) == (not is_exposed and @blindfolded[index])
  claim (result == :left_alone) == (not is_exposed and not @blindfolded[index])

  fate_of(@puzzle.shoppers[index].is_exposed(), @blindfolded[index])
}

pub fn Round.fates(self) -> List<Fate> {
  claim result.size == @puzzle.shoppers.size and every i, fate in result { fate == @fate(i) }

  List.filled_by(@blindfolded.size, i => @fate(i))
}

pub fn Round.count(self, fate: Fate) -> Int {
  claim result == range_list(0, @puzzle.shoppers.size).count(i => @fate(i) == fate)

  @fates().count(it => it == fate)
}

pub fn Round.is_flawless(self) -> Bool {
  claim result == every i, shopper in @puzzle.shoppers { @blindfolded[i] == shopper.is_exposed() }

  @count(:statue) == 0 and @count(:wasted) == 0
}

pub fn Round.bonus(self) -> Int {
  claim result == if @is_flawless() { 100 + 10 * (@seconds_left() else 0) } else { 0 }

  if @is_flawless() {
    flawless_points + points_per_second * (@seconds_left() else 0)
  } else {
    0
  }
}

pub fn Round.score(self) -> Int {
  claim result == 100 * @count(:saved) - 100 * @count(:statue) - 50 * @count(:wasted) + @bonus()

  // No mistake pays, however much time it saves: every flawless play of a puzzle beats every other.
  spec par = 100 * @puzzle.shoppers.count(shopper => shopper.is_exposed())
  claim if @is_flawless() { result > par } else { result < par }

  proof exposed_are_saved_or_statues(self)
  @fates().sum(fate => fate.points) + @bonus()
}

proof fn exposed_are_saved_or_statues(round: Round) {
  claim round.count(:saved) + round.count(:statue)
    == round.puzzle.shoppers.count(shopper => shopper.is_exposed())
}
