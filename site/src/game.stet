// The game in progress, and everything that the player can do to it.
import router
import ./rules/geometry { Point }
import ./rules/reveal { Reveal }
import ./rules/round { Round }
import ./rules/shift { Shift }

pub type Phase = marking | revealing | reviewing

// What the player has asked to have explained, in a review.
pub type Subject = shopper(Int) | floor(Point)

pub var shift = Shift(linked_seed() else u32(Random.below(1_000_000)), true)

// This is true after a blindfold has been asked for from an empty pile.
pub var is_short = false

// The reveal starts below zero, which leaves time for the lights to dim and the glasses to lift.
const before_reveal = Reveal { waves: -0.5 }
const wave_ms = 1300.0

var unfolded = before_reveal
var wound_back: Reveal? = none
pub var subject: Subject? = none

pub live limit = Int(@shift.round.puzzle.sight.limit)
pub live shown: Reveal? = if @shift.round.is_over { @wound_back else @unfolded } else { none }

pub live phase: Phase = if not @shift.round.is_over {
  :marking
} else if not @unfolded.has_finished(@limit) {
  :revealing
} else {
  :reviewing
}

pub live examined: Point? = @subject.map(it => match it {
  :shopper(index) => @shift.round.puzzle.shoppers[index].spot.point()
  :floor(place) => place
})

// The rounds whose outcome the player has seen.
pub live results: List<Round> = if @phase == :reviewing {
  @shift.earlier + [@shift.round]
} else {
  @shift.earlier
}

pub live score = @results.sum(round => round.score())

// A link such as /?shift=42 names the shift to play.
pub fn linked_seed() -> u32? { u32.of(try (try router.query("shift")).to_int()) }

pub fn pick(index: Int) {
  match @phase {
    :marking => toggle_blindfold(index)
    :revealing => {}
    :reviewing => examine(if @subject == :shopper(index) { none } else { :shopper(index) })
  }
}

fn toggle_blindfold(index: Int) {
  @is_short = false
  @shift.round.toggle(index) catch refusal { @is_short = refusal == :none_left }
}

// What the main button does.
pub fn advance() {
  if settle.running { return }
  settle()
  @is_short = false
  match @phase {
    :marking => @shift.round.finish()
    :revealing => @unfolded = Reveal.through(@limit)
    :reviewing => move_on()
  }
}

fn move_on() {
  @shift.move_on()
  @unfolded = before_reveal
  @wound_back = none
  @subject = none
}

pub fn examine(asked_about: Subject?) {
  if @phase != :reviewing { return }
  @subject = asked_about
  @wound_back = none
}

pub fn wind_to(bounces: Int) {
  @wound_back = Reveal.through(bounces)
  @subject = none
}

// The main button changes its meaning under the player's finger. It's deaf for a moment each time,
// so that a double click, or a click just as the time runs out, doesn't take a second step.
action settle() {
  restart if running

  await sleep(450ms)
}

task run_clock {
  run while @phase == :marking and @shift.is_timed

  var last_frame = await Window.next_frame()
  while not @shift.round.is_over {
    now = await Window.next_frame()
    @shift.round.tick(time_between(last_frame, now))
    last_frame = now
  }

  settle()
}

task unfold {
  run while @phase == :revealing

  var last_frame = await Window.next_frame()
  while not @unfolded.has_finished(@limit) {
    now = await Window.next_frame()
    @unfolded.waves += F64(time_between(last_frame, now).ms()) / wave_ms
    last_frame = now
  }

  settle()
}

// A hidden tab gets no frames, so a long gap counts as a short one.
fn time_between(earlier_ms: F64, later_ms: F64) -> Duration {
  Duration.from_ms((later_ms.round() - earlier_ms.round()).to_int_clamped(0, 250))
}
