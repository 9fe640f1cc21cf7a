// The game in progress, and everything that the player can do to it.
import storage
import ./frames { Frames }
import ./rules/geometry { Point }
import ./rules/reveal { Reveal }
import ./rules/round { Round }
import ./rules/shift { Shift }
import ./sound

pub type Screen = welcome | shop | closing
pub type Notice = opening | stronger_gaze | paused
pub type Phase = marking | revealing | reviewing

// What the player has asked to have explained, in a review.
pub type Subject = shopper(Int) | floor(Point)

pub var screen = Screen.welcome
pub var notice: Notice? = none

live is_watching = @screen == :shop and @notice is none

// This first shift is never shown, since `start` replaces it.
pub var shift = Shift(0, false)

// This is true after a blindfold has been asked for from an empty pile.
pub var is_short = false

var unfolded = Reveal.start()
var wound_back: Reveal? = none
pub var subject: Subject? = none

pub live limit = Int(@shift.round.puzzle.sight.limit)
pub live shown: Reveal? = if @shift.round.is_over { @wound_back else @unfolded } else { none }

pub live phase: Phase = if not @shift.round.is_over {
  :marking
} else if not @unfolded.has_finished(@limit) {
  :revealing
} else {
  :reviewing
}

pub live examined: Point? = @subject.map(it => match it {
  :shopper(index) => @shift.round.puzzle.shoppers[index].spot.point()
  :floor(place) => place
})

// The rounds whose outcome the player has seen.
pub live results: List<Round> = if @phase == :reviewing {
  @shift.earlier + [@shift.round]
} else {
  @shift.earlier
}

pub live score = @results.sum(round => round.score())

live saved_best = storage.slot<Int?>("best-score", none)
pub live best_score = @saved_best.value

pub fn start(seed: u32, is_timed: Bool) {
  @shift = Shift(seed, is_timed)
  @screen = :shop
  @notice = :opening
  begin_round()
  sound.play(:door_bell)
}

pub fn leave() {
  @screen = :welcome
  @notice = none
}

pub fn pause() { @notice = :paused }

pub fn dismiss_notice() {
  @notice = none
  settle()
}

fn begin_round() {
  @unfolded = Reveal.start()
  @wound_back = none
  @subject = none
  @is_short = false
}

pub fn pick(index: Int) {
  match @phase {
    :marking => toggle_blindfold(index)
    :revealing => {}
    :reviewing => examine(if @subject == :shopper(index) { none } else { :shopper(index) })
  }
}

fn toggle_blindfold(index: Int) {
  @is_short = false
  @shift.toggle(index) catch refusal {
    @is_short = refusal == :none_left
    sound.play(:refusal)
    return
  }

  sound.play(if @shift.round.blindfolded[index] { :tie } else { :untie })
}

// What the main button does.
pub fn advance() {
  if settle.running { return }
  settle()
  match @phase {
    :marking => @shift.finish_round()
    :revealing => @unfolded = Reveal.through(@limit)
    :reviewing => if @shift.next_fitting() is none { close_up() } else { move_on() }
  }
}

fn move_on() {
  old_limit = @limit
  @shift.move_on()
  if @limit > old_limit { @notice = :stronger_gaze }
  begin_round()
}

fn close_up() {
  @screen = :closing
  if @shift.is_timed { @saved_best.set(max(@score, @best_score else @score)) }
}

pub fn examine(asked_about: Subject?) {
  if @phase != :reviewing { return }
  @subject = asked_about
  @wound_back = none
}

pub fn wind_to(bounces: Int) {
  @wound_back = Reveal.through(bounces)
  @subject = none
}

// The main button changes its meaning under the player's finger. It ignores presses for a moment
// each time, so that a double click, or a click just as the time runs out, doesn't take a second
// step.
action settle() {
  restart if running

  await sleep(450ms)
}

pub live is_settling = settle.running

task run_clock {
  run while @is_watching and @phase == :marking and @shift.is_timed

  var frames = Frames()
  while not @shift.round.is_over {
    elapsed = await frames.next()
    @shift.tick(elapsed)
  }

  settle()
}

task unfold {
  run while @is_watching and @phase == :revealing

  var frames = Frames()
  while not @unfolded.has_finished(@limit) {
    elapsed = await frames.next()
    @unfolded.advance(elapsed)
  }

  settle()
}
