// The game in progress, and everything that the player can do to it. Only this file asks
// presses.stet whether a press is too soon, so a view just passes on the press's time.
import ./frames { Frames }
import ./presses
import ./rules/extra_round { ExtraRound }
import ./rules/geometry { Point }
import ./rules/session { Session, Subject }
import ./rules/shop { middle_of_floor, nearest_on_floor }
import ./saved
import ./sound

pub type Screen = welcome | shop | closing
pub type Notice = opening | stronger_gaze | paused

pub var screen = Screen.welcome
pub var notice: Notice? = none

live is_watching = @screen == :shop and @notice is none

// This first shift is never shown, since `start` replaces it.
var session = Session(0, false)

pub live mode = @session.mode
pub live round = @session.mode.round()
pub live fitting = @session.mode.fitting()
pub live flip = @session.mode.flip()
pub live limit = @session.limit()
pub live phase = @session.phase()
pub live shown = @session.shown()
pub live trace = @session.trace()
pub live is_short = @session.is_short
pub live is_unlit = @session.is_unlit
pub live subject = @session.subject
pub live examined = @session.examined()
pub live results = @session.results()
pub live score = @results.sum(round => round.score())

pub fn start(seed: u32, is_timed: Bool, pressed_at: F64) {
  if not presses.accept_step(pressed_at) { return }
  @session = Session(seed, is_timed)
  @screen = :shop
  @notice = :opening
  sound.play(:door_bell)
}

pub fn practice(pressed_at: F64) {
  if not presses.accept_step(pressed_at) { return }
  deal_front_shop()
}

fn deal_front_shop() {
  missed = saved.front_shop() else {
    @screen = :welcome
    return
  }

  @session = Session.practicing(missed)
  @screen = :shop
}

// This waits for the review, since it shows that the try was flawless. It follows the mode and not
// the session, so that dragging across the floor doesn't check the layout again.
live extra_round = if @phase == :reviewing and @mode is :practice_try(tried) {
  ExtraRound.after(tried)
} else {
  none
}

pub live has_extra_round = @extra_round is not none

pub fn deal_extra_round(pressed_at: F64) {
  extra = copy @extra_round else return
  if not presses.accept_step(pressed_at) { return }
  @session = Session.extra(extra)
}

pub fn leave(pressed_at: F64) {
  if not presses.accept_step(pressed_at) { return }
  @screen = :welcome
  @notice = none
}

// It's never too soon to stop the clock.
pub fn pause() {
  @notice = :paused
  presses.accept_step_at_once()
}

// What a notice's main button does.
pub fn carry_on(pressed_at: F64) {
  if presses.accept_step(pressed_at) { @notice = none }
}

pub fn dismiss_notice() {
  @notice = none
  presses.accept_step_at_once()
}

pub fn pick(index: Int) {
  match @phase {
    :marking => toggle_blindfold(index)
    :revealing => {}
    :reviewing => examine(if @subject == :shopper(index) { none } else { :shopper(index) })
  }
}

fn toggle_blindfold(index: Int) {
  @session.toggle(index) catch _ {
    sound.play(:refusal)
    return
  }

  sound.play(if @round.blindfolded[index] { :tie } else { :untie })
}

// A mirror may appear under a finger that's pressing twice, and that mustn't spoil the try. That
// can't happen to its key, which goes straight to `trace_mirror`.
pub fn tap_mirror(mirror: Int, pressed_at: F64) {
  if not presses.is_too_soon(pressed_at) { trace_mirror(mirror) }
}

pub fn trace_mirror(mirror: Int) {
  @session.tap_mirror(mirror)
  if @is_unlit { sound.play(:refusal) }
}

// What the main button does.
pub fn advance(pressed_at: F64) {
  if not presses.accept_step(pressed_at) { return }
  if @phase == :reviewing and @mode.next_fitting() is none {
    if @mode is :shift(_) { @screen = :closing } else { deal_front_shop() }
    return
  }

  old_limit = @limit
  @session.advance()
  if @limit > old_limit { @notice = :stronger_gaze }
}

pub fn examine(asked_about: Subject?) { @session.examine(asked_about) }

// The step is across the picture, which may be flipped.
pub fn walk(step: Point) {
  examine(:floor(nearest_on_floor((@examined else middle_of_floor) + @flip.step(step))))
}

pub fn wind_to(bounces: Int) { @session.wind_to(bounces) }

task run_clock {
  run while @is_watching and @phase == :marking and @mode.is_timed()

  var frames = Frames()
  while not @round.is_over {
    elapsed = await frames.next()
    @session.tick(elapsed)
  }

  presses.hold_off_steps()
}

// This doesn't wait for the review or the receipt, since the player may leave during the reveal.
task record_round {
  run while @round.is_over

  saved.record(@mode)
}

task unfold {
  run while @is_watching and @phase == :revealing

  var frames = Frames()
  while @phase == :revealing {
    elapsed = await frames.next()
    @session.unfold(elapsed)
  }

  presses.hold_off_steps()
}
