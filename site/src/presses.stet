// Which presses count, and which button Enter presses.
//
// Each step puts another under the player's finger or key. So steps are refused for a moment each
// time, and a double press, or one just as the time runs out, doesn't take both. Whatever moves the
// game on makes one of these calls:
//
// - `accept_step`, for a press that may be too soon.
// - `accept_step_at_once`, for one that never is, such as pausing.
// - `hold_off_steps`, when the game moves on with no press.
//
// A slow device may hear of a press long after it was made, so all of this goes by its event's
// `time_stamp`, and none of it by a timer.
import browser
import widgets/shortcuts
import ./rules/geometry { Point, point }

const settling_ms = 450.0
const double_tap_ms = 500.0
const finger_pixels = 44.0

data Tap { time: F64, place: Point }

// This is none while a new screen is being worked out and drawn.
var settled_at: F64? = 0.0

var latest_tap: Tap? = none
var tap_for_step: Tap? = none

// What the last click or tap left with the focus, unless Tab has been pressed since.
var clicked: Element? = none

pub fn is_too_soon(pressed_at: F64) -> Bool { @settled_at is not some(time) or pressed_at < time }

// Returns false if it's too soon for a step. Otherwise the caller has to take one.
pub fn accept_step(pressed_at: F64) -> Bool {
  if is_too_soon(pressed_at) { return false }
  accept_step_at_once()
  true
}

pub fn accept_step_at_once() {
  @tap_for_step = @latest_tap.take()
  hold_off_steps()
}

pub action hold_off_steps() {
  restart if running

  @settled_at = none
  await next_draw()
  @settled_at = window.performance.now() + settling_ms
}

// A screen that has a main step passes each key to this, and takes that step if it returns true.
// It marks the step's own button with `data-main-step`.
pub fn take_enter(key: KeyEvent) -> Bool {
  if shortcuts.keys_of(key) != "enter" or has_tabbed_to_another_button() { return false }
  key.prevent_default()
  not key.repeat
}

fn has_tabbed_to_another_button() -> Bool {
  focused = document.active_element else return false
  focused.matches("button:not([data-main-step])") and not focused.is_same_node(@clicked)
}

// The page's outermost element, which watches the pointer and Tab for the rules above. A tap moves
// the focus only after its pointerup, and a finger's drag has no mouseup.
pub view WatchedMain(children: view(), ...main) {
  <main
    ...
    on.mount={
      drop_second_taps()
      watch_for_tab()
    }
    on.pointerup={
      @latest_tap = Tap { time: event.time_stamp, place: point(event.client_x, event.client_y) }
      @clicked = document.active_element
    }
    on.mouseup={@clicked = document.active_element}
  >
    children()
  </main>
}

// This listens on the document, since a keydown doesn't bubble out of a dialog.
fn watch_for_tab() {
  document.on_keydown(key => if key.key == "Tab" { @clicked = none }, capture: true)
}

// A step may put a shopper, or any other button, under the finger. Stet has a guard of its own for
// that, but it runs out during a slow deal.
fn drop_second_taps() {
  document.on_click(click => {
    if click.detail > 0 and is_second_tap() {
      @latest_tap = none
      click.stop_propagation()
      click.prevent_default()
    }
  }, capture: true)
}

fn is_second_tap() -> Bool {
  @tap_for_step is some(first)
    and @latest_tap is some(second)
    and second.time - first.time < double_tap_ms
    and second.place.distance_to(first.place) < finger_pixels
}
