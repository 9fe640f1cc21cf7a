// Each step puts another under the player's finger or key. So steps are refused for a moment each
// time, and a double press, or one just as the time runs out, doesn't take both.
//
// A slow device may hear of a press long after it was made, so all of this goes by its event's
// `time_stamp`, and none of it by a timer.
import browser
import ./rules/geometry { Point, point }

const settling_ms = 450.0
const double_tap_ms = 500.0
const finger_pixels = 44.0

// This is none while a new screen is being worked out and drawn.
var settled_at: F64? = 0.0

pub action settle() {
  restart if running

  @settled_at = none
  await next_draw()
  @settled_at = window.performance.now() + settling_ms
}

pub fn had_settled(pressed_at: F64) -> Bool { @settled_at is some(time) and time <= pressed_at }

// Returns false if it's too soon for a step. Otherwise the caller has to take one.
pub fn take_step(pressed_at: F64) -> Bool {
  if not had_settled(pressed_at) { return false }
  note_step()
  true
}

pub fn note_step() {
  @tap_for_step = @latest_tap.take()
  settle()
}

data Tap { time: F64, place: Point }

var latest_tap: Tap? = none
var tap_for_step: Tap? = none

pub fn note_tap(pointer: PointerEvent) {
  @latest_tap = Tap { time: pointer.time_stamp, place: point(pointer.client_x, pointer.client_y) }
}

// A step may put a shopper, or any other button, under the finger. Stet has a guard of its own for
// that, but it runs out during a slow deal.
pub fn drop_second_taps() {
  document.on_click(click => {
    if click.detail > 0 and is_second_tap() {
      @latest_tap = none
      click.stop_propagation()
      click.prevent_default()
    }
  }, capture: true)
}

fn is_second_tap() -> Bool {
  @tap_for_step is some(first)
    and @latest_tap is some(second)
    and second.time - first.time < double_tap_ms
    and second.place.distance_to(first.place) < finger_pixels
}
