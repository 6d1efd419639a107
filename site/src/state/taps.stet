// A tap can put the drawing or the close-up under the finger, where the rest of a double tap would
// pin a bruise that she never saw. So after such a tap, they ignore taps for a moment.

const pause_ms = 500.0

// These are the events' own times, since a busy page may get to a tap late. `last_tap` is none once
// a mouse or a key has been used.
var last_tap: F64? = none
var paused_at: F64? = none

// What either of these does is a tap, and what a mouse does is a click.
pub fn is_finger_or_pen(event: PointerEvent) -> Bool { event.touch or event.pen }

pub fn note_lift(lift: PointerEvent) {
  @last_tap = if is_finger_or_pen(lift) { lift.time_stamp } else { none }
}

// A handler on the page wouldn't hear the keys in a dialog.
task note_keys {
  loop {
    is_key = await Window.wait_for_input(false)
    if is_key { @last_tap = none }
  }
}

// Starts the pause, if it's a tap that's being acted on.
pub fn pause() { @paused_at = @last_tap else return }

pub fn is_too_soon(landing: PointerEvent) -> Bool {
  is_finger_or_pen(landing) and @paused_at is some(time) and landing.time_stamp - time < pause_ms
}
