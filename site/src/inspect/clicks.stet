// Tells the clicks on the drawing and the close-up that were meant from drags, and from the rest of
// a double click.
import ../state/taps { is_finger_or_pen }

// Whether a pointer has gone too many pixels from where it landed for that to be a click or a tap.
pub fn has_strayed(landed: PointerEvent, now: PointerEvent) -> Bool {
  pixels = (now.x - landed.x).hypot(now.y - landed.y)
  if is_finger_or_pen(landed) { pixels >= 15.0 } else { pixels > 5.0 }
}

// A pointer since it landed. It's a drag once it has strayed, even if it comes back.
pub type Stroke { pub readonly landing: PointerEvent, pub readonly is_drag: Bool = false }

pub fn Stroke.new(landing: PointerEvent) -> Stroke { Stroke { landing } }

pub fn Stroke.follow(edit self, now: PointerEvent) {
  if now.id == @landing.id and has_strayed(@landing, now) { @is_drag = true }
}

// A double click that began on something else, such as a dialog, comes later than this after a pin.
const longest_gap_ms = 600.0

// `pinned_at` is the time of the last click, if that one pinned a bruise or was skipped.
pub type Clicks { pinned_at: F64? = none }

pub fn Clicks.new() -> Clicks { Clicks {} }

// Returns whether to act on a click. `would_pin` is whether that would pin a bruise.
pub fn Clicks.accept(edit self, event: PointerEvent, would_pin: Bool) -> Bool {
  // The second half of a double click would take the next step, which wasn't meant. But quick taps
  // on nearby bruises look like one too, and those all have to be pinned.
  is_tap = is_finger_or_pen(event)
  follows_pin = @pinned_at is some(time) and event.time_stamp - time <= longest_gap_ms
  is_meant = event.click_count <= 1 or (is_tap and would_pin and follows_pin)
  @pinned_at = if is_meant and would_pin { event.time_stamp } else { none }
  is_meant
}

// For a tap that came too soon to be acted on. The browser may still count the next one with it,
// and that one has to be pinned.
pub fn Clicks.skip(edit self, event: PointerEvent) { @pinned_at = event.time_stamp }
