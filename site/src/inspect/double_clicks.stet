// Which of the clicks in a double click were meant. The second half would take a step that she
// didn't mean. But quick taps on nearby bruises look like a double click too, and those all have to
// be pinned.
import ../state/editor { Tool }
import ../state/taps { is_finger_or_pen }

// The close-up only uses a tool, and a second pin on the same bruise only relabels it. So all that
// has to be stopped is erasing two pins.
pub fn is_meant_in_close_up(click: PointerEvent, tool: Tool) -> Bool {
  click.click_count <= 1 or tool is not :eraser
}

// On the drawing, the first half may have chosen a slope or placed a square, and a mouse that slips
// three pixels is on another bruise. So the rest counts only if it's a quick tap that goes on
// pinning.
pub type DrawingClicks { quick_taps_until: F64? = none }

// A double click that began on something else, such as a dialog, comes later than this after a pin.
const longest_gap_ms = 600.0

pub fn DrawingClicks.new() -> DrawingClicks { DrawingClicks {} }

// Returns whether to act on a click. `would_pin` is whether that would pin a bruise.
pub fn DrawingClicks.accept(edit self, click: PointerEvent, would_pin: Bool) -> Bool {
  is_quick_tap =
    is_finger_or_pen(click) and @quick_taps_until is some(time) and click.time_stamp <= time
  is_meant = click.click_count <= 1 or (is_quick_tap and would_pin)
  if is_meant and would_pin { @allow_quick_tap_after(click) } else { @quick_taps_until = none }
  is_meant
}

pub fn DrawingClicks.allow_quick_tap_after(edit self, event: PointerEvent) {
  @quick_taps_until = event.time_stamp + longest_gap_ms
}
