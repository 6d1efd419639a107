// Tells the clicks on the overhead drawing that were meant from the rest of a double click.
pub type Clicks {}

pub fn Clicks.new() -> Clicks { Clicks {} }

// Returns whether to act on a click. `would_pin` is whether that would pin a bruise.
pub fn Clicks.accept(edit self, event: PointerEvent, would_pin: Bool) -> Bool {
  // The second half of a double click would take the next step, which wasn't meant.
  event.click_count <= 1
}
