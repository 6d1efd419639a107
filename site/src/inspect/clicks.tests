// A test's tab never taps quickly enough for the browser to count two taps as a double click.

fn click(count: Int, ms: Int) -> PointerEvent {
  PointerEvent { click_count: count, time_stamp: F64(ms) }
}

test "two bruises that are tapped quickly are both pinned" {
  var clicks = Clicks()
  expect clicks.accept(click(1, 0), true)
  expect clicks.accept(click(2, 150), true)
}
