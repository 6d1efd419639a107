// A test's tab never taps quickly enough for the browser to count two taps as a double click.

fn click(count: Int, ms: Int) -> PointerEvent {
  PointerEvent { click_count: count, time_stamp: F64(ms), touch: true }
}

test "two bruises that are tapped quickly are both pinned" {
  var clicks = DrawingClicks()
  expect clicks.accept(click(1, 0), true)
  expect clicks.accept(click(2, 150), true)
}

// Browsers allow up to about half a second between the halves of a double click.
type Gap = Int where 0 <= it <= 500

// `is_joined` is whether the browser counts it with the one before.
data Tap { gap: Gap, is_joined: Bool }

test "every tap is pinned, however the browser groups them" (taps: List<Tap>) {
  var clicks = DrawingClicks(), count = 0, ms = 0
  for tap in taps {
    count = if tap.is_joined { count + 1 } else { 1 }
    ms += tap.gap
    expect clicks.accept(click(count, ms), true)
  }
}

test "the rest of a double or triple click neither starts pinning nor does anything else" {
  (first_pins, rest_would_pin) = each((false, true), (true, false), (false, false))
  var clicks = DrawingClicks()
  expect clicks.accept(click(1, 0), true)
  expect clicks.accept(click(1, 100), first_pins)
  expect not clicks.accept(click(2, 200), rest_would_pin)
  expect not clicks.accept(click(3, 300), rest_would_pin)
}

// A slip of three pixels is enough to make it another bruise.
test "a mouse's double click pins only once, however fast it is" (gap: Gap) {
  var clicks = DrawingClicks()
  expect clicks.accept(PointerEvent { ..click(1, 0), touch: false }, true)
  expect not clicks.accept(PointerEvent { ..click(2, gap), touch: false }, true)
}

test "a double click that began on a dialog leaves no pin under it" {
  var clicks = DrawingClicks()
  expect clicks.accept(click(1, 0), true)
  expect not clicks.accept(click(2, 1500), true)
}

test "quick taps that begin too soon after a square is placed are pinned once the pause is over" {
  var clicks = DrawingClicks()
  expect clicks.accept(click(1, 0), false)
  clicks.allow_quick_tap_after(click(2, 280))
  expect clicks.accept(click(3, 560), true)
}

test "in the close-up, the rest of a double click may pin, but not erase" {
  for tool in [Tool.pin(:hail), :eraser] { expect is_meant_in_close_up(click(1, 0), tool) }
  expect is_meant_in_close_up(click(2, 150), :pin(:hail))
  expect not is_meant_in_close_up(click(2, 150), :eraser)
}
