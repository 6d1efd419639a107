// A test's tab never taps quickly enough for the browser to count two taps as a double click.

fn click(count: Int, ms: Int) -> PointerEvent {
  PointerEvent { click_count: count, time_stamp: F64(ms), touch: true }
}

// Nor does it have a pen, or land on exact pixels.
test "a finger or a pen strays at 15 pixels, and a mouse past 5" {
  (touch, pen, last_still, first_strayed) = each(
    (true, false, (9.0, 11.99), (9.0, 12.0)),
    (false, true, (9.0, 11.99), (9.0, 12.0)),
    (false, false, (3.0, 4.0), (3.0, 4.01)),
  )
  landed = PointerEvent { x: 100.0, y: 50.0, touch, pen }
  strayed = [last_still, first_strayed].map(((east, south)) => has_strayed(landed, PointerEvent {
    ..landed,
    x: 100.0 - east,
    y: 50.0 + south,
  }))

  expect strayed == [false, true]
}

test "two bruises that are tapped quickly are both pinned" {
  var clicks = Clicks()
  expect clicks.accept(click(1, 0), true)
  expect clicks.accept(click(2, 150), true)
}

// Browsers allow up to about half a second between the halves of a double click.
type Gap = Int where 0 <= it <= 500

// `is_joined` is whether the browser counts it with the one before.
data Tap { gap: Gap, is_joined: Bool }

test "every tap is pinned, however the browser groups them" (taps: List<Tap>) {
  var clicks = Clicks(), count = 0, ms = 0
  for tap in taps {
    count = if tap.is_joined { count + 1 } else { 1 }
    ms += tap.gap
    expect clicks.accept(click(count, ms), true)
  }
}

test "the rest of a double or triple click neither starts pinning nor does anything else" {
  (first_pins, rest_would_pin) = each((false, true), (true, false), (false, false))
  var clicks = Clicks()
  expect clicks.accept(click(1, 0), true)
  expect clicks.accept(click(1, 100), first_pins)
  expect not clicks.accept(click(2, 200), rest_would_pin)
  expect not clicks.accept(click(3, 300), rest_would_pin)
}

// A slip of three pixels is enough to make it another bruise.
test "a mouse's double click pins only once, however fast it is" (gap: Gap) {
  var clicks = Clicks()
  expect clicks.accept(PointerEvent { ..click(1, 0), touch: false }, true)
  expect not clicks.accept(PointerEvent { ..click(2, gap), touch: false }, true)
}

test "a double click that began on a dialog leaves no pin under it" {
  var clicks = Clicks()
  expect clicks.accept(click(1, 0), true)
  expect not clicks.accept(click(2, 1500), true)
}

test "quick taps that begin too soon after a square is placed are pinned once the pause is over" {
  var clicks = Clicks()
  expect clicks.accept(click(1, 0), false)
  clicks.skip(click(2, 280))
  expect clicks.accept(click(3, 560), true)
}
