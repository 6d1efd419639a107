// Taps that slip, on the example's North square, which has 11 hits.
import test_tabs { BrowserTab, css, wait }
import ../helpers {
  Picture, choose_slope, drag, has_square_moved, notices, open_touch_tab, pinned_at, pixels_from,
  tallies,
}

with test_tabs

// Puts a finger on a picture at a point in its feet, slides it by some pixels, and lifts it.
// Returns the point where it lifted.
fn slide(
  tab: BrowserTab,
  picture: Picture,
  from: (F64, F64),
  pixels: F64,
  degrees: Int = 0,
) -> (F64, F64) {
  to = pixels_from(tab, picture, from, pixels, degrees: degrees)
  tab.finger_down(picture.target, from.0, from.1)
  tab.finger_move(picture.target, to.0, to.1)
  tab.finger_up()

  // That's time enough for a tap that the browser sent no click for, or for one to count twice.
  wait(1s)
  to
}

test "a tap that slips 8 or 12 pixels pins a hit, and leaves the square" {
  tab = open_touch_tab(390)
  _ = slide(tab, :drawing, (42.0, 15.0), each(8.0, 12.0))
  expect tallies(tab) == "12 2 1" and not has_square_moved(tab)
}

test "a finger that slides 20 pixels moves the square, and the page gives both counts" {
  tab = open_touch_tab(390)
  _ = slide(tab, :drawing, (42.0, 15.0), 20.0)
  expect has_square_moved(tab) and tab.count(css("#close-up .pin")) == 15
  expect notices(tab) == ["The square now holds 7 hits, and not 11."]
}

// The last of these lands outside the square. At 6/12, a foot of the drawing is 1.118 going south.
const landings = [
  (Picture.drawing, (42.0, 17.0)),
  (Picture.close_up, (1.0, 1.0)),
  (Picture.drawing, (52.0, 17.0)),
]

test "a finger that stays under 15 pixels pins where it lifts, whichever way it slips" {
  set_time_limit(120s)
  tab = open_touch_tab(each(390, 1024))
  tab.tap("Clear pins")
  for turn, pixels in [3.0, 6.0, 10.0, 14.0, 14.9] {
    for side, (picture, from) in landings {
      (x, y) = slide(tab, picture, from, pixels, degrees: 72 * turn + 120 * side)
      (east, south) = if picture is :drawing { (x - 42.0, (y - 17.0) * 1.118) } else { (x, y) }
      expect not has_square_moved(tab) and tab.count(css("#close-up .pin")) == 1
      pin = pinned_at(tab, 0)
      expect (pin.0 - east).hypot(pin.1 - south) <= 0.01
      tab.tap("Clear pins")
    }
  }
}

test "a finger that goes farther pins nothing, and drags the square if it landed there" {
  set_time_limit(120s)
  tab = open_touch_tab(390)
  for turn, pixels in [15.1, 16.0, 21.0, 40.0] {
    _ = slide(tab, :drawing, (52.0, 17.0), pixels, degrees: 45 + 90 * turn)
    expect tab.is_disabled("Undo")
    _ = slide(tab, :drawing, (42.0, 17.0), pixels, degrees: 45 + 90 * turn)
    expect has_square_moved(tab) and tab.count(css("#close-up .pin")) == 15
    tab.tap("Undo")
  }
}

test "a finger that strays and comes back hasn't tapped" {
  tab = open_touch_tab(390)
  x = each(42.0, 52.0)
  tab.finger_down(css(".roof"), x, 15.0)
  for east in [6.0, 0.0] { tab.finger_move(css(".roof"), x + east, 15.0) }
  tab.finger_up()
  wait(1s)
  expect tab.is_disabled("Undo")
}

// A phone may send no click after a slip of 12 pixels. A test's tab does, unless a thumb is resting
// somewhere else.
test "a tap that the browser sends no click for is pinned all the same" {
  tab = open_touch_tab(390)
  tab.finger_down(css("h1"), 5.0, 5.0, finger: 2)
  _ = slide(tab, :drawing, (42.0, 15.0), 2.0)
  expect tallies(tab) == "12 2 1"
}

test "such a tap first enters a pitch that's been typed, on its own slope" {
  tab = open_touch_tab(390)
  tab.type(css("#pitch"), "4.5")
  tab.finger_down(css("h1"), 5.0, 5.0, finger: 2)
  _ = slide(tab, :drawing, (78.0, 15.0), 2.0)
  expect tab.texts(css("aside h2")) == ["East slope"] and tab.value(css("#pitch")) == "6"
  tab.finger_up(finger: 2)
  choose_slope(tab, "North")
  expect tab.value(css("#pitch")) == "4.5"
}

test "two fingers at once on the drawing pin nothing" {
  tab = open_touch_tab(390)
  tab.finger_down(css(".roof"), 42.0, 15.0, finger: 1)
  tab.finger_down(css(".roof"), 52.0, 15.0, finger: 2)
  for finger in each([1, 2], [2, 1]) {
    tab.finger_up(finger: finger)
    wait(1s)
  }

  expect tab.is_disabled("Undo")
}

test "one tap of the eraser takes one pin" {
  tab = open_touch_tab(390)
  _ = slide(tab, :drawing, (42.0, 15.0), 0.0)
  _ = slide(tab, :drawing, (42.5, 15.0), 0.0)
  tab.tap("Eraser")
  _ = slide(tab, :drawing, (40.0, 15.0), 8.0)
  expect tallies(tab) == "12 2 1"
}

test "a mouse that moves 8 pixels still drags the square" {
  tab = open_touch_tab(390)
  drag(tab, :drawing, [(42.0, 15.0), pixels_from(tab, :drawing, (42.0, 15.0), 8.0)])
  expect has_square_moved(tab) and notices(tab) == ["The square now holds 10 hits, and not 11."]
}
