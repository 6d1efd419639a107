// A finger on the drawing and in the close-up: where it taps, and how far it may slip. The
// example's North square has 11 hits. state/taps.tests has the taps that come too soon.
import test_tabs { BrowserTab, css, open_tab, wait }
import ../helpers {
  Picture, choose_slope, feet_per_pixel, has_square_moved, notices, open_touch_tab, pin_count,
  pinned_at, pixels_from, square, tallies, tap_at,
}

with test_tabs

// The square is on a 9/12 slope that faces east, and runs from (61, 38) to (69, 48).
fn square_on_touch_screen(width: Int) -> BrowserTab {
  tab = open_touch_tab(width)
  choose_slope(tab, "Garage east")
  tab.click("9/12")
  tab.click("Place test square")
  tab
}

test "hail that's tapped just outside the square isn't a hit" {
  tab = square_on_touch_screen(390)
  tap_at(tab, :drawing, 65.0, 49.0)
  expect pin_count(tab) == 1
  expect tab.texts(css(".tools b")) == ["0", "0", "0"]
}

// These are in the square, and just inside and just outside each of its sides.
const spots = [
  (0.0, 0.0), (-4.5, 1.0), (-5.6, 1.0), (4.5, 2.0), (6.0, 2.0), (-4.0, -4.5), (-4.0, -6.0),
  (1.0, 4.5), (1.0, 6.0), (6.0, 6.0),
]

test "a pin goes where the finger was, on either picture and at any size" {
  set_time_limit(120s)
  width = each(360, 1024)
  tab = square_on_touch_screen(width)

  // A pixel of the overhead drawing, in true feet up the slope.
  pixel = 1.25 * feet_per_pixel(tab, :drawing)
  for (east, south) in spots {
    taps = [(Picture.drawing, 65.0 + east / 1.25, 43.0 + south), (Picture.close_up, east, south)]
    for (picture, x, y) in taps {
      tap_at(tab, picture, x, y)
      expect pin_count(tab) == 1
      pin = pinned_at(tab, 0)
      expect (pin.0 - east).abs() <= pixel and (pin.1 - south).abs() <= pixel
      tab.tap("Clear pins")
    }
  }
}

test "a tap on the next slope chooses it, however near the square is" {
  tab = square_on_touch_screen(390)
  tap_at(tab, :drawing, 59.3, 45.0)
  expect tab.texts(css("aside h2")) == ["Garage west slope"]
}

// Puts a finger on a picture at a point in its feet, slides it by some pixels, and lifts it.
// Returns the point where it lifted.
fn slide(
  tab: BrowserTab,
  picture: Picture,
  from: (F64, F64),
  pixels: F64,
  degrees: Int = 0,
) -> (F64, F64) {
  to = pixels_from(tab, picture, from, pixels, degrees: degrees)
  tab.finger_down(picture.target, from.0, from.1)
  tab.finger_move(picture.target, to.0, to.1)
  tab.finger_up()

  // That's time enough for a tap that the browser sent no click for, or for one to count twice.
  wait(1s)
  to
}

test "a tap that slips 8 or 12 pixels pins a hit, and leaves the square" {
  tab = open_touch_tab(390)
  _ = slide(tab, :drawing, (42.0, 15.0), each(8.0, 12.0))
  expect tallies(tab) == "12 2 1" and not has_square_moved(tab)
}

test "a finger that slides 20 pixels moves the square, and the page gives both counts" {
  tab = open_touch_tab(390)
  _ = slide(tab, :drawing, (42.0, 15.0), 20.0)
  expect has_square_moved(tab) and pin_count(tab) == 15
  expect notices(tab) == ["The square now holds 7 hits, and not 11."]
}

// The last of these lands outside the square. At 6/12, a foot of the drawing is 1.118 going south.
const landings = [
  (Picture.drawing, (42.0, 17.0)),
  (Picture.close_up, (1.0, 1.0)),
  (Picture.drawing, (52.0, 17.0)),
]

test "a finger that stays under 15 pixels pins where it lifts, whichever way it slips" {
  set_time_limit(120s)
  tab = open_touch_tab(each(390, 1024))
  tab.tap("Clear pins")
  for turn, pixels in [3.0, 6.0, 10.0, 14.0, 14.9] {
    for side, (picture, from) in landings {
      (x, y) = slide(tab, picture, from, pixels, degrees: 72 * turn + 120 * side)
      (east, south) = if picture is :drawing { (x - 42.0, (y - 17.0) * 1.118) } else { (x, y) }
      expect not has_square_moved(tab) and pin_count(tab) == 1
      pin = pinned_at(tab, 0)
      expect (pin.0 - east).hypot(pin.1 - south) <= 0.01
      tab.tap("Clear pins")
    }
  }
}

test "a finger that goes farther pins nothing, and drags the square if it landed there" {
  set_time_limit(120s)
  tab = open_touch_tab(390)
  for turn, pixels in [15.1, 16.0, 21.0, 40.0] {
    _ = slide(tab, :drawing, (52.0, 17.0), pixels, degrees: 45 + 90 * turn)
    expect tab.is_disabled("Undo")
    _ = slide(tab, :drawing, (42.0, 17.0), pixels, degrees: 45 + 90 * turn)
    expect has_square_moved(tab) and pin_count(tab) == 15
    tab.tap("Undo")
  }
}

test "an interrupted touch puts a dragged square back" {
  tab = open_tab("/")
  tab.finger_down(css(".roof"), 42.0, 17.0)
  tab.finger_move(css(".roof"), 34.0, 17.0)
  expect square(tab) == "29.0 12.5 10.0 8.9"
  tab.cancel_touch()
  expect square(tab) == "37.0 12.5 10.0 8.9"
}

test "a finger that strays and comes back hasn't tapped" {
  tab = open_touch_tab(390)
  x = each(42.0, 52.0)
  tab.finger_down(css(".roof"), x, 15.0)
  for east in [6.0, 0.0] { tab.finger_move(css(".roof"), x + east, 15.0) }
  tab.finger_up()
  wait(1s)
  expect tab.is_disabled("Undo")
}

// A phone may send no click after a slip of 12 pixels. A test's tab does, unless a thumb is resting
// somewhere else.
test "a tap that the browser sends no click for is pinned all the same" {
  tab = open_touch_tab(390)
  tab.finger_down(css("h1"), 5.0, 5.0, finger: 2)
  _ = slide(tab, :drawing, (42.0, 15.0), 2.0)
  expect tallies(tab) == "12 2 1"
}

test "such a tap isn't lost if another finger lands while it waits for the click" {
  tab = open_touch_tab(390)
  tab.finger_down(css("h1"), 5.0, 5.0, finger: 2)
  tap_at(tab, :drawing, 42.0, 15.0)
  expect tallies(tab) == "11 2 1"
  tab.finger_down(css(".roof"), 52.0, 17.0)
  wait(1s)
  expect tallies(tab) == "12 2 1"
}

test "such a tap first enters a pitch that's been typed, on its own slope" {
  tab = open_touch_tab(390)
  tab.type(css("#pitch"), "4.5")
  tab.finger_down(css("h1"), 5.0, 5.0, finger: 2)
  _ = slide(tab, :drawing, (78.0, 15.0), 2.0)
  expect tab.texts(css("aside h2")) == ["East slope"] and tab.value(css("#pitch")) == "6"
  tab.finger_up(finger: 2)
  choose_slope(tab, "North")
  expect tab.value(css("#pitch")) == "4.5"
}

test "two fingers at once on the drawing pin nothing" {
  tab = open_touch_tab(390)
  tab.finger_down(css(".roof"), 42.0, 15.0, finger: 1)
  tab.finger_down(css(".roof"), 52.0, 15.0, finger: 2)
  for finger in each([1, 2], [2, 1]) {
    tab.finger_up(finger: finger)
    wait(1s)
  }

  expect tab.is_disabled("Undo")
}

test "one tap of the eraser takes one pin" {
  tab = open_touch_tab(390)
  _ = slide(tab, :drawing, (42.0, 15.0), 0.0)
  _ = slide(tab, :drawing, (42.5, 15.0), 0.0)
  tab.tap("Eraser")
  _ = slide(tab, :drawing, (40.0, 15.0), 8.0)
  expect tallies(tab) == "12 2 1"
}
