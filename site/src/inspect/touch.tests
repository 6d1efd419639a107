import test_tabs { BrowserTab, css }
import ../helpers { Picture, choose_slope, feet_per_pixel, open_touch_tab, pinned_at, tap_at }

with test_tabs

// The square is on a 9/12 slope that faces east, and runs from (61, 38) to (69, 48).
fn square_on_touch_screen(width: Int) -> BrowserTab {
  tab = open_touch_tab(width)
  choose_slope(tab, "Garage east")
  tab.click("9/12")
  tab.click("Place test square")
  tab
}

test "hail that's tapped just outside the square isn't a hit" {
  tab = square_on_touch_screen(390)
  tap_at(tab, :drawing, 65.0, 49.0)
  expect tab.count(css("#close-up .pin")) == 1
  expect tab.texts(css(".tools b")) == ["0", "0", "0"]
}

// These are in the square, and just inside and just outside each of its sides.
const spots = [
  (0.0, 0.0), (-4.5, 1.0), (-5.6, 1.0), (4.5, 2.0), (6.0, 2.0), (-4.0, -4.5), (-4.0, -6.0),
  (1.0, 4.5), (1.0, 6.0), (6.0, 6.0),
]

test "a pin goes where the finger was, on either picture and at any size" {
  set_time_limit(120s)
  width = each(360, 1024)
  tab = square_on_touch_screen(width)

  // A pixel of the overhead drawing, in true feet up the slope.
  pixel = 1.25 * feet_per_pixel(tab, :drawing)
  for (east, south) in spots {
    taps = [(Picture.drawing, 65.0 + east / 1.25, 43.0 + south), (Picture.close_up, east, south)]
    for (picture, x, y) in taps {
      tap_at(tab, picture, x, y)
      expect tab.count(css("#close-up .pin")) == 1
      pin = pinned_at(tab, 0)
      expect (pin.0 - east).abs() <= pixel and (pin.1 - south).abs() <= pixel
      tab.tap("Clear pins")
    }
  }
}

test "a tap on the next slope chooses it, however near the square is" {
  tab = square_on_touch_screen(390)
  tap_at(tab, :drawing, 59.3, 45.0)
  expect tab.texts(css("aside h2")) == ["Garage west slope"]
}
