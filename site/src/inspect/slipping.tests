// Taps that slip, on the example's North square, which has 11 hits.
import test_tabs { BrowserTab, css, open_blank_tab }
import ../helpers { notices, tallies }

with test_tabs

fn example_on_touch_screen(width: Int) -> BrowserTab {
  tab = open_blank_tab()
  tab.add_touch_screen()
  tab.resize(width, 1400)
  tab.visit("/")
  tab
}

// Puts a finger on a picture at a point in its feet, slides it by some pixels, and lifts it.
// Returns the point where it lifted.
fn slide(tab: BrowserTab, picture: Str, from: (F64, F64), pixels: (F64, F64)) -> (F64, F64) {
  feet = if picture == ".roof" { 96.0 } else { 13.0 }
  pixel = feet / tab.bounding_box(css(picture)).width
  to = (from.0 + pixels.0 * pixel, from.1 + pixels.1 * pixel)
  tab.finger_down(css(picture), from.0, from.1)
  tab.finger_move(css(picture), to.0, to.1)
  tab.finger_up()
  to
}

fn has_square_moved(tab: BrowserTab) -> Bool {
  ["x", "y"].map(name => tab.attribute(css(".handle"), name) else "") != ["37", "12.528"]
}

test "a tap that slips 8 or 12 pixels pins a hit, and leaves the square" {
  tab = example_on_touch_screen(390)
  _ = slide(tab, ".roof", (42.0, 15.0), (each(8.0, 12.0), 0.0))
  expect tallies(tab) == "12 2 1" and not has_square_moved(tab)
}

test "a finger that slides 20 pixels moves the square, and the page gives both counts" {
  tab = example_on_touch_screen(390)
  _ = slide(tab, ".roof", (42.0, 15.0), (20.0, 0.0))
  expect has_square_moved(tab) and tab.count(css("#close-up .pin")) == 15
  expect notices(tab) == ["The square now holds 7 hits, and not 11."]
}
