import test_tabs { BrowserTab, css, open_blank_tab }
import ../helpers { callout, choose_slope, tap_at }

with test_tabs

// The square is on a 9/12 slope that faces east, and runs from (61, 38) to (69, 48).
fn square_on_touch_screen(width: Int) -> BrowserTab {
  tab = open_blank_tab()
  tab.add_touch_screen()
  tab.resize(width, 1400)
  tab.visit("/")
  choose_slope(tab, "Garage east")
  tab.click("9/12")
  tab.click("Place test square")
  tab
}

test "hail that's tapped just outside the square isn't a hit" {
  tab = square_on_touch_screen(390)
  tap_at(tab, css(".roof"), 65.0, 49.0)
  expect tab.count(css("#close-up .pin")) == 1
  expect tab.texts(css(".tools b")) == ["0", "0", "0"]
}
