// Taps that come just after another has changed what's under the finger.
import test_tabs { BrowserTab, css, open_blank_tab, wait }
import ../helpers { tallies, tap_at }

with test_tabs

fn example_on_touch_screen(width: Int, height: Int) -> BrowserTab {
  tab = open_blank_tab()
  tab.add_touch_screen()
  tab.resize(width, height)
  tab.visit("/")
  tab
}

// Taps whatever is at this place in the window. A dialog leaves nothing else to aim by.
fn tap_window(tab: BrowserTab, x: F64, y: F64) {
  front = css(if tab.count(css("dialog")) > 0 { "dialog" } else { "html" })
  corner = tab.bounding_box(front)
  tap_at(tab, front, x - corner.x, y - corner.y)
}

fn double_tap(tab: BrowserTab, x: F64, y: F64, gap: Duration) {
  tap_window(tab, x, y)
  wait(gap)
  tap_window(tab, x, y)
  wait(1s)
}

test "a double tap on a roof opens it unchanged, and a tap a second later pins" {
  tab = example_on_touch_screen(1180, 750)
  tab.tap("All roofs")
  wait(1s)
  double_tap(tab, 316.0, 316.0, each(60ms, 250ms))
  expect tallies(tab) == "11 2 1" and tab.is_disabled("Undo")
  tap_window(tab, 316.0, 316.0)
  expect tallies(tab) == "12 2 1"
}

test "a double tap anywhere on Cancel only closes the form" {
  set_time_limit(120s)
  tab = example_on_touch_screen(844, 390)
  for (across, down) in [(0.1, 0.2), (0.9, 0.2), (0.5, 0.5), (0.1, 0.8), (0.9, 0.8)] {
    tab.tap(css("#terms"))
    wait(1s)
    tab.focus("Cancel")
    cancel = tab.bounding_box("Cancel")
    double_tap(tab, cancel.x + across * cancel.width, cancel.y + down * cancel.height, 120ms)
    expect tab.count(css("dialog")) == 0 and tab.texts(css("aside h2")) == ["North slope"]
    expect tab.count(css("#close-up .pin")) == 15 and tab.is_disabled("Undo")
  }
}
