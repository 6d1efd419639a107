// Taps that come just after another has changed what's under the finger.
import test_tabs { BrowserTab, css, wait }
import ../helpers {
  Picture, click_close_up, enter_pitch, example_address, notices, open_touch_tab, pin_count,
  tallies, tap_at,
}

with test_tabs

// Taps whatever is at this place in the window. A dialog leaves nothing else to aim by.
fn tap_window(tab: BrowserTab, x: F64, y: F64) {
  front = css(if tab.count(css("dialog")) > 0 { "dialog" } else { "html" })
  corner = tab.bounding_box(front)
  tab.finger_down(front, x - corner.x, y - corner.y)
  tab.finger_up()
}

fn double_tap(tab: BrowserTab, x: F64, y: F64, gap: Duration) {
  tap_window(tab, x, y)
  wait(gap)
  tap_window(tab, x, y)
  wait(1s)
}

test "a double tap on a roof opens it unchanged, and a tap a second later pins" {
  tab = open_touch_tab(1180, height: 750)
  tab.tap("All roofs")
  wait(1s)
  double_tap(tab, 316.0, 316.0, each(60ms, 250ms))
  expect tallies(tab) == "11 2 1" and tab.is_disabled("Undo")
  tap_window(tab, 316.0, 316.0)
  expect tallies(tab) == "12 2 1"
}

test "a double tap anywhere on Cancel only closes the form" {
  set_time_limit(120s)
  tab = open_touch_tab(844, height: 390)
  for (across, down) in [(0.1, 0.2), (0.9, 0.2), (0.5, 0.5), (0.1, 0.8), (0.9, 0.8)] {
    tab.tap(css("#terms"))
    wait(1s)
    tab.focus("Cancel")
    cancel = tab.bounding_box("Cancel")
    double_tap(tab, cancel.x + across * cancel.width, cancel.y + down * cancel.height, 120ms)
    expect tab.count(css("dialog")) == 0 and tab.texts(css("aside h2")) == ["North slope"]
    expect pin_count(tab) == 15 and tab.is_disabled("Undo")
  }
}

test "a double tap that dismisses a notice pins nothing under it" {
  tab = open_touch_tab(844, height: 390)
  enter_pitch(tab, "30")
  dismiss = tab.bounding_box("Dismiss")
  (x, y) = (dismiss.x + dismiss.width / 2.0, dismiss.y + dismiss.height / 2.0)

  // This brings North, 15 ft down the drawing's 60, under the notice's button.
  drawing = tab.bounding_box(css(".roof"))
  tab.scroll_by("Dismiss", 0.0, drawing.y + drawing.height * 15.0 / 60.0 - y)
  wait(1s)
  double_tap(tab, x, y, 120ms)
  expect notices(tab).is_empty() and pin_count(tab) == 15
  tap_window(tab, x, y)
  expect pin_count(tab) == 16
}

// Each way that a tap can put another picture under the finger.
type Change =
  | open_roof
  | open_example
  | leave_report
  | leave_list
  | cancel_new_roof
  | cancel_terms
  | save_terms
  | cancel_measuring
  | save_measuring
  | place_by_button
  | place_on_drawing
  | dismiss_notice

// Uses the mouse to lead up to the change, and then taps. North has its square afterward.
fn tap_to(tab: BrowserTab, change: Change) {
  (clicks, last): (List<Text>, Text) = match change {
    :open_roof => (["All roofs"], example_address)
    :open_example => (["All roofs", "Delete {example_address}", "Delete"], "Open the example")
    :leave_report => (["Report"], "Inspect")
    :leave_list => (["All roofs"], "Inspect")
    :cancel_new_roof => (["New roof"], "Cancel")
    :cancel_terms => ([css("#terms")], "Cancel")
    :save_terms => ([css("#terms")], "Save")
    :cancel_measuring => (["Measure"], "Cancel")
    :save_measuring => (["Measure"], "Save")
    :place_by_button | :place_on_drawing => (["Remove square"], "Place test square")
    :dismiss_notice => ([], "Dismiss")
  }

  if change is :dismiss_notice { enter_pitch(tab, "30") }
  for target in clicks { tab.click(target) }
  wait(1s)
  if change is :place_on_drawing { tap_at(tab, :drawing, 42.0, 17.0) } else { tab.tap(last) }
}

// Free spots on North, one on each picture.
const spots = [(Picture.drawing, 44.0, 15.0), (Picture.close_up, 0.3, 4.4)]

test "after any such tap, both pictures ignore taps for half a second, and then take each one" {
  set_time_limit(120s)
  tab = open_touch_tab(1180, height: 750)
  tap_to(tab, each(Change.all))
  for pause in [0ms, 450ms] {
    wait(pause)
    for (picture, x, y) in spots[..] + [(Picture.drawing, 78.0, 15.0)] {
      tap_at(tab, picture, x, y)
    }

    expect tab.texts(css("aside h2")) == ["North slope"] and pin_count(tab) == 15
  }

  wait(60ms)
  for (picture, x, y) in spots {
    for east in [0.0, 1.0] { tap_at(tab, picture, x + east, y) }
  }

  wait(1s)
  expect pin_count(tab) == 19
}

test "a tap just after a roof is started doesn't choose a slope" {
  tab = open_touch_tab(1180, height: 750)
  tab.tap("New roof")
  tab.type("Address", "9 Elm St")
  tab.click("Use Example Mutual: 3 / 8 / 12%")
  wait(1s)
  tab.tap("Start inspecting")
  for slope in ["North slope", "South slope"] {
    tap_at(tab, :drawing, 48.0, 40.0)
    wait(1s)
    expect tab.texts(css("aside h2")) == [slope]
  }
}

test "a tap doesn't hold off the mouse, and neither a click nor a key holds off a tap" {
  tab = open_touch_tab(1180, height: 750)
  match each("tap", "click", "key") {
    "tap" => {
      tap_to(tab, :leave_report)
      click_close_up(tab, 0.3, 4.4)
    }
    "click" => {
      tab.tap("Hail")
      for screen in ["Report", "Inspect"] { tab.click(screen) }
      tap_at(tab, :close_up, 0.3, 4.4)
    }
    else => {
      tab.tap("Measure")
      tab.press("escape")
      tap_at(tab, :close_up, 0.3, 4.4)
    }
  }

  expect tallies(tab) == "12 2 1"
}
