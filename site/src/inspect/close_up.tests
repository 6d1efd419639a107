import test_tabs { css, open_tab }
import ../helpers {
  choose_slope, click_close_up, drag, enter_pitch, feet_per_pixel, pin_count, pinned_at,
  start_gable, tallies,
}

with test_tabs

// The square's center is at (48, 22.5), and 4.5 ft down a 9/12 slope looks like 3.6.
test "a click in the close-up pins the matching spot on the drawing" {
  tab = open_tab("/")
  start_gable(tab, "9 Elm St")
  tab.click("9/12")
  tab.click("Place test square")
  click_close_up(tab, 3.0, -4.5)
  transform = tab.attribute(css(".roof .pin"), "transform") else panic("a pin has a transform")
  (place, _) = transform.cut(')')
  feet =
    place.replace("translate(", "").words().list().map(it => it.to_float()?.to_fixed(1) else "")
  expect feet == ["51.0", "18.9"]
}

test "a square can be pinned from the keyboard" {
  tab = open_tab("/")
  choose_slope(tab, "Garage east")
  tab.click("9/12")
  tab.press_in("Place test square", "enter")
  for key in ["right", "right", "up", "enter", "enter"] { tab.press(key) }
  expect tallies(tab) == "1 0 0"
  expect tab.attribute(css("#close-up .pin"), "transform") == "translate(1 -0.5) scale(0.25)"
}

test "the keyboard reaches 1.5 ft past the line, and a pin on the line counts" {
  tab = open_tab("/")
  tab.focus(css("#close-up"))
  for (arrow, presses, east, counted) in [
    ("right", 20, 6.5, "11 2 1"), ("left", 3, 5.0, "12 2 1"),
  ] {
    pins = pin_count(tab)
    for _ in 0..presses { tab.press(arrow) }
    tab.press("space")
    expect pin_count(tab) == pins + 1 and pinned_at(tab, pins) == (east, 0.0)
    expect tallies(tab) == counted
  }
}

// A screen reader may send one.
test "a click that comes with no press pins in the close-up, and not on the drawing" {
  tab = open_tab("/")
  drag(tab, :close_up, [(2.2, 1.4), (3.2, 1.4)])
  tab.fire_event(css(".handle"), "click")
  expect pin_count(tab) == 15
  tab.fire_event(css("#close-up"), "click")
  expect pin_count(tab) == 16
}

test "the close-up stretches the roof as it does the pins" {
  tab = open_tab("/")
  choose_slope(tab, "West")
  enter_pitch(tab, "9")

  // From above, the slope is 16 by 32 ft, and the square's center is 5 ft from its eave.
  square = tab.bounding_box(css("#close-up .line"))
  slope = tab.bounding_box(css("#close-up .surface"))
  pixel = feet_per_pixel(tab, :close_up)
  to_center = square.x + square.width / 2.0 - slope.x
  feet = [slope.width, slope.height, to_center].map(pixels => (pixels * pixel).to_fixed(2))
  expect feet == ["20.00", "32.00", "6.25"]
}

test "the close-up says which way is downhill" {
  tab = open_tab("/")
  for (slope, arrow) in [("North", "↑"), ("East", "→"), ("South", "↓"), ("West", "←")] {
    choose_slope(tab, slope)
    expect tab.is_visible("{arrow} downhill")
  }
}
