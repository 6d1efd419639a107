import test_tabs { BrowserTab, css, open_tab }
import ../helpers {
  callout, choose_slope, click_close_up, click_roof, drag, enter_pitch, feet_per_pixel, start_gable,
  tallies,
}

with test_tabs

// Its square is on a 9/12 slope that faces east, and runs from (62, 40) to (70, 50).
fn fresh_square() -> BrowserTab {
  tab = open_tab("/")
  choose_slope(tab, "Garage east")
  tab.click("9/12")
  click_roof(tab, 66.0, 45.0)
  tab
}

test "hail pins take a slope from no action to repair, and then to replace" {
  tab = fresh_square()
  var findings = List<Text>()
  for hit in 0..8 {
    click_close_up(tab, F64(hit) - 4.0, 1.0)
    findings.append(tab.texts(css("aside .finding")))
  }

  expect findings
    == List<Text>.filled(2, "No action") + List<Text>.filled(5, "Repair") + ["Replace"]
  expect tab.texts(css(".reason")) == ["8 hail hits: at least the 8 needed to replace."]
  expect tab.texts(css(".gauge b")) == ["8"]
}

test "wear, foot damage and hail outside the line aren't hits" {
  tab = fresh_square()
  click_close_up(tab, 4.8, 0.0)
  click_close_up(tab, 5.2, 2.0)
  tab.click("Wear")
  for x in [1.0, 2.0, 3.0] { click_close_up(tab, x, -2.0) }
  tab.press("f")
  for x in [1.0, 2.0] { click_close_up(tab, x, 3.0) }
  expect tallies(tab) == "1 3 2"
  expect tab.texts(css(".reason"))
    == ["1 hail hit: under the 3 needed to repair. 1 pin is outside, and not counted."]
}

test "on the drawing, the square ends sooner up the slope than along the eave" {
  tab = fresh_square()
  click_roof(tab, 66.0, 49.5)
  click_roof(tab, 70.5, 45.0)
  expect callout(tab, 5) == "Garage east · 9/12, No action · 1 hit"
  expect tab.count(css("#close-up .pin.outside")) == 1
}

// The square's center is at (48, 22.5), and 4.5 ft down a 9/12 slope looks like 3.6.
test "a click in the close-up pins the matching spot on the drawing" {
  tab = open_tab("/")
  start_gable(tab, "9 Elm St")
  tab.click("9/12")
  tab.click("Place test square")
  click_close_up(tab, 3.0, -4.5)
  transform = tab.attribute(css(".roof .pin"), "transform") else panic("a pin has a transform")
  (place, _) = transform.cut(')')
  feet =
    place.replace("translate(", "").words().list().map(it => it.to_float()?.to_fixed(1) else "")
  expect feet == ["51.0", "18.9"]
}

test "each tool has its key" {
  tab = open_tab("/")
  for (key, tool) in [("w", "Wear"), ("f", "Foot damage"), ("e", "Eraser"), ("h", "Hail")] {
    tab.press_in(css("#close-up"), key)
    expect tab.name_of(css(".tools [aria-pressed=true]")) == tool
  }
}

test "a pin can be relabeled, erased and brought back" {
  tab = fresh_square()
  click_close_up(tab, 1.0, 1.0)
  tab.click("Wear")
  click_close_up(tab, 1.0, 1.0)
  expect tallies(tab) == "0 1 0"
  tab.click("Eraser")
  click_close_up(tab, 1.2, 1.2)
  expect tallies(tab) == "0 0 0"
  tab.press("ctrl+z")
  expect tallies(tab) == "0 1 0"
  tab.press("ctrl+shift+z")
  expect tallies(tab) == "0 0 0"
  tab.press("ctrl+z")
  tab.click("Clear pins")
  expect tallies(tab) == "0 0 0"
}

test "neither a double click that places a square nor a drag leaves a pin" {
  tab = fresh_square()
  tab.click("Remove square")
  tab.point_at(css(".roof"), 66.0, 45.0)
  tab.double_click(css(".roof"))
  drag(tab, :drawing, [(66.0, 43.0), (66.0, 46.0)])
  expect tab.count(css("#close-up .pin")) == 0 and tallies(tab) == "0 0 0"
}

test "a square can be pinned from the keyboard" {
  tab = open_tab("/")
  choose_slope(tab, "Garage east")
  tab.click("9/12")
  tab.press_in("Place test square", "enter")
  for key in ["right", "right", "up", "enter", "enter"] { tab.press(key) }
  expect tallies(tab) == "1 0 0"
  expect tab.attribute(css("#close-up .pin"), "transform") == "translate(1 -0.5) scale(0.25)"
}

test "a double click in the close-up pins one bruise, or erases one" {
  tab = fresh_square()
  tab.double_click(css("#close-up"))
  click_close_up(tab, 0.5, 0.0)
  expect tallies(tab) == "2 0 0"
  tab.click("Eraser")
  tab.double_click(css("#close-up"))
  expect tallies(tab) == "1 0 0"
}

test "a double click on the drawing pins one bruise, or erases one" {
  tab = fresh_square()
  click_roof(tab, 66.0, 45.5)
  for (tool, expected) in [("Hail", "2 0 0"), ("Eraser", "1 0 0")] {
    tab.click(tool)
    tab.point_at(css(".roof"), 66.0, 45.0)
    tab.double_click(css(".roof"))
    expect tallies(tab) == expected
  }
}

test "the gauge puts the thresholds and the hits on one scale" {
  tab = open_tab("/")
  gauge = tab.bounding_box(css(".gauge"))
  marker = tab.bounding_box(css(".gauge b"))
  starts = tab.bounding_boxes(css(".gauge span")).map(band => band.x)
  hits = (starts + [marker.x + marker.width / 2.0]).map(
    x => (12.0 * (x - gauge.x) / gauge.width).round()
  )
  expect hits == [0.0, 3.0, 8.0, 11.0]
}

test "the close-up stretches the roof as it does the pins" {
  tab = open_tab("/")
  choose_slope(tab, "West")
  enter_pitch(tab, "9")

  // From above, the slope is 16 by 32 ft, and the square's center is 5 ft from its eave.
  square = tab.bounding_box(css("#close-up .line"))
  slope = tab.bounding_box(css("#close-up .surface"))
  pixel = feet_per_pixel(tab, :close_up)
  to_center = square.x + square.width / 2.0 - slope.x
  feet = [slope.width, slope.height, to_center].map(pixels => (pixels * pixel).to_fixed(2))
  expect feet == ["20.00", "32.00", "6.25"]
}

test "the close-up says which way is downhill" {
  tab = open_tab("/")
  for (slope, arrow) in [("North", "↑"), ("East", "→"), ("South", "↓"), ("West", "←")] {
    choose_slope(tab, slope)
    expect tab.is_visible("{arrow} downhill")
  }
}
