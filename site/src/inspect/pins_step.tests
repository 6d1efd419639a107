import test_tabs { css, open_tab }
import ../helpers { callout, click_close_up, click_roof, fresh_square, tallies }

with test_tabs

test "hail pins take a slope from no action to repair, and then to replace" {
  tab = fresh_square()
  var findings = List<Text>()
  for hit in 0..8 {
    click_close_up(tab, F64(hit) - 4.0, 1.0)
    findings.append(tab.texts(css("aside .finding")))
  }

  expect findings
    == List<Text>.filled(2, "No action") + List<Text>.filled(5, "Repair") + ["Replace"]
  expect tab.texts(css(".reason")) == ["8 hail hits: at least the 8 needed to replace."]
  expect tab.texts(css(".gauge b")) == ["8"]
}

test "wear, foot damage and hail outside the line aren't hits" {
  tab = fresh_square()
  click_close_up(tab, 4.8, 0.0)
  click_close_up(tab, 5.2, 2.0)
  tab.click("Wear")
  for x in [1.0, 2.0, 3.0] { click_close_up(tab, x, -2.0) }
  tab.press("f")
  for x in [1.0, 2.0] { click_close_up(tab, x, 3.0) }
  expect tallies(tab) == "1 3 2"
  expect tab.texts(css(".reason"))
    == ["1 hail hit: under the 3 needed to repair. 1 pin is outside, and not counted."]
}

test "on the drawing, the square ends sooner up the slope than along the eave" {
  tab = fresh_square()
  click_roof(tab, 66.0, 49.5)
  click_roof(tab, 70.5, 45.0)
  expect callout(tab, 5) == "Garage east · 9/12, No action · 1 hit"
  expect tab.count(css("#close-up .pin.outside")) == 1
}

test "each tool has its key" {
  tab = open_tab("/")
  for (key, tool) in [("w", "Wear"), ("f", "Foot damage"), ("e", "Eraser"), ("h", "Hail")] {
    tab.press_in(css("#close-up"), key)
    expect tab.name_of(css(".tools [aria-pressed=true]")) == tool
  }
}

test "a pin can be relabeled, erased and brought back" {
  tab = fresh_square()
  click_close_up(tab, 1.0, 1.0)
  tab.click("Wear")
  click_close_up(tab, 1.0, 1.0)
  expect tallies(tab) == "0 1 0"
  tab.click("Eraser")
  click_close_up(tab, 1.2, 1.2)
  expect tallies(tab) == "0 0 0"
  tab.press("ctrl+z")
  expect tallies(tab) == "0 1 0"
  tab.press("ctrl+shift+z")
  expect tallies(tab) == "0 0 0"
  tab.press("ctrl+z")
  tab.click("Clear pins")
  expect tallies(tab) == "0 0 0"
}

test "the gauge puts the thresholds and the hits on one scale" {
  tab = open_tab("/")
  gauge = tab.bounding_box(css(".gauge"))
  marker = tab.bounding_box(css(".gauge b"))
  starts = tab.bounding_boxes(css(".gauge span")).map(band => band.x)
  hits = (starts + [marker.x + marker.width / 2.0]).map(
    x => (12.0 * (x - gauge.x) / gauge.width).round()
  )
  expect hits == [0.0, 3.0, 8.0, 11.0]
}
