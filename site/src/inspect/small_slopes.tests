import test_tabs { css, open_tab }
import ../helpers { choose_slope, click_roof, enter_pitch, notices, start_roof }

with test_tabs

// East has its corners at (59, 13), (59, 41) and (45, 27). These are by each, and in the middle.
const spots = [(58.7, 14.0), (58.7, 40.0), (45.8, 27.0), (54.0, 26.0)]

test "a click anywhere on a slope that only just has room places its square" {
  tab = open_tab("/")
  start_roof(tab, "Hip", ["40", "28"])
  choose_slope(tab, "East")
  enter_pitch(tab, "6")
  for (x, y) in spots {
    click_roof(tab, x, y)
    expect tab.texts(css(".slopes small"))[1] == "No action"
    tab.click("Remove square")
  }

  expect tab.is_visible("No test square yet")
}

test "a slope with no room stays unassessed and is said to be too small, until it's steeper" {
  tab = open_tab("/")
  start_roof(tab, "Hip", ["40", "27.8"])
  choose_slope(tab, "East")
  expect tab.is_visible("No test square yet")
  enter_pitch(tab, "6")
  for (x, y) in spots { click_roof(tab, x, y) }
  expect notices(tab).has("At that pitch, a test square doesn't fit on this slope.")
  tab.click("Place test square")
  expect tab.is_visible("Too small for a test square")
  tab.click("Report")
  expect tab.texts(css("#findings tbody tr"))[..2] == [
    "North — — — — — Unassessed No test square was placed.",
    "East 6/12 216 sq ft — — — Unassessed This slope is too small for a test square.",
  ]

  tab.click("Inspect")
  enter_pitch(tab, "7")
  click_roof(tab, 54.0, 26.0)
  tab.click("Report")
  expect tab.texts(css("#findings tbody tr"))[1].starts_with("East 7/12 224 sq ft 0 0 0 No action")
}

test "a slope that no pitch would help is said to be too small before it has one" {
  tab = open_tab("/")
  start_roof(tab, "Hip", ["12", "12"])
  expect tab.is_visible(
    "At any pitch, this slope is too small to hold 10 × 10 ft, so it stays unassessed."
  )
  expect tab.is_visible("The North slope is too small for a test square. Click another slope.")
}

test "a steeper pitch that's still being typed lets the button place a square" {
  tab = open_tab("/")
  start_roof(tab, "Hip", ["40", "27.8"])
  choose_slope(tab, "East")
  enter_pitch(tab, "6")
  tab.type(css("#pitch"), "7")
  tab.point_at("Place test square", 20.0, 10.0)
  tab.pointer_down()
  tab.pointer_up()
  expect tab.texts(css(".slopes small"))[1] == "No action"
}
