import test_tabs { css, open_tab }
import ../helpers { callout, choose_slope, click_roof, enter_pitch }

with test_tabs

test "a pitch gives the true area, but doesn't assess the slope" {
  tab = open_tab("/")
  click_roof(tab, 66.0, 48.0)
  expect tab.texts(css(".areas > *")) == ["240 sq ft from above"]
  tab.click("9/12")
  expect tab.texts(css(".areas > *")) == ["240 sq ft from above", "300 sq ft true area"]
  expect tab.texts(css(".section text")) == ["10 ft at 37°", "8.00 ft from above"]
  tab.reload()
  expect callout(tab, 5) == "Garage east · 9/12, Unassessed"
}

test "a pitch that's mistyped, or cleared under a square, changes nothing" {
  tab = open_tab("/")
  enter_pitch(tab, each("25", "-1", "steep", ""))
  expect callout(tab, 0) == "North · 6/12, Replace · 11 hits"
  expect tab.is_disabled("Undo") and tab.value(css("#pitch")) == "6"
}

test "a pitch that's typed and left goes to its own slope, and not to the next one" {
  tab = open_tab("/")
  tab.type(css("#pitch"), "4.5")
  if each(true, false) { choose_slope(tab, "East") } else { click_roof(tab, 78.0, 15.0) }
  expect callout(tab, 0) == "North · 4.5/12, Replace · 11 hits"
  expect callout(tab, 1) == "East · 6/12, No action · 1 hit"
}

test "a change can be undone and redone" {
  tab = open_tab("/")
  enter_pitch(tab, "4/12")
  tab.click("Undo")
  expect callout(tab, 0) == "North · 6/12, Replace · 11 hits"
  tab.click("Redo")
  expect callout(tab, 0) == "North · 4/12, Replace · 11 hits"
}

test "Undo and Redo retrace several changes, and a refused one isn't a step" {
  tab = open_tab("/")
  enter_pitch(tab, "4")
  tab.click("Clear pins")
  enter_pitch(tab, "")
  tab.click("Remove square")
  states = [
    "North · 6/12, Replace · 11 hits",
    "North · 4/12, Replace · 11 hits",
    "North · 4/12, No action · 0 hits",
    "North · 4/12, Unassessed",
  ]
  for state in reverse states[..3] {
    tab.click("Undo")
    expect callout(tab, 0) == state
  }

  expect tab.is_disabled("Undo")
  for state in states[1..] {
    tab.click("Redo")
    expect callout(tab, 0) == state
  }

  expect tab.is_disabled("Redo")
}

test "two tabs keep each other's work, and Undo can't erase it" {
  first = open_tab("/")
  second = open_tab("/")
  enter_pitch(first, "4")
  choose_slope(second, "East")
  enter_pitch(second, "5")
  expect callout(first, 1) == "East · 5/12, No action · 1 hit"
  expect callout(second, 0) == "North · 4/12, Replace · 11 hits"
  expect first.is_disabled("Undo")
}

test "one click both leaves the pitch's field and places the square" {
  tab = open_tab("/")
  choose_slope(tab, "Garage east")
  tab.type(css("#pitch"), "7")
  button = tab.bounding_box("Place test square")
  tab.hover("Place test square")
  tab.pointer_down()

  // A pressed button shrinks a little around its middle.
  pressed = tab.bounding_box("Place test square")
  expect (pressed.y + pressed.height / 2.0).round() == (button.y + button.height / 2.0).round()
  tab.pointer_up()
  expect callout(tab, 5) == "Garage east · 7/12, No action · 0 hits"
}
