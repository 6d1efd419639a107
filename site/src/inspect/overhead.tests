import test_tabs { BrowserTab, css, open_tab, wait }
import ../helpers {
  callout, choose_slope, click_roof, enter_pitch, notices, pin_count, square, start_gable, tallies,
}

with test_tabs

test "a label chooses its slope, and no click that's off the shingles pins anything" {
  tab = open_tab("/")
  click_roof(tab, 81.0, 50.0)
  expect tab.texts(css("aside h2")) == ["Garage east slope"]

  // These are North's label, twice, and then the lawn.
  for (x, y) in [(48.0, 5.0), (48.0, 5.0), (10.0, 50.0)] {
    click_roof(tab, x, y)
    expect tab.texts(css("aside h2")) == ["North slope"] and notices(tab).is_empty()
  }

  // This is the chimney.
  click_roof(tab, 60.0, 20.0)
  expect notices(tab) == ["That spot isn't on this slope's shingles."]
  expect pin_count(tab) == 15 and tab.is_disabled("Undo")
}

test "a square waits for a pitch, and then lands where its preview was" {
  tab = open_tab("/")
  choose_slope(tab, "Garage east")
  click_roof(tab, 66.0, 48.0)
  expect tab.is_visible("Enter this slope's pitch first. The square's shape depends on it.")
  tab.click("9/12")
  tab.point_at(css(".roof"), 71.0, 54.0)
  expect square(tab, selector: ".preview") == "64.0 45.0 8.0 10.0"
  click_roof(tab, 71.0, 54.0)
  expect square(tab) == "64.0 45.0 8.0 10.0"
  expect callout(tab, 5) == "Garage east · 9/12, No action · 0 hits"
}

test "the arrow keys move a square" {
  tab = open_tab("/")
  tab.press_in(css(".handle"), "right")
  tab.press("shift+up")
  expect square(tab) == "37.5 12.4 10.0 8.9"
}

test "Undo goes back 200 steps, and no farther" {
  set_time_limit(120s)
  tab = open_tab("/")
  tab.focus(css(".handle"))
  for nudge in 0..201 {
    tab.press(if nudge % 2 == 0 { "shift+right" } else { "shift+left" })
  }

  for _ in 0..200 {
    expect tab.is_enabled("Undo")
    tab.click("Undo")
  }

  expect tab.is_disabled("Undo") and square(tab) == "37.1 12.5 10.0 8.9"
}

fn hail(tab: BrowserTab) -> Int { tallies(tab).cut(' ').0.to_int() else panic("it's a number") }

type Arrow = left | right | up | down

test "the page gives both counts just when an arrow key changes the hits" {
  set_time_limit(120s)
  tab = open_tab("/")
  arrow = each(Arrow.all)
  for _ in 0..6 {
    before = hail(tab)
    tab.press_in(css(".handle"), arrow.name)
    said = "The square now holds {hail(tab)} hits, and not {before}."
    expect notices(tab) == if hail(tab) == before { List<Text>() } else { [said] }
    wait(10s)
  }

  expect hail(tab) < 11
}

test "the adjuster is told when a pitch moves the square, and not otherwise" {
  tab = open_tab("/")
  enter_pitch(tab, "24")
  expect notices(tab).is_empty()
  choose_slope(tab, "West")
  enter_pitch(tab, "0")
  expect tab.is_visible("The square has moved to stay on this slope.")
}

// The chimney is 8.5 ft from the eave. From above, a square is 8.32 ft deep at 8/12, and 8.48 at
// 7.5/12.
test "a square that only just fits behind the chimney stays there, with its pins" {
  tab = open_tab("/")
  start_gable(tab, "9 Elm St")
  tab.click("8/12")
  click_roof(tab, 70.0, 19.3)
  for x in [69.0, 72.0] { click_roof(tab, x, 19.0) }
  tab.press_in(css(".handle"), "down")
  expect callout(tab, 0) == "North · 8/12, Replace · 2 hits"
  expect square(tab) == "65.0 15.2 10.0 8.3"
  enter_pitch(tab, "7.5")
  expect square(tab) == "65.0 15.0 10.0 8.5"
}

test "a slope whose square is removed is unassessed again" {
  tab = open_tab("/")
  tab.click("Remove square")
  expect callout(tab, 0) == "North · 6/12, Unassessed"
  tab.click("Place test square")
  expect square(tab) == "43.0 12.5 10.0 8.9"
}
