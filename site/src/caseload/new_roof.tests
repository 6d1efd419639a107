import test_tabs { css, open_tab }
import ../helpers { callout, choose_slope, enter_pitch, start_gable, type_size }

with test_tabs

test "a new roof is unassessed throughout, and needs no materials" {
  tab = open_tab("/")
  choose_slope(tab, "Garage east")
  start_gable(tab, "9 Elm St")
  expect tab.is_visible("9 Elm St") and tab.is_visible("North slope")
  expect tab.texts(css(".slopes small")) == ["Unassessed", "Unassessed"]
  tab.click("Report")
  expect tab.is_visible("No slope has been found to need repair or replacement.")
  expect tab.is_visible("These quantities leave out what's unassessed: North, South.")
}

test "thresholds are never assumed, but an earlier roof's can be copied" {
  tab = open_tab("/")
  tab.click("New roof")
  expect ["Hits to repair", "Hits to replace", "Waste, %"].map(it => tab.value(it))
    == ["", "", "10"]
  tab.click("Start inspecting")
  expect tab.is_visible("Enter the roof's address.")
  tab.type("Address", "9 Elm St")
  expect tab.is_visible("Enter both of the insurer's thresholds.")
  tab.click("Use Example Mutual: 3 / 8 / 12%")
  tab.click("Cross gable")
  tab.click("Start inspecting")
  expect tab.is_visible("Repair from 3 hits, replace from 8")
  expect tab.texts(css(".slopes strong")) == ["North", "South", "Wing west", "Wing east"]
}

test "the form says nothing until it's sent, and then gives each mistake in turn as she types" {
  tab = open_tab("/")
  tab.click("New roof")
  type_size(tab, ["11", "30"])
  alert = css("dialog .alert")
  expect tab.count(alert) == 0
  tab.click("Start inspecting")
  expect tab.texts(alert) == ["Enter the roof's address."]
  tab.type("Address", "9 Elm St")
  expect tab.texts(alert) == ["Enter both of the insurer's thresholds."]
  tab.click("Use Example Mutual: 3 / 8 / 12%")
  expect tab.texts(alert) == ["The length has to be from 12 to 120 ft."]
  tab.type("Length", "12")
  expect tab.count(alert) == 0
}

test "a form that's abandoned starts over, but on the drawing that was last chosen" {
  tab = open_tab("/")
  tab.click("New roof")
  tab.type("Claim number", "HX-1")
  for step in ["Cross gable", "Start inspecting", "Cancel", "New roof"] { tab.click(step) }
  expect tab.value("Claim number") == "" and tab.count(css("dialog .alert")) == 0
  expect tab.name_of(css(".plans [aria-pressed=true]")) == "Cross gable"
}

test "terms are copied whole, and changing the copy leaves the first roof's alone" {
  tab = open_tab("/")
  tab.click("New roof")
  tab.type("Address", "9 Elm St")
  tab.click("Use Example Mutual: 3 / 8 / 12%")
  tab.click("Start inspecting")
  tab.click(css("#terms"))
  expect tab.value("Insurer") == "Example Mutual" and tab.value("Waste, %") == "12"
  expect tab.count(css(".earlier button")) == 1
  tab.type("Hits to replace", "20")
  tab.click("Save")
  tab.click("New roof")
  expect tab.texts(css(".earlier button")).sorted()
    == ["Use Example Mutual: 3 / 20 / 12%", "Use Example Mutual: 3 / 8 / 12%"]
}

test "two tabs on different roofs each change only their own" {
  first = open_tab("/")
  second = open_tab("/")
  start_gable(second, "9 Elm St")
  enter_pitch(first, "4")
  enter_pitch(second, "5")
  expect callout(first, 0) == "North · 4/12, Replace · 11 hits"
  expect callout(second, 0) == "North · 5/12, Unassessed"
}

test "a pitch is shared only with the slopes that have none" {
  tab = open_tab("/")
  enter_pitch(tab, "4")
  tab.click("Remove square")
  tab.click("Use 4/12 for the 1 slope with no pitch")
  expect callout(tab, 5) == "Garage east · 4/12, Unassessed"
  expect callout(tab, 4) == "Garage west · 6/12, Repair · 6 hits"
}

test "Undo doesn't reach from one roof into another" {
  tab = open_tab("/")
  tab.click("Clear pins")
  start_gable(tab, "9 Elm St")
  expect tab.is_disabled("Undo")
}
