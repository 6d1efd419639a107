import json
import test_tabs { css, open_tab }
import ../helpers { callout, choose_slope, example_address, start_gable }
import ../rules/samples { at, inspected }
import ../rules/saved { SavedRoof }

with test_tabs

test "each roof is listed with its findings, and keeps its own thresholds" {
  tab = open_tab("/")
  for slope in ["East", "West"] {
    choose_slope(tab, slope)
    tab.click("Remove square")
  }

  start_gable(tab, "9 Elm St")
  tab.reload()
  tab.click("All roofs")
  expect tab.texts(css("tbody tr")) == [
    "{example_address} HX-20417 Example Mutual Mar 1, 2027 1 2 3",
    "9 Elm St Plains Mutual Mar 1, 2027 0 0 2",
  ]
  colored =
    ["replace", "repair", "unassessed"].map(name => tab.count(css("g[data-finding={name}]")))
  expect colored == [1, 2, 5]
  tab.click(example_address)
  expect callout(tab, 2) == "South · 6/12, Repair · 4 hits"
}

test "deleting asks first, and the example doesn't come back by itself" {
  tab = open_tab("/")
  tab.click("All roofs")
  tab.click("Delete {example_address}")
  tab.click("Cancel")
  expect tab.is_visible("1 roof")
  tab.click("Delete {example_address}")
  tab.click("Delete")
  tab.reload()
  expect tab.is_visible("0 roofs") and tab.is_disabled("Report")
  tab.click("Open the example")
  expect callout(tab, 0) == "North · 6/12, Replace · 11 hits"
}

test "deleting takes the roof that was named, and not the open one" {
  tab = open_tab("/")
  start_gable(tab, "9 Elm St")
  tab.click("All roofs")
  tab.click("Delete {example_address}")
  tab.click("Delete")
  tab.reload()
  tab.click("All roofs")
  expect tab.texts(css("tbody .open")) == ["9 Elm St"]
}

test "a tab whose roof is deleted elsewhere falls back to the list" {
  first = open_tab("/")
  second = open_tab("/")
  second.click("All roofs")
  second.click("Delete {example_address}")
  second.click("Delete")
  expect first.is_visible("0 roofs")
}

test "Undo's keys do nothing on the list" {
  tab = open_tab("/")
  tab.click("Clear pins")
  tab.click("All roofs")
  tab.press("ctrl+z")
  tab.click("Inspect")
  expect callout(tab, 0) == "North · 6/12, No action · 0 hits"
}

test "a damaged record is reported, and doesn't take the others with it" {
  tab = open_tab("/")
  tab.store_file("roofs/damaged", "not a roof".bytes)
  tab.reload()
  tab.click("All roofs")
  expect tab.is_visible("1 roof") and tab.is_visible("1 saved roof couldn't be read.")
}

test "a record that reads but breaks a rule is reported too, and is left as it was" {
  var saved = SavedRoof.of(inspected(:cross_gable, [9]))
  saved.slopes[0].center = at(56.0, 16.0)
  tab = open_tab("/")
  tab.store_file("roofs/on-a-skylight", json.encode(saved).bytes)
  tab.reload()
  tab.click("Clear pins")
  tab.click("All roofs")
  expect tab.is_visible("1 roof") and tab.is_visible("1 saved roof couldn't be read.")
  expect tab.stored_file("roofs/on-a-skylight")?.text() == json.encode(saved)
}
