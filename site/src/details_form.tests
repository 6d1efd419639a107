import test_tabs { css, open_tab }

with test_tabs

// The example's squares have 11, 1, 4, 9 and 6 hits.
test "new thresholds give every sampled slope its finding again" {
  tab = open_tab("/")
  tab.click("Repair from 3 hits, replace from 8")
  tab.type("Hits to repair", "6")
  tab.type("Hits to replace", "11")
  tab.click("Save")
  findings = tab.texts(css(".slopes small"))
  expect findings == ["Replace", "No action", "No action", "Repair", "Repair", "Unassessed"]
  expect tab.is_visible("Repair from 6 hits, replace from 11")
}

test "thresholds that are crossed, missing or zero aren't saved" {
  tab = open_tab("/")
  tab.click(css("#terms"))
  tab.type("Hits to repair", "9")
  tab.click("Save")
  expect tab.is_visible("The threshold to repair can't be above the one to replace.")
  tab.type("Hits to repair", "")
  tab.click("Save")
  expect tab.is_visible("Enter both of the insurer's thresholds.")
  tab.type("Hits to repair", "0")
  tab.click("Save")
  tab.click("Cancel")
  expect tab.is_disabled("Undo")
}

test "a form that's abandoned starts over" {
  tab = open_tab("/")
  tab.click(css("#terms"))
  tab.type("Hits to replace", "20")
  tab.press("escape")
  tab.click(css("#terms"))
  expect tab.value("Hits to replace") == "8"
}

test "saving the form untouched changes nothing" {
  tab = open_tab("/")
  tab.click(css("#terms"))
  tab.click("Save")
  expect tab.count(css("dialog")) == 0 and tab.is_disabled("Undo")
}
