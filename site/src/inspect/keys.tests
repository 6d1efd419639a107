// The keys for the tools, Undo and Redo, just after a field has been used.
import test_tabs { BrowserTab, css, open_tab }
import ../helpers {
  callout, click_close_up, count_hits, enter_pitch, notices, order, set_term, start_roof, tallies,
}

with test_tabs

fn click_free_spot(tab: BrowserTab) { click_close_up(tab, 0.3, 4.4) }

fn tool(tab: BrowserTab) -> Text { tab.name_of(css(".tools [aria-pressed=true]")) }

test "after a front is chosen, F pins foot damage and leaves the front alone" {
  tab = open_tab("/")
  tab.type("Front", "east")
  tab.press("f")
  click_free_spot(tab)
  expect tab.value("Front") == "east" and tab.texts(css("aside h2")) == ["West slope"]
  expect tallies(tab) == "11 2 2"
}

test "wear that's pinned after a front is chosen doesn't order a whole roof" {
  tab = open_tab("/")
  start_roof(tab, "Gable", ["40.5", "27.5"])
  count_hits(tab, "12", [1, 1])
  set_term(tab, "50")
  tab.type("Front", "east")
  tab.press("w")
  click_free_spot(tab)
  expect tallies(tab) == "1 1 0"
  tab.click("Report")
  expect order(tab) == "Spot repairs 16 shingles"
}

test "after Enter has taken a pitch, W pins wear" {
  tab = open_tab("/")
  enter_pitch(tab, "7")
  tab.press("w")
  click_free_spot(tab)
  expect callout(tab, 0) == "North · 7/12, Replace · 11 hits"
  expect tallies(tab) == "11 3 1" and notices(tab).is_empty()
}

test "after Enter has taken a pitch, Ctrl+Z takes back both the field and the slope" {
  tab = open_tab("/")
  enter_pitch(tab, "24")
  tab.press("ctrl+z")
  expect tab.value(css("#pitch")) == "6" and callout(tab, 0) == "North · 6/12, Replace · 11 hits"
}
