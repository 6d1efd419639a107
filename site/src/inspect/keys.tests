// The keys for the tools, Undo and Redo, just after a field has been used.
import test_tabs { BrowserTab, css, open_tab }
import ../helpers {
  callout, click_close_up, count_hits, enter_pitch, notices, order, set_term, start_roof, tallies,
}

with test_tabs

fn click_free_spot(tab: BrowserTab) { click_close_up(tab, 0.3, 4.4) }

fn tool(tab: BrowserTab) -> Text { tab.name_of(css(".tools [aria-pressed=true]")) }

test "after a front is chosen, F pins foot damage and leaves the front alone" {
  tab = open_tab("/")
  tab.type("Front", "east")
  tab.press("f")
  click_free_spot(tab)
  expect tab.value("Front") == "east" and tab.texts(css("aside h2")) == ["West slope"]
  expect tallies(tab) == "11 2 2"
}

test "wear that's pinned after a front is chosen doesn't order a whole roof" {
  tab = open_tab("/")
  start_roof(tab, "Gable", ["40.5", "27.5"])
  count_hits(tab, "12", [1, 1])
  set_term(tab, "50")
  tab.type("Front", "east")
  tab.press("w")
  click_free_spot(tab)
  expect tallies(tab) == "1 1 0"
  tab.click("Report")
  expect order(tab) == "Spot repairs 16 shingles"
}

test "after Enter has taken a pitch, W pins wear" {
  tab = open_tab("/")
  enter_pitch(tab, "7")
  tab.press("w")
  click_free_spot(tab)
  expect callout(tab, 0) == "North · 7/12, Replace · 11 hits"
  expect tallies(tab) == "11 3 1" and notices(tab).is_empty()
}

test "after Enter has taken a pitch, Ctrl+Z takes back both the field and the slope" {
  tab = open_tab("/")
  enter_pitch(tab, "24")
  tab.press("ctrl+z")
  expect tab.value(css("#pitch")) == "6" and callout(tab, 0) == "North · 6/12, Replace · 11 hits"
}

// The last two changes have to be a pin each, on the example's North.
fn expect_keys_to_work(tab: BrowserTab) {
  fields = [tab.value("Front"), tab.value(css("#pitch"))]
  for (key, chosen) in [("w", "Wear"), ("f", "Foot damage"), ("e", "Eraser"), ("h", "Hail")] {
    tab.press(key)
    expect tool(tab) == chosen
  }

  for (key, counted) in [("shift+f", "13 2 1"), ("ctrl+z", "12 2 1"), ("ctrl+shift+z", "13 2 1")] {
    tab.press(key)
    expect tallies(tab) == counted and [tab.value("Front"), tab.value(css("#pitch"))] == fields
  }
}

// Tab finds the controls, so one that's added later is tried too.
test "the keys work from every control on Inspect, and from the pitch's field after Enter" {
  set_time_limit(120s)
  tab = open_tab("/")
  tab.type("Front", "east")
  for _ in 0..2 {
    tab.press_in(css("#close-up"), "right")
    tab.press("enter")
  }

  tab.focus("Inspect")
  for _ in 0..40 {
    if tab.is_focused(css("#pitch")) { tab.press("enter") }
    expect_keys_to_work(tab)
    if tab.is_focused("Remove square") { break }
    tab.press("tab")
  }

  expect tab.is_focused("Remove square")
}

test "whatever pitch Enter takes, a second Enter pins nothing, and the keys work" {
  tab = open_tab("/")
  enter_pitch(tab, each("6", "7.5", "9/12", "0"))
  for key in ["enter", "f"] { tab.press(key) }
  expect tallies(tab) == "11 2 1" and tool(tab) == "Foot damage"
}

test "the arrow keys go through every front" {
  tab = open_tab("/")
  tab.focus("Front")
  for (key, front) in [("up", "east"), ("up", "north"), ("end", "west"), ("up", "south")] {
    tab.press(key)
    expect tab.value("Front") == front and tab.is_focused("Front")
  }
}

test "letters in an unfinished pitch choose no tool, even after one was taken or refused" {
  tab = open_tab("/")
  for pitch in ["few", "7", "few"] { enter_pitch(tab, pitch) }
  expect notices(tab) == ["Enter a pitch from 0 to 24, such as 6 or 7.5."]
  tab.press("w")
  expect tool(tab) == "Hail" and callout(tab, 0) == "North · 7/12, Replace · 11 hits"
}

test "letters in a form choose no tool" {
  tab = open_tab("/")
  (form, field) = each((css("#terms"), "Insurer"), ("New roof", "Address"), ("Measure", "Length"))
  tab.click(form)
  tab.type(field, "few")
  tab.press_in("Cancel", "w")
  tab.click("Cancel")
  expect tool(tab) == "Hail"
}
