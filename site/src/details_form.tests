import test_tabs { BrowserTab, css, open_tab }
import ./helpers { open_backup, save_backup, set_term, start_gable }

with test_tabs

// The example's squares have 11, 1, 4, 9 and 6 hits.
test "new thresholds give every sampled slope its finding again" {
  tab = open_tab("/")
  tab.click("Repair from 3 hits, replace from 8")
  tab.type("Hits to repair", "6")
  tab.type("Hits to replace", "11")
  tab.click("Save")
  findings = tab.texts(css(".slopes small"))
  expect findings == ["Replace", "No action", "No action", "Repair", "Repair", "Unassessed"]
  expect tab.is_visible("Repair from 6 hits, replace from 11")
}

test "thresholds that are crossed, missing or zero aren't saved" {
  tab = open_tab("/")
  tab.click(css("#terms"))
  tab.type("Hits to repair", "9")
  tab.click("Save")
  expect tab.is_visible("The threshold to repair can't be above the one to replace.")
  tab.type("Hits to repair", "")
  tab.click("Save")
  expect tab.is_visible("Enter both of the insurer's thresholds.")
  tab.type("Hits to repair", "0")
  tab.click("Save")
  tab.click("Cancel")
  expect tab.is_disabled("Undo")
}

test "a form that's abandoned starts over" {
  tab = open_tab("/")
  tab.click(css("#terms"))
  tab.type("Hits to replace", "20")
  tab.press("escape")
  tab.click(css("#terms"))
  expect tab.value("Hits to replace") == "8"
}

test "saving the form untouched changes nothing" {
  tab = open_tab("/")
  tab.click(css("#terms"))
  tab.click("Save")
  expect tab.count(css("dialog")) == 0 and tab.is_disabled("Undo")
}

test "a blank date, threshold or waste is asked for" {
  (field, message) = each(
    ("Inspected on", "Enter the date of the inspection."),
    ("Hits to replace", "Enter both of the insurer's thresholds."),
    ("Waste, %", "Enter the waste, even if it's 0."),
  )
  tab = open_tab("/")
  tab.click(css("#terms"))
  tab.type(field, "")
  tab.click("Save")
  expect tab.texts(css("dialog .alert")) == [message]
}

test "a blank insurer and claim number are left out of the report, and the terms can be copied" {
  tab = open_tab("/")
  tab.click(css("#terms"))
  for field in ["Insurer", "Claim number"] { tab.type(field, "") }
  for step in ["Save", "Report"] { tab.click(step) }
  expect tab.texts(css(".facts dt")) == ["Inspected", "Thresholds"]
  tab.click("New roof")
  expect tab.texts(css(".earlier button")) == ["Use Unnamed insurer: 3 / 8 / 12%"]
}

test "the largest threshold, and the first and last dates, survive a reload" {
  date = each("1000-01-01", "9999-12-31")
  tab = open_tab("/")
  tab.click(css("#terms"))
  tab.type("Hits to replace", "{Int.max_value()}")
  tab.type("Inspected on", date)
  tab.click("Save")
  tab.reload()
  for screen in ["Report", "All roofs", "Inspect"] { tab.click(screen) }
  expect tab.is_visible("Repair · 11 hits")
  tab.click(css("#terms"))
  expect tab.value("Hits to replace") == "{Int.max_value()}" and tab.value("Inspected on") == date
}

test "a half-typed year, half a hit or too much waste isn't saved" {
  (field, text) =
    each(("Inspected on", "0001-01-01"), ("Hits to replace", "8.5"), ("Waste, %", "101"))
  tab = open_tab("/")
  tab.click(css("#terms"))
  tab.type(field, text)
  tab.click("Save")
  tab.click("Cancel")
  expect tab.is_disabled("Undo")
}

test "a form that was left open doesn't put back thresholds that another tab has changed" {
  first = open_tab("/")
  second = open_tab("/")
  first.click(css("#terms"))
  second.click(css("#terms"))
  second.type("Hits to replace", "12")
  second.click("Save")
  first.type("Claim number", "HX-1")
  first.click("Save")
  expect second.texts(css("#terms")) == ["Repair from 3 hits, replace from 12"]
}

// Each field, with something for each of two tabs to type in it.
const edits = [
  ("Address", "1 Ash St", "2 Ash St"),
  ("Claim number", "HX-1", "HX-2"),
  ("Inspected on", "2027-02-01", "2027-02-02"),
  ("Insurer", "First Mutual", "Second Mutual"),
  ("Hits to repair", "1", "2"),
  ("Hits to replace", "11", "12"),
  ("Waste, %", "21", "22"),
  ("Whole roof from, %", "51", "52"),
]

test "with the form open in two tabs, each field ends up as it was last typed and saved" {
  set_time_limit(120s)
  (late_field, late_text, _) = edits[each(0..edits.size)]
  first = open_tab("/")
  second = open_tab("/")
  first.click(css("#terms"))
  first.type(late_field, late_text)
  second.click(css("#terms"))
  for (field, _, early_text) in edits { second.type(field, early_text) }
  second.click("Save")
  first.click("Save")
  second.click(css("#terms"))
  for (field, _, early_text) in edits {
    expect second.value(field) == if field == late_field { late_text } else { early_text }
  }
}

fn term(tab: BrowserTab) -> Text {
  tab.click(css("#terms"))
  shown = tab.value("Whole roof from, %")
  tab.click("Cancel")
  shown
}

test "the term for a whole roof starts blank, and takes 1, 100 or a blank again" {
  tab = open_tab("/")
  start_gable(tab, "9 Elm St")
  expect term(tab) == ""
  for (typed, kept) in [("100", "100"), (" 1 ", "1"), (" ", "")] {
    set_term(tab, typed)
    expect term(tab) == kept
  }

  tab.click("Undo")
  tab.reload()
  expect term(tab) == "1"
}

test "any other term is refused with the reason, and the old one stays" {
  tab = open_tab("/")
  set_term(tab, "50")
  for typed in ["0", "101", "50.5", "half", "-50", "5 0", "50%", "1e2", "99999999999999999999"] {
    set_term(tab, typed)
    expect tab.texts(css("dialog .alert"))
      == ["“Whole roof from” has to be a whole number from 1 to 100, or blank."]
    tab.click("Cancel")
    expect term(tab) == "50"
  }
}

test "a new roof's mistyped term isn't taken for a blank, even after a click elsewhere" {
  tab = open_tab("/")
  tab.click("New roof")
  tab.type("Address", "9 Elm St")
  tab.click("Use Example Mutual: 3 / 8 / 12%")
  tab.type("Whole roof from, %", "half")
  tab.click("Hip")
  tab.click("Start inspecting")
  expect tab.value("Whole roof from, %") == "half" and tab.count(css("dialog .alert")) == 1
}

test "the term is copied with an earlier roof's others, and so is its being blank" {
  tab = open_tab("/")
  start_gable(tab, "9 Elm St")
  set_term(tab, "50")
  tab.click("New roof")
  tab.type("Address", "11 Elm St")
  tab.click("Use Plains Mutual: 1 / 2 / 10% / whole roof from 50%")
  tab.click("Start inspecting")
  expect tab.texts(css("h1")) == ["11 Elm St"] and term(tab) == "50"
  tab.click(css("#terms"))
  tab.click("Use Example Mutual: 3 / 8 / 12%")
  tab.click("Save")
  expect term(tab) == ""
}

test "a backup is refused once a term in it is edited to one that the form would refuse" {
  tab = open_tab("/")
  set_term(tab, "100")
  backup = save_backup(tab)
  edited = each("101", "0", "50.5", `"half"`)
  open_backup(tab, backup.replace(`"whole_roof_from":100`, `"whole_roof_from":` + edited))
  expect tab.is_visible("That file isn't a Hail Marks backup, or it's damaged.")
  open_backup(tab, backup)
  expect tab.is_visible("0 roofs added, and 1 already here.")
}
