import json
import test_tabs { BrowserTab, css, open_tab }
import ../helpers { callout, save_backup }
import ../rules/measurements { Measurements }
import ../rules/samples { at, inspected }
import ../rules/saved { SavedRoof }

with test_tabs

fn readable() -> Text { json.encode(SavedRoof.of(inspected(:gable, [4]))) }

// The page would write neither its spaces nor its last field.
fn on_a_skylight() -> Text {
  var saved = SavedRoof.of(inspected(:cross_gable, [9]))
  saved.slopes[0].center = at(56.0, 16.0)
  json.encode(saved).replace(`"plan":`, `"note": "café",  "plan":`)
}

fn with_two_damaged() -> BrowserTab {
  tab = open_tab("/")
  tab.store_file("roofs/garbled", "not a roof".bytes)
  tab.store_file("roofs/skylight", on_a_skylight().bytes)
  tab.reload()
  tab.click("All roofs")
  expect tab.texts(css(".alert")) == ["2 saved roofs couldn't be read."]
  tab
}

fn stored(tab: BrowserTab, id: Str) -> Text? { tab.stored_file("roofs/{id}")?.text() }

test "the saved file has each damaged record as it's stored, and no other" {
  tab = with_two_damaged()
  tab.click("Save damaged records")
  [file] = tab.downloads() else panic("there's one file")
  expect file.name == "hail-marks-damaged-2027-03-01.txt"
  expect file.text()
    == "Record garbled, 10 bytes:\nnot a roof\n\n"
      + "Record skylight, {on_a_skylight().size} bytes:\n{on_a_skylight()}\n\n"
  expect stored(tab, "garbled") == "not a roof" and stored(tab, "skylight") == on_a_skylight()
}

test "a record that's empty or isn't text, under any key, is saved byte for byte and deleted" {
  bytes: List<u8> = each([], [0xff, 0, 0xfe], [0xef, 0xbb, 0xbf, 13, 10])
  id = each("plain", "a/b %2F")
  tab = open_tab("/")
  tab.store_file("roofs/{id}", bytes)
  tab.click("All roofs")
  tab.click("Save damaged records")
  expect tab.downloads()[0].body == concat(["Record {id}, {bytes.size} bytes:\n", bytes, "\n\n"])
  tab.click("Delete damaged records")
  tab.click("Delete")
  expect stored(tab, id) is none and tab.count(css(".alert")) == 0
}

test "deleting them asks first, ends the warning, and leaves the example as it was" {
  tab = with_two_damaged()
  before = save_backup(tab)
  tab.click("Delete damaged records")
  expect tab.is_visible("Delete 2 damaged records?")
  tab.click("Cancel")
  expect stored(tab, "garbled") == "not a roof" and stored(tab, "skylight") == on_a_skylight()
  expect tab.is_visible("2 saved roofs couldn't be read.")

  tab.click("Delete damaged records")
  tab.click("Delete")
  expect tab.count(css(".alert")) == 0 and not tab.is_visible("Save damaged records")
  tab.reload()
  expect callout(tab, 0) == "North · 6/12, Replace · 11 hits"
  tab.click("All roofs")
  expect tab.is_visible("1 roof") and tab.count(css(".alert")) == 0
  expect stored(tab, "garbled") is none and stored(tab, "skylight") is none
  tab.click("Save a backup")
  expect tab.downloads().last()?.text() == before
}

test "a record that another tab mends or damages while she's being asked isn't deleted" {
  (mended, other) = each(("garbled", "skylight"), ("skylight", "garbled"))
  tab = with_two_damaged()
  tab.click("Delete damaged records")
  tab.store_file("roofs/{mended}", readable().bytes)
  tab.store_file("roofs/later", "nor is this".bytes)
  tab.click("Delete")
  expect stored(tab, mended) == readable() and stored(tab, other) is none
  expect stored(tab, "later") == "nor is this"
  expect tab.is_visible("2 roofs") and tab.is_visible("1 saved roof couldn't be read.")
}

test "two tabs can both be deleting the damaged records" {
  first = with_two_damaged()
  second = open_tab("/")
  second.click("All roofs")
  for tab in [first, second] { tab.click("Delete damaged records") }
  first.click("Delete")
  second.click("Delete")
  for tab in [first, second] {
    expect tab.is_visible("1 roof") and tab.count(css(".alert")) == 0
  }
}

test "a record whose measurements would be refused is damaged" {
  var saved = SavedRoof.of(inspected(:hip, []))
  saved.measured = Measurements { length: 28, width: 30 }
  tab = open_tab("/")
  tab.store_file("roofs/wide", json.encode(saved).bytes)
  tab.click("All roofs")
  expect tab.is_visible("1 roof") and tab.is_visible("1 saved roof couldn't be read.")
}
