// Correcting the pitch of a slope whose square has already been counted.
import test_tabs { BrowserTab, css, open_tab }
import ../helpers {
  callout, choose_slope, click_close_up, click_roof, enter_pitch, example_address, notices,
  open_backup, pin_count, pinned_at, save_backup, start_gable, start_roof, tallies,
}

with test_tabs

// Where each pin is in the close-up.
fn places(tab: BrowserTab) -> List<(F64, F64)> {
  List.filled_by(pin_count(tab), index => pinned_at(tab, index))
}

fn expect_places(tab: BrowserTab, wanted: [(F64, F64)]) {
  found = places(tab)
  expect found.size == wanted.size
  for index, (east, south) in wanted {
    expect (found[index].0 - east).hypot(found[index].1 - south) <= 0.01
  }
}

// The gable's South slope, whose eave is at y = 45, with a square near x = 48 and hail in it.
fn counted_gable(pitch: Str, y: F64, hail: [(F64, F64)]) -> BrowserTab {
  tab = open_tab("/")
  start_gable(tab, "9 Elm St")
  choose_slope(tab, "South")
  enter_pitch(tab, pitch)
  click_roof(tab, 48.0, y)
  for (east, south) in hail { click_close_up(tab, east, south) }
  tab
}

test "the example's West slope is still replaced when its pitch is corrected" {
  tab = open_tab("/")
  choose_slope(tab, "West")
  enter_pitch(tab, "12")
  expect callout(tab, 3) == "West · 12/12, Replace · 9 hits"
}

test "a steeper pitch keeps each pin at its place in the close-up" {
  tab = open_tab("/")
  choose_slope(tab, "Garage east")
  tab.click("6/12")
  tab.click("Place test square")
  hail = [
    (-4.7, 1.0), (4.6, -2.0), (0.0, 0.0), (1.0, 1.0), (2.0, 2.0), (-1.0, -1.0), (-2.0, -2.0),
    (0.0, 3.0),
  ]
  for (east, south) in hail { click_close_up(tab, east, south) }
  before = places(tab)
  enter_pitch(tab, "9")
  expect callout(tab, 5) == "Garage east · 9/12, Replace · 8 hits"
  expect tab.is_visible("300 sq ft true area")
  expect_places(tab, before)
}

fn expect_north_as_counted(tab: BrowserTab, pitch: Str) {
  expect callout(tab, 0) == "North · {pitch}/12, Replace · 11 hits"
  expect tallies(tab) == "11 2 1" and tab.count(css("#close-up .pin.outside")) == 1
}

test "the tallies last through the steepest pitch, the flattest, and back" {
  tab = open_tab("/")
  before = places(tab)
  for pitch in ["24", "0", "6"] {
    enter_pitch(tab, pitch)
    expect_north_as_counted(tab, pitch)
    expect_places(tab, before)
  }
}

test "a corrected slope is the same after a reload, and from a backup" {
  tab = open_tab("/")
  enter_pitch(tab, "24")
  corrected = places(tab)
  if each("reload", "backup") == "reload" {
    tab.reload()
  } else {
    backup = save_backup(tab)
    tab.click("Delete {example_address}")
    tab.click("Delete")
    open_backup(tab, backup)
    tab.click(example_address)
  }

  expect_north_as_counted(tab, "24")
  expect tab.is_visible("1,717 sq ft true area") and places(tab) == corrected
}

test "a square that has to slide takes its pins along, and pulls in none from outside" {
  tab = counted_gable("12", 44.5, [(0.0, 4.9), (0.0, -5.5)])
  before = places(tab)
  enter_pitch(tab, "0")
  expect notices(tab) == ["The square has moved to stay on this slope."]
  expect tab.attribute(css(".handle"), "y") == "34.999"
  expect callout(tab, 1) == "South · 0/12, Repair · 1 hit"
  expect tab.count(css("#close-up .pin.outside")) == 1
  expect_places(tab, before)
}

test "an outside pin that would be past the eave is removed, until one Undo" {
  tab = counted_gable("12", 40.0, [(0.0, 0.0), (0.0, 6.0)])
  before = places(tab)
  enter_pitch(tab, "4")
  expect notices(tab)
    == ["1 pin was removed for landing off this slope's shingles, outside the square."]
  expect callout(tab, 1) == "South · 4/12, Repair · 1 hit"
  expect_places(tab, before[..1])
  tab.click("Undo")
  expect callout(tab, 1) == "South · 12/12, Repair · 1 hit" and places(tab) == before
}

test "two near hits are still two at the steepest pitch, and their roof opens again" {
  tab = counted_gable("0", 37.5, [(0.0, 0.0), (0.0, 0.3)])
  before = places(tab)
  enter_pitch(tab, "24")
  tab.reload()
  choose_slope(tab, "South")
  expect callout(tab, 1) == "South · 24/12, Replace · 2 hits"
  expect_places(tab, before)
  tab.click("All roofs")
  expect tab.is_visible("2 roofs") and tab.count(css(".alert")) == 0
}

// These pins were 0.3 ft apart at 24/12, and are 0.13 ft apart at 0/12.
test "a correction that would bring two pins too close is refused, and isn't a step of Undo" {
  tab = open_old_gable(`{"pitch":0.0,` + two_hail_pins(22_500, 22_634) + `}`)
  tab.click("Place test square")
  before = places(tab)
  enter_pitch(tab, "12")
  expect notices(tab)
    == ["At that pitch, two pins would be too close to tell apart. Erase one first."]
  expect callout(tab, 0) == "North · 0/12, Replace · 2 hits" and places(tab) == before
  expect tab.value(css("#pitch")) == "0"
  tab.click("Undo")
  expect callout(tab, 0) == "North · 0/12, Unassessed"
}

test "Undo and Redo put back the record exactly, after a square has slid" {
  tab = open_tab("/")
  record = "roofs/{tab.stored(:local, "last-opened")?.replace(`"`, "") else ""}"
  counted = tab.stored_file(record)?.text() else panic("the example is saved")
  choose_slope(tab, "West")
  enter_pitch(tab, "0")
  expect notices(tab) == ["The square has moved to stay on this slope."]
  corrected = tab.stored_file(record)?.text()
  tab.click("Undo")
  expect tab.stored_file(record)?.text() == counted and tab.is_disabled("Undo")
  tab.click("Redo")
  expect tab.stored_file(record)?.text() == corrected and corrected != counted
}

const needs_square =
  "Another pitch could change the count. Put the square back or clear the pins first."

test "with its square off, a slope that has pins keeps its pitch, and so its hits" {
  set_time_limit(120s)
  tab = open_tab("/")
  start_roof(tab, "Gable", ["40", "30"])
  enter_pitch(tab, "4")
  tab.click("Place test square")
  for south in [-4.5, 4.5] { click_close_up(tab, 0.0, south) }
  tab.click("Remove square")
  for pitch in ["9", "", "9/12"] {
    if pitch == "9/12" { tab.click(pitch) } else { enter_pitch(tab, pitch) }
    expect callout(tab, 0) == "North · 4/12, Unassessed" and tab.value(css("#pitch")) == "4"
    expect notices(tab) == [needs_square]
    tab.click("Dismiss")
  }

  // The last step is still the square's removal.
  tab.click("Undo")
  expect callout(tab, 0) == "North · 4/12, Replace · 2 hits"
  tab.click("Redo")

  tab.click("Place test square")
  enter_pitch(tab, "9")
  expect callout(tab, 0) == "North · 9/12, Replace · 2 hits"
  for step in ["Remove square", "Clear pins"] { tab.click(step) }
  enter_pitch(tab, "6")
  expect callout(tab, 0) == "North · 6/12, Unassessed" and notices(tab).is_empty()
}

// A gable whose North is recorded like this, as the page wrote it when any pitch could be entered
// with the square off.
fn open_old_gable(north: Str) -> BrowserTab {
  terms = `{"insurer":"Plains Mutual","thresholds":{"repair_from":1,"replace_from":2},"waste":10}`
  details = `{"address":"9 Elm St","claim_number":"","inspected_on":"2027-03-01","terms":` + terms
  tab = open_tab("/")
  open_backup(
    tab,
    `{"roofs":[{"details":` + details + `},"plan":"gable","slopes":[` + north + `,{"pins":[]}]}]}`,
  )
  for target in ["Dismiss", "9 Elm St"] { tab.click(target) }
  tab
}

fn two_hail_pins(first_y: Int, second_y: Int) -> Text {
  pins = [first_y, second_y].map(y => `{"at":{"x":48000,"y":` + "{y}" + `},"cause":"hail"}`)
  `"pins":[` + pins.join(",") + "]"
}

test "an old backup's slope with pins, no square and no pitch can be given a pitch" {
  tab = open_old_gable(`{` + two_hail_pins(21_000, 24_000) + `}`)
  expect callout(tab, 0) == "North, Unassessed" and tab.count(css(".roof .pin")) == 2
  enter_pitch(tab, "6")
  expect callout(tab, 0) == "North · 6/12, Unassessed" and notices(tab).is_empty()
  tab.click("Place test square")
  expect callout(tab, 0) == "North · 6/12, Replace · 2 hits"
}
