import test_tabs { BrowserTab, css, open_tab }
import ./helpers {
  callout, choose_slope, count_hits, enter_pitch, exported_cells, open_backup, order, save_backup,
  set_term, start_roof, type_size,
}

with test_tabs

// North has 1 hit and South 2, and each is 788 sq ft.
fn half_lost_gable() -> BrowserTab {
  tab = open_tab("/")
  start_roof(tab, "Gable", ["40.5", "27.5"])
  count_hits(tab, "12", [1, 2])
  set_term(tab, "50")
  tab
}

// What Inspect says of the share. The report has to say the same, and is left open.
fn share(tab: BrowserTab) -> Text {
  tab.click("Inspect")
  said = tab.texts(css("#share"))
  tab.click("Report")
  expect tab.texts(css("#share")) == said
  said.join("")
}

// The roof's row in All roofs, and then what the CSV says of each of its slopes.
fn listed(tab: BrowserTab) -> List<Text> {
  slopes = exported_cells(tab, "9 Elm St", ["Finding", "Measured", "Whole roof"])
  tab.texts(css("tbody tr")).filter(row => row.starts_with("9 Elm St")) + slopes
}

const elm = "9 Elm St Plains Mutual Mar 1, 2027"
const whole = "The whole roof is replaced."
const by_slope = "Each slope is judged by itself."

fn expect_whole_gable(tab: BrowserTab) {
  expect listed(tab) == ["{elm} Whole roof 0 0", "Repair,yes,yes", "Replace,yes,yes"]
  expect share(tab)
    == "{whole} 50% is lost (788 of 1,576 sq ft), at least the 50% needed for a whole roof."
  expect callout(tab, 0) == "North · 12/12, With the rest, 1 hit"
  expect order(tab)
    == "Tear-off 1,576 sq ft, Shingles 53 bundles, Underlayment 5 rolls, Starter strip 81 ft, "
      + "Drip edge 159 ft, Hip and ridge cap 41 ft"
}

fn expect_gable_by_slope(tab: BrowserTab, said: Str) {
  expect listed(tab) == ["{elm} 1 1 0", "Repair,yes,no", "Replace,yes,no"]
  expect share(tab) == said and callout(tab, 0) == "North · 12/12, Repair · 1 hit"
  expect tab.texts(css("#findings .finding")) == ["Repair", "Replace"]
  expect order(tab)
    == "Tear-off 788 sq ft, Shingles 27 bundles, Underlayment 3 rolls, Starter strip 41 ft, "
      + "Drip edge 80 ft, Hip and ridge cap 41 ft, Spot repairs 8 shingles"
}

test "a gable that's half lost is replaced whole at a term of 50" {
  tab = half_lost_gable()
  expect_whole_gable(tab)
  expect tab.is_visible("15.76 squares, on the whole roof")
}

test "the slope that goes with the rest is marked, and still shows its own hit" {
  tab = half_lost_gable()
  expect callout(tab, 0) == "North · 12/12, With the rest, 1 hit"
  expect callout(tab, 1) == "South · 12/12, Replace · 2 hits"
  expect tab.texts(css(".slopes small")) == ["With the rest", "Replace"]
  choose_slope(tab, "North")
  expect tab.texts(css("aside .finding")) == ["With the rest"]

  tab.click("Report")
  expect tab.texts(css("#findings tbody tr")) == [
    "North 12/12 788 sq ft 1 0 0 With the rest 1 hail hit: at least the 1 to repair, but under "
      + "the 2 to replace. It's replaced with the rest of the roof.",
    "South 12/12 788 sq ft 2 0 0 Replace 2 hail hits: at least the 2 needed to replace.",
  ]
  expect tab.texts(css(".totals div")) == [
    "Replace 1 slope 788 sq ft",
    "With the rest 1 slope 788 sq ft",
    "Unassessed, with the rest 0 slopes 0 sq ft",
  ]
}

test "at 51 or with no term it goes slope by slope, and Undo brings back each term" {
  tab = half_lost_gable()
  under = "{by_slope} 50% is lost (788 of 1,576 sq ft), under the 51% needed for a whole roof."
  set_term(tab, "51")
  expect_gable_by_slope(tab, under)
  set_term(tab, "")
  expect_gable_by_slope(tab, "")
  tab.click("Undo")
  expect_gable_by_slope(tab, under)
  tab.click("Undo")
  expect_whole_gable(tab)
}

test "a whole roof survives a reload, and comes back from a backup once its term is blanked" {
  tab = half_lost_gable()
  tab.reload()
  expect_whole_gable(tab)
  backup = save_backup(tab)
  set_term(tab, "")
  open_backup(tab, backup)
  expect tab.texts(css("tbody tr"))[1..]
    == ["{elm} 1 1 0", "9 Elm St (from backup) Plains Mutual Mar 1, 2027 Whole roof 0 0"]
  tab.click("9 Elm St (from backup)")
  expect share(tab).ends_with("at least the 50% needed for a whole roof.")
}

test "a cross gable that's 46.6% lost is replaced whole at 46, and not at 47" {
  tab = open_tab("/")
  start_roof(tab, "Cross gable", ["48", "26", "20", "12", "4"])
  count_hits(tab, "8", [0, 2, 0, 2])
  set_term(tab, "47")
  expect share(tab)
    == "{by_slope} 46% is lost (834 of 1,788 sq ft), under the 47% needed for a whole roof."
  expect order(tab)
    == "Tear-off 834 sq ft, Shingles 28 bundles, Underlayment 3 rolls, Starter strip 40 ft, "
      + "Drip edge 84 ft, Hip and ridge cap 70 ft, Valley flashing 32 ft"

  set_term(tab, "46")
  expect share(tab).starts_with("{whole} 46% is lost")
  expect order(tab)
    == "Tear-off 1,788 sq ft, Shingles 60 bundles, Underlayment 5 rolls, Starter strip 100 ft, "
      + "Drip edge 187 ft, Hip and ridge cap 70 ft, Valley flashing 32 ft"
}

// Uses a tool on North, this many arrow keys to the right of its square's center.
fn pin_right_of_center(tab: BrowserTab, steps: Int, tool: Str) {
  tab.click("Inspect")
  choose_slope(tab, "North")
  tab.click(tool)
  for _ in 0..steps { tab.press_in(css("#close-up"), "right") }
  tab.press("enter")
}

test "at a term of 1, repairs replace nothing, and one more hit replaces it all" {
  tab = open_tab("/")
  start_roof(tab, "Hip", ["30", "30"])
  set_term(tab, "1")
  count_hits(tab, "6", [1, 1, 1, 1])
  expect share(tab).starts_with("{by_slope} 0% is lost")
  expect order(tab) == "Spot repairs 12 shingles"

  pin_right_of_center(tab, 3, "Hail")
  expect share(tab).starts_with("{whole} 25% is lost")
  expect order(tab)
    == "Tear-off 1,008 sq ft, Shingles 34 bundles, Underlayment 3 rolls, Starter strip 120 ft, "
      + "Drip edge 120 ft, Hip and ridge cap 90 ft"

  pin_right_of_center(tab, 3, "Wear")
  expect share(tab).starts_with("{by_slope} 0% is lost")
  expect order(tab) == "Spot repairs 12 shingles"
}

// The example's last slope has no pitch. At 6/12 it's 268 sq ft, and 1,145 of 2,665 are lost.
test "the whole roof waits for every pitch, and then takes in a slope with no square" {
  tab = open_tab("/")
  set_term(tab, "40")
  expect share(tab)
    == "The share that's lost isn't known. A whole roof needs 40%, and 1 slope has no pitch yet."
  expect order(tab).starts_with("Tear-off 1,145 sq ft,")
  expect tab.is_visible("These quantities leave out what's unassessed: Garage east.")

  tab.click("Inspect")
  choose_slope(tab, "Garage east")
  enter_pitch(tab, "6")
  expect share(tab).starts_with("{whole} 42% is lost (1,145 of 2,665 sq ft)")
  expect order(tab).starts_with("Tear-off 2,665 sq ft,")
  expect tab.is_visible("These quantities include what's unassessed: Garage east.")
  expect callout(tab, 1) == "East · 6/12, With the rest, 1 hit"
  expect callout(tab, 5) == "Garage east · 6/12, With the rest, Unassessed"
  expect tab.texts(css("#findings tbody tr"))[5]
    == "Garage east 6/12 268 sq ft — — — Unassessed, with the rest No test square was placed. "
      + "It's replaced with the rest of the roof."
  expect tab.texts(css(".totals .muted")) == ["1,145 sq ft", "1,252 sq ft", "268 sq ft"]
}

// At 12.1/12 North is 791 sq ft.
test "a corrected pitch can take the share under the term, and changes no slope's own finding" {
  tab = half_lost_gable()
  choose_slope(tab, "North")
  enter_pitch(tab, "12.1")
  expect share(tab).starts_with("{by_slope} 49% is lost (788 of 1,579 sq ft)")
  expect listed(tab) == ["{elm} 1 1 0", "Repair,yes,no", "Replace,yes,no"]
}

// North is 750 sq ft. Another 8 ft of reach takes each side of the wing from 204 to 300.
test "so can a corrected measurement, and its form says so" {
  tab = open_tab("/")
  start_roof(tab, "Cross gable", ["48", "26", "20", "12", "4"])
  count_hits(tab, "8", [2, 0, 0, 0])
  set_term(tab, "41")
  expect tab.is_visible(whole)
  tab.click("Measure")
  expect tab.has_text(css("dialog"), "New areas can change whether the whole roof is replaced.")
  type_size(tab, ["48", "26", "20", "20", "4"])
  tab.click("Save")
  expect share(tab).starts_with("{by_slope} 37% is lost (750 of 1,980 sq ft)")
}

test "a slope's mark shows on its plate, on a phone too" {
  width = each(360, 1280)
  tab = open_tab("/")
  tab.resize(width, 800)
  set_term(tab, "40")
  choose_slope(tab, "Garage east")
  enter_pitch(tab, "10.5")
  marks = tab.bounding_boxes(css(".callout .mark"))
  expect marks.size == 4
  for index, plate in tab.bounding_boxes(css(".with-rest .plate")) {
    mark = marks[index]
    expect plate.x <= mark.x and mark.x + mark.width <= plate.x + plate.width
    expect mark.height > 5.0 and mark.overlaps(plate)
  }
}

// A pitch is entered as she presses the next button, which mustn't move from under her.
test "the pitch that brings in the whole roof doesn't move the slope's panel" {
  width = each(360, 390, 700, 1280)
  tab = open_tab("/")
  tab.resize(width, 2000)
  set_term(tab, "40")
  choose_slope(tab, "Garage east")
  before = tab.bounding_box(css("#share")).height
  pitch_field = tab.bounding_box(css("#pitch")).y - tab.bounding_box(css("#share")).y
  enter_pitch(tab, "6")
  expect tab.is_visible(whole) and tab.bounding_box(css("#share")).height == before
  expect tab.bounding_box(css("#pitch")).y - tab.bounding_box(css("#share")).y == pitch_field
}
