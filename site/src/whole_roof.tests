import test_tabs { BrowserTab, css, open_tab }
import ./helpers { choose_slope, count_hits, enter_pitch, order, set_term, start_roof }

with test_tabs

// North has 1 hit and South 2, and each is 788 sq ft.
fn half_lost_gable() -> BrowserTab {
  tab = open_tab("/")
  start_roof(tab, "Gable", ["40.5", "27.5"])
  count_hits(tab, "12", [1, 2])
  set_term(tab, "50")
  tab
}

fn expect_whole_gable(tab: BrowserTab) {
  tab.click("Report")
  expect order(tab)
    == "Tear-off 1,576 sq ft, Shingles 53 bundles, Underlayment 5 rolls, Starter strip 81 ft, "
      + "Drip edge 159 ft, Hip and ridge cap 41 ft"
}

fn expect_gable_by_slope(tab: BrowserTab) {
  tab.click("Report")
  expect order(tab)
    == "Tear-off 788 sq ft, Shingles 27 bundles, Underlayment 3 rolls, Starter strip 41 ft, "
      + "Drip edge 80 ft, Hip and ridge cap 41 ft, Spot repairs 8 shingles"
}

test "a gable that's half lost is replaced whole at a term of 50" {
  tab = half_lost_gable()
  expect_whole_gable(tab)
  expect tab.is_visible("15.76 squares, on the whole roof")
}

test "at 51 or with no term it goes slope by slope, and Undo brings back each term" {
  tab = half_lost_gable()
  set_term(tab, "51")
  expect_gable_by_slope(tab)
  set_term(tab, "")
  expect_gable_by_slope(tab)
  tab.click("Undo")
  expect_gable_by_slope(tab)
  tab.click("Undo")
  expect_whole_gable(tab)
}

test "a cross gable that's 46.6% lost is replaced whole at 46, and not at 47" {
  tab = open_tab("/")
  start_roof(tab, "Cross gable", ["48", "26", "20", "12", "4"])
  count_hits(tab, "8", [0, 2, 0, 2])
  set_term(tab, "47")
  tab.click("Report")
  expect order(tab)
    == "Tear-off 834 sq ft, Shingles 28 bundles, Underlayment 3 rolls, Starter strip 40 ft, "
      + "Drip edge 84 ft, Hip and ridge cap 70 ft, Valley flashing 32 ft"

  set_term(tab, "46")
  tab.click("Report")
  expect order(tab)
    == "Tear-off 1,788 sq ft, Shingles 60 bundles, Underlayment 5 rolls, Starter strip 100 ft, "
      + "Drip edge 187 ft, Hip and ridge cap 70 ft, Valley flashing 32 ft"
}

// Uses a tool on North, this many arrow keys to the right of its square's center.
fn pin_right_of_center(tab: BrowserTab, steps: Int, tool: Str) {
  tab.click("Inspect")
  choose_slope(tab, "North")
  tab.click(tool)
  for _ in 0..steps { tab.press_in(css("#close-up"), "right") }
  tab.press("enter")
}

test "at a term of 1, repairs replace nothing, and one more hit replaces it all" {
  tab = open_tab("/")
  start_roof(tab, "Hip", ["30", "30"])
  set_term(tab, "1")
  count_hits(tab, "6", [1, 1, 1, 1])
  tab.click("Report")
  expect order(tab) == "Spot repairs 12 shingles"

  pin_right_of_center(tab, 3, "Hail")
  tab.click("Report")
  expect order(tab)
    == "Tear-off 1,008 sq ft, Shingles 34 bundles, Underlayment 3 rolls, Starter strip 120 ft, "
      + "Drip edge 120 ft, Hip and ridge cap 90 ft"

  pin_right_of_center(tab, 3, "Wear")
  tab.click("Report")
  expect order(tab) == "Spot repairs 12 shingles"
}

// The example's last slope has no pitch. At 6/12 it's 268 sq ft, and 1,145 of 2,665 are lost.
test "the whole roof waits for every pitch, and then takes in a slope with no square" {
  tab = open_tab("/")
  set_term(tab, "40")
  tab.click("Report")
  expect order(tab).starts_with("Tear-off 1,145 sq ft,")
  expect tab.is_visible("These quantities leave out what's unassessed: Garage east.")

  tab.click("Inspect")
  choose_slope(tab, "Garage east")
  enter_pitch(tab, "6")
  tab.click("Report")
  expect order(tab).starts_with("Tear-off 2,665 sq ft,")
  expect tab.is_visible("These quantities include what's unassessed: Garage east.")
}
