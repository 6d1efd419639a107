import test_tabs { BrowserTab, css, open_tab }
import ../helpers {
  areas, callout, choose_slope, click_close_up, click_roof, enter_pitch, notices, order, pin_count,
  pinned_at, save_backup, start_roof, type_size,
}

with test_tabs

fn measure(tab: BrowserTab, size: [Str]) {
  tab.click("Measure")
  type_size(tab, size)
  tab.click("Save")
}

// Each slope's pitch, tallies and finding in the report.
fn counts(tab: BrowserTab) -> List<Text> {
  tab.texts(css("#findings tbody tr > :not(:nth-child(3))"))
}

test "measuring the example changes its areas and its order, and no count, as one step of Undo" {
  tab = open_tab("/")
  sample = save_backup(tab)
  tab.click("Report")
  before = counts(tab)
  tab.click("Inspect")
  measure(tab, ["50", "30", "22", "10", "20"])
  expect tab.count(css("dialog")) == 0
    and tab.count(css(".chimney")) == 0
    and notices(tab).is_empty()
  expect tab.has_text(css(".reason"), "1 pin is outside")
  tab.click("Report")
  expect counts(tab) == before
  expect areas(tab) == ["587 sq ft", "252 sq ft", "452 sq ft", "252 sq ft", "191 sq ft", "—"]
  expect order(tab)
    == "Tear-off 839 sq ft, Shingles 29 bundles, Underlayment 3 rolls, Starter strip 80 ft, "
      + "Drip edge 80 ft, Hip and ridge cap 88 ft, Spot repairs 31 shingles"

  tab.click("Undo")
  expect order(tab).starts_with("Tear-off 1,145 sq ft,") and tab.count(css(".chimney")) == 1
  expect tab.is_disabled("Undo")
  tab.click("All roofs")
  tab.click("Save a backup")
  expect tab.downloads()[1].text() == sample
}

test "measurements that leave squares no room are refused, with the slopes' names" {
  tab = open_tab("/")
  measure(tab, ["64", "26", "24", "14", "32"])
  expect tab.texts(css("dialog .alert"))
    == ["Nothing was changed, since a test square would have no room on: East, West."]
  expect tab.value("Width") == "26" and notices(tab).is_empty()
  tab.click("Cancel")
  expect tab.is_disabled("Undo") and tab.count(css(".roof .chimney")) == 1
}

// The house's top left corner is at (20, 15).
test "a narrower house slides the square up its slope, and drops the pin that's then past the eave" {
  tab = open_tab("/")
  start_roof(tab, "Gable", ["56", "30"])
  choose_slope(tab, "South")
  enter_pitch(tab, "0")
  click_roof(tab, 48.0, 37.5)
  for south in [0.0, 6.4] { click_close_up(tab, 0.0, south) }
  pins = [pinned_at(tab, 0), pinned_at(tab, 1)]

  measure(tab, ["56", "22"])
  expect notices(tab) == ["1 pin was removed for landing off a slope. No count has changed."]
  expect tab.attribute(css(".handle"), "y") == "26.999"
  expect pin_count(tab) == 1 and pinned_at(tab, 0) == pins[0]
  expect callout(tab, 1) == "South · 0/12, Repair · 1 hit" and tab.is_visible("616 sq ft true area")

  tab.click("Undo")
  expect [pinned_at(tab, 0), pinned_at(tab, 1)] == pins
  tab.click("Measure")
  expect tab.value("Width") == "30"
}

test "a pitch and a measurement each say how many pins they removed, and keep the hit" {
  tab = open_tab("/")
  start_roof(tab, "Gable", ["56", "22"])
  choose_slope(tab, "South")
  for step in ["12/12", "Place test square"] { tab.click(step) }
  for (east, south) in [(0.0, 0.0), (-1.0, 6.0), (1.0, 6.0)] { click_close_up(tab, east, south) }

  enter_pitch(tab, "0")
  expect notices(tab)
    == ["2 pins were removed for landing off this slope's shingles, outside the square."]
  expect callout(tab, 1) == "South · 0/12, Repair · 1 hit" and pin_count(tab) == 1

  for step in ["Dismiss", "Undo"] { tab.click(step) }
  measure(tab, ["56", "16"])
  expect notices(tab) == ["2 pins were removed for landing off a slope. No count has changed."]
  expect callout(tab, 1) == "South · 12/12, Repair · 1 hit" and pin_count(tab) == 1
}

test "a wing's distance can be corrected up to a foot from the far end" {
  tab = open_tab("/")
  start_roof(tab, "Cross gable", ["48", "26", "20", "12", "4"])
  tab.click("Measure")
  tab.type("Distance from left end", "27.1")
  tab.click("Save")
  expect tab.is_visible("The wing has to be at least 1 ft from each end of the house.")
  tab.type("Distance from left end", "27")
  expect tab.count(css("dialog .alert")) == 0
  tab.click("Save")
  tab.click("Report")
  expect tab.has_text(css("#house"), "is 27 ft from the left end")
}

test "saving the form untouched changes nothing, and blanking it doesn't bring back the sample" {
  tab = open_tab("/")
  measure(tab, [])
  expect tab.count(css("dialog")) == 0 and tab.is_disabled("Undo")
  start_roof(tab, "Gable", ["40.5", "27.5"])
  measure(tab, [])
  expect tab.count(css("dialog")) == 0 and tab.is_disabled("Undo")
  measure(tab, ["", ""])
  expect tab.is_visible("Fill in the measurements. Only Undo returns a roof to the sample house.")
  tab.click("Cancel")
  expect tab.is_disabled("Undo")
}

test "with the form open in two tabs, each field ends up as it was last typed and saved" {
  fields = ["Length", "Width", "Garage width", "Reach", "Distance from left end"]
  (early, late) = (["60", "34", "22", "12", "30"], ["61", "35", "23", "13", "31"])
  typed = each(0..fields.size)
  first = open_tab("/")
  measure(first, ["64", "32", "24", "14", "32"])
  second = open_tab("/")
  first.click("Measure")
  first.type(fields[typed], late[typed])
  measure(second, early)
  first.click("Save")
  second.click("Measure")
  for index, field in fields {
    expect second.value(field) == if index == typed { late[index] } else { early[index] }
  }
}
