import test_tabs { BrowserTab, css, open_tab }
import ./helpers { areas, count_hits, exported_cells, order, start_roof, type_size }

with test_tabs

const south = " The front, at the bottom of the drawing, faces south."

test "a measured gable gets its own areas and order" {
  tab = open_tab("/")
  start_roof(tab, "Gable", ["40.5", "27.5"])
  count_hits(tab, "12", [1, 2])
  expect tab.count(css(".roof .fixture")) == 0
  tab.reload()
  tab.click("Report")
  expect areas(tab) == ["788 sq ft", "788 sq ft"]
  expect order(tab)
    == "Tear-off 788 sq ft, Shingles 27 bundles, Underlayment 3 rolls, Starter strip 41 ft, "
      + "Drip edge 80 ft, Hip and ridge cap 41 ft, Spot repairs 8 shingles"
  expect tab.texts(css("#house"))
    == ["Measured from above, the house is 40.5 ft long and 27.5 ft wide.{south}"]
  expect exported_cells(tab, "9 Elm St", ["Measured"]) == ["yes", "yes"]
}

test "left unmeasured, it gets a sample house's, and the report and the CSV say so" {
  tab = open_tab("/")
  start_roof(tab, "Gable", [])
  count_hits(tab, "12", [1, 2])
  tab.click("Report")
  expect order(tab).starts_with("Tear-off 1,188 sq ft, Shingles 40 bundles,")
  expect tab.texts(css("#house"))
    == ["This roof hasn't been measured, so its areas and quantities are a sample house's.{south}"]
  expect exported_cells(tab, "9 Elm St", ["Measured"]) == ["no", "no"]
}

test "a measured cross gable's order has its valleys" {
  tab = open_tab("/")
  start_roof(tab, "Cross gable", ["48", "26", "20", "12", "4"])
  count_hits(tab, "8", [0, 2, 0, 2])
  tab.click("Report")
  expect areas(tab) == ["750 sq ft", "630 sq ft", "204 sq ft", "204 sq ft"]
  expect order(tab)
    == "Tear-off 834 sq ft, Shingles 28 bundles, Underlayment 3 rolls, Starter strip 40 ft, "
      + "Drip edge 84 ft, Hip and ridge cap 70 ft, Valley flashing 32 ft"
  expect tab.texts(css("#house")) == [
    "Measured from above, the house is 48 ft long and 26 ft wide. Its wing is 20 ft wide, "
      + "reaches 12 ft past the eave, and is 4 ft from the left end.{south}",
  ]
}

test "a square hip is four triangles, with no ridge" {
  tab = open_tab("/")
  start_roof(tab, "Hip", ["30", "30"])
  expect tab.attribute(css(".selected"), "points") == "19,13 49,13 34,28"
  count_hits(tab, "6", [2, 2, 2, 2])
  tab.click("Report")
  expect areas(tab) == ["252 sq ft", "252 sq ft", "252 sq ft", "252 sq ft"]
  expect order(tab)
    == "Tear-off 1,008 sq ft, Shingles 34 bundles, Underlayment 3 rolls, Starter strip 120 ft, "
      + "Drip edge 120 ft, Hip and ridge cap 90 ft"
}

test "measurements that aren't allowed are refused with the reason, and start no roof" {
  (plan, size, reason) = each(
    (
      "Cross gable",
      "48;26;20;12;27.1",
      "The wing has to be at least 1 ft from each end of the house.",
    ),
    (
      "Cross gable",
      "48;26;26;12;4",
      "The wing has to be at least 8 ft wide, and under the house's width.",
    ),
    ("Cross gable", "48;26;20;;4", "The reach is blank. Fill in all of the measurements, or none."),
    ("Cross gable", ";;;;4", "The length is blank. Fill in all of the measurements, or none."),
    ("Cross gable", "120.1;26;20;12;4", "The length has to be from 12 to 120 ft."),
    ("Hip", "28;30", "On a hipped roof, the length has to be at least the width."),
    ("Hip and valley", "48;26;20;60.1;4", "The garage has to reach from 1 to 60 ft past the eave."),
    (
      "Hip and valley",
      "48;26;20;1,000;4",
      "Enter the reach in feet, to a tenth, such as 24 or 24.5.",
    ),
    ("Gable", "40.55;26", "Enter the length in feet, to a tenth, such as 24 or 24.5."),
    ("Gable", " 40,5 ;11.9", "The width has to be from 12 to 120 ft."),
  )
  tab = open_tab("/")
  start_roof(tab, plan, size.split(';').list())
  expect tab.texts(css("dialog .alert")) == [reason]
  tab.click("Cancel")
  tab.click("All roofs")
  expect tab.is_visible("1 roof")
}

test "the fields start blank each time, and a wing's count only on a drawing that has one" {
  tab = open_tab("/")
  start_roof(tab, "Cross gable", ["48", "26", "20", "12", "4"])
  tab.click("New roof")
  fields = ["Length", "Width", "Wing width", "Reach", "Distance from left end"]
  expect fields.all(field => tab.value(field) == "")
  expect tab.texts(css(".size svg text")) == ["Length", "Width", "Distance", "Wing width", "Reach"]
  type_size(tab, ["40", "30", "wrong"])
  tab.click("Gable")
  expect tab.texts(css(".size svg text")) == ["Length", "Width"]
  tab.type("Address", "2 Ash Rd")
  tab.click("Use Example Mutual: 3 / 8 / 12%")
  tab.click("Start inspecting")
  expect tab.is_visible("600 sq ft from above")
}

test "on a phone, a refusal is in sight from the field that it's about" {
  tab = open_tab("/")
  tab.resize(390, 700)
  start_roof(tab, "Cross gable", ["48", "26", "20", "12", "40"])
  tab.press_in("Address", "enter")
  alert = tab.bounding_box(css("dialog .alert"))
  expect alert.y >= 0.0 and alert.y + alert.height <= 700.0
  expect not tab.overflows_horizontally(css("dialog"))
}
