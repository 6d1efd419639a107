import test_tabs { css, open_tab, wait }
import ./helpers { callout, choose_slope, click_close_up, open_touch_tab, order, start_gable }

with test_tabs

test "the drawing labels each slope with its pitch, its finding and its hits" {
  tab = open_tab("/")
  expect tab.texts(css(".callout text")) == [
    "North · 6/12", "Replace · 11 hits",
    "East · 6/12", "No action · 1 hit",
    "South · 6/12", "Repair · 4 hits",
    "West · 6/12", "Replace · 9 hits",
    "Garage west · 6/12", "Repair · 6 hits",
    "Garage east", "Unassessed",
  ]
}

test "squares are drawn foreshortened, and a pin outside one is hollow" {
  tab = open_tab("/")
  east = css("[data-finding=no_action] .chalk")
  drawn = ["x", "y", "width", "height"].map(name => tab.attribute(east, name) else "")
  expect drawn == ["70.528", "20", "8.944", "10"]
  expect tab.count(css(".roof .pin.hail")) == 32
  expect tab.attribute(css(".roof .pin.outside"), "transform") == "translate(48.1 15) scale(0.42)"
}

test "the chimney and the skylights are drawn" {
  tab = open_tab("/")
  chimney = css(".roof .chimney")
  drawn = ["x", "y", "width", "height"].map(name => tab.attribute(chimney, name) else "")
  expect drawn == ["58", "18.5", "4", "3"]
  tab.click("New roof")
  tab.type("Address", "9 Elm St")
  tab.click("Use Example Mutual: 3 / 8 / 12%")
  tab.click("Cross gable")
  tab.click("Start inspecting")
  expect tab.count(css(".roof .skylight")) == 2
}

test "the roof is still there after a reload" {
  tab = open_tab("/")
  tab.reload()
  expect tab.is_visible("Replace · 11 hits")
}

test "every screen fits a phone" {
  tab = open_touch_tab(360, height: 740)
  for screen in ["Report", "All roofs", "Inspect"] {
    tab.tap(screen)
    expect not tab.overflows_horizontally(css("html"))
  }

  expect tab.bounding_box(css(".app > header")).height < 60.0
  tab.tap("New roof")
  expect not tab.overflows_horizontally(css("dialog"))
}

// README.md takes a newcomer through these steps.
test "three hits on the example's last slope are repaired, and join the order" {
  tab = open_tab("/")
  choose_slope(tab, "Garage east")
  for step in ["9/12", "Place test square"] { tab.click(step) }
  for east in [-2.0, 0.0, 2.0] { click_close_up(tab, east, 1.0) }
  expect callout(tab, 5) == "Garage east · 9/12, Repair · 3 hits"
  tab.click("Report")
  expect order(tab)
    == "Tear-off 1,145 sq ft, Shingles 39 bundles, Underlayment 4 rolls, Starter strip 96 ft, "
      + "Drip edge 96 ft, Hip and ridge cap 104 ft, Spot repairs 54 shingles"
}

// Each side is 56 by 18.75 ft at 9/12, so there are 10.5 squares to replace and 10.5 to repair.
test "a roof goes from a blank drawing to a finished report" {
  tab = open_tab("/")
  start_gable(tab, "9 Elm St")
  tab.click("9/12")
  tab.click("Use 9/12 for the 1 slope with no pitch")
  for (slope, hits) in [("North", 2), ("South", 1)] {
    choose_slope(tab, slope)
    tab.click("Place test square")
    for hit in 0..hits { click_close_up(tab, F64(hit), 2.0) }
  }

  tab.reload()
  tab.click("Report")
  expect tab.texts(css("#findings .finding")) == ["Replace", "Repair"]
  expect tab.texts(css("#materials tbody tr > :nth-child(2)"))
    == ["1,050 sq ft", "35 bundles", "3 rolls", "56 ft", "94 ft", "56 ft", "11 shingles"]
  expect tab.count(css(".alert")) == 0
}

test "the adjuster is told when her work can't be saved" {
  tab = open_tab("/")
  tab.set_storage_full(true)
  tab.click("Clear pins")
  wait(2s)
  expect tab.has_text(css("body"), "Your changes couldn't be saved on this device.")
}

test "random use doesn't break the page" {
  set_time_limit(120s)
  open_tab("/").run_random_steps(80)
}
