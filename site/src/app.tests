import test_tabs { css, open_blank_tab, open_tab }

with test_tabs

test "the drawing labels each slope with its pitch, its finding and its hits" {
  tab = open_tab("/")
  expect tab.texts(css(".callout text")) == [
    "North · 6/12", "Replace · 11 hits",
    "East · 6/12", "No action · 1 hit",
    "South · 6/12", "Repair · 4 hits",
    "West · 6/12", "Replace · 9 hits",
    "Garage west · 6/12", "Repair · 6 hits",
    "Garage east", "Unassessed",
  ]
}

test "squares are drawn foreshortened, and a pin outside one is hollow" {
  tab = open_tab("/")
  east = css("[data-finding=no_action] .chalk")
  drawn = ["x", "y", "width", "height"].map(name => tab.attribute(east, name) else "")
  expect drawn == ["70.528", "20", "8.944", "10"]
  expect tab.count(css(".roof .pin.hail")) == 32
  expect tab.attribute(css(".roof .pin.outside"), "transform") == "translate(48.1 15) scale(0.42)"
}

test "the roof is still there after a reload" {
  tab = open_tab("/")
  tab.reload()
  expect tab.is_visible("Replace · 11 hits")
}

test "every screen fits a phone" {
  tab = open_blank_tab()
  tab.add_touch_screen()
  tab.resize(360, 740)
  tab.visit("/")
  for screen in ["Report", "All roofs", "Inspect"] {
    tab.tap(screen)
    expect not tab.overflows_horizontally(css("html"))
  }

  expect tab.bounding_box(css(".app > header")).height < 60.0
  tab.tap("New roof")
  expect not tab.overflows_horizontally(css("dialog"))
}
