import test_tabs { BrowserTab, css, open_tab }
import ../helpers { open_backup, open_touch_tab, save_backup, tap_at }
import ../rules/exports { write_backup }
import ../rules/measurements { Measurements, Wing }
import ../rules/samples { inspected }

with test_tabs

fn large() -> Inspection {
  wing = Wing { width: 100, reach: 60, distance: 10 }
  inspected(:hip_and_valley, [], measured: Measurements { length: 120, width: 120, wing })
}

fn small() -> Inspection {
  inspected(:gable, [], measured: Measurements { length: 12, width: 12 })
}

fn on_a_phone(roof: Inspection) -> BrowserTab {
  tab = open_touch_tab(390, height: 844)
  open_backup(tab, write_backup([roof]))
  tab.click("9 Elm St")
  tab
}

fn expect_whole_and_readable(tab: BrowserTab, length: F64) {
  lot = tab.bounding_box(css(".lawn"))
  expect lot.x > -0.1 and lot.x + lot.width < tab.bounding_box(css("html")).width + 0.1
  for part in tab.bounding_boxes(css(".roof :is(.plate, .surface, .key)")) {
    expect lot.x <= part.x and part.x + part.width <= lot.x + lot.width
    expect lot.y <= part.y and part.y + part.height <= lot.y + lot.height
  }

  for name in tab.bounding_boxes(css(".callout text:first-of-type")) { expect name.height >= 10.0 }

  // The top slope is as long as the house.
  house = tab.bounding_boxes(css(".roof .surface"))[0].width
  feet = tab.texts(css(".scale text"))[0].replace(" ft", "").to_float() else panic("it's a number")
  expect (tab.bounding_box(css(".scale path")).width - house * feet / length).abs() < 0.1
}

test "the largest and smallest houses are drawn whole and to scale, on a phone and in print" {
  set_time_limit(120s)
  (roof, length) = each((large(), 120.0), (small(), 12.0))
  tab = on_a_phone(roof)
  expect_whole_and_readable(tab, length)
  tab.click("Report")
  expect_whole_and_readable(tab, length)
  expect not tab.overflows_horizontally(css("html"))
  lot = tab.bounding_box(css(".lawn"))
  expect tab.bounding_box("Zoom in").y >= lot.y + lot.height

  tab.resize(718, 1000)
  tab.set_printing(true)
  expect_whole_and_readable(tab, length)
  expect tab.is_visible(css(".callout .verdict"))
}

// The house's top left corner is at (16, 9), and a pixel is about 1.15 ft.
test "on the largest house, a tap places a square where it lands, which a reload and a backup keep" {
  tab = on_a_phone(large())
  tab.tap("6/12")
  tap_at(tab, :drawing, 76.0, 39.0)
  square = ["x", "y"].map(name => tab.attribute(css(".handle"), name)?.to_float() else 0.0)
  expect (square[0] + 5.0 - 76.0).abs() < 1.2 and (square[1] + 4.472 - 39.0).abs() < 1.2

  drawn = shapes(tab)
  tab.reload()
  expect shapes(tab) == drawn
  backup = save_backup(tab)
  elsewhere = open_tab("/", browser: "office")
  open_backup(elsewhere, backup.replace(`"length":120.0`, `"length":500`))
  expect elsewhere.is_visible("That file isn't a Hail Marks backup, or it's damaged.")
  open_backup(elsewhere, backup)
  elsewhere.click("9 Elm St")
  expect shapes(elsewhere) == drawn
}

test "the smallest house is the same after a reload" {
  tab = on_a_phone(small())
  drawn = shapes(tab)
  tab.reload()
  expect shapes(tab) == drawn and drawn.has("20,15 32,15 32,21 20,21")
}

// The drawing's frame, the selected slope's outline, and any square on it.
fn shapes(tab: BrowserTab) -> List<Text> {
  var parts: List<(Str, Str)> = [(".roof", "viewBox"), (".selected", "points")]
  if tab.count(css(".handle")) > 0 { parts += [(".handle", "x"), (".handle", "y")] }
  parts.map(((shape, name)) => tab.attribute(css(shape), name) else panic("it has a {name}"))
}

test "no slope is painted over a square or a pin" {
  tab = open_tab("/")
  expect tab.count(css(".roof > :has(.chalk)")) == 5
  expect tab.count(css(".roof > :has(.chalk) ~ :has(.surface)")) == 0
}
