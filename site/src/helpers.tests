import math
import test_tabs { BrowserTab, css, open_blank_tab, open_tab }

pub const example_address = "418 Larkspur Lane (example)"

// A first visit, in a window of this many pixels. It's tall enough by default to need no scrolling.
pub fn open_touch_tab(width: Int, height: Int = 1400) -> BrowserTab {
  tab = open_blank_tab()
  tab.add_touch_screen()
  tab.resize(width, height)
  tab.visit("/")
  tab
}

// The two pictures that take clicks and taps. A point on the drawing is in feet from its top left
// corner, and one in the close-up is in true feet from the square's center.
pub table Picture | target: Text     | feet_across: F64 {
  drawing         | css(".roof")     | 96.0
  close_up        | css("#close-up") | 13.0
}

pub fn feet_per_pixel(tab: BrowserTab, picture: Picture) -> F64 {
  picture.feet_across / tab.bounding_box(picture.target).width
}

// The point that's this many pixels from another, at an angle clockwise from the right.
pub fn pixels_from(
  tab: BrowserTab,
  picture: Picture,
  from: (F64, F64),
  pixels: F64,
  degrees: Int = 0,
) -> (F64, F64) {
  feet = pixels * feet_per_pixel(tab, picture)
  angle = F64(degrees) * math.pi / 180.0
  (from.0 + feet * angle.cos(), from.1 + feet * angle.sin())
}

// Presses the mouse at the first of these points, and takes it through the rest without letting go.
pub fn begin_drag(tab: BrowserTab, picture: Picture, path: [(F64, F64)]) {
  for index, (x, y) in path {
    tab.point_at(picture.target, x, y)
    if index == 0 { tab.pointer_down() }
  }
}

pub fn drag(tab: BrowserTab, picture: Picture, path: [(F64, F64)]) {
  begin_drag(tab, picture, path)
  tab.pointer_up()
}

pub fn click_roof(tab: BrowserTab, x: F64, y: F64) { drag(tab, :drawing, [(x, y)]) }

pub fn click_close_up(tab: BrowserTab, x: F64, y: F64) { drag(tab, :close_up, [(x, y)]) }

pub fn tap_at(tab: BrowserTab, picture: Picture, x: F64, y: F64) {
  tab.finger_down(picture.target, x, y)
  tab.finger_up()
}

// The selected square's left, top, width and height on the drawing, in feet.
pub fn square(tab: BrowserTab, selector: Str = ".handle") -> Text {
  ["x", "y", "width", "height"]
    .map(name => {
      number = tab.attribute(css(selector), name)?.to_float() else panic("a square has a {name}")
      number.to_fixed(1)
    })
    .join(" ")
}

// Whether the example's North square is anywhere but where it began.
pub fn has_square_moved(tab: BrowserTab) -> Bool {
  ["x", "y"].map(name => tab.attribute(css(".handle"), name) else "") != ["37", "12.528"]
}

// The example, with a square on Garage east at 9/12. That runs from (62, 40) to (70, 50).
pub fn fresh_square() -> BrowserTab {
  tab = open_tab("/")
  choose_slope(tab, "Garage east")
  tab.click("9/12")
  click_roof(tab, 66.0, 45.0)
  tab
}

pub fn choose_slope(tab: BrowserTab, name: Str) { tab.click(css(".slopes strong", text: name)) }

pub fn enter_pitch(tab: BrowserTab, pitch: Str) {
  tab.type(css("#pitch"), pitch)
  tab.press("enter")
}

// What the drawing's label says of a slope, such as "East · 6/12, No action · 1 hit".
pub fn callout(tab: BrowserTab, slope: Int) -> Text {
  tab.texts(css(".roof > :nth-child({slope + 1} of :has(.callout)) .callout text")).join(", ")
}

// The hail, wear and foot pins that are inside the square.
pub fn tallies(tab: BrowserTab) -> Text { tab.texts(css(".tools b")).join(" ") }

// How many pins the selected slope has, in its square or out.
pub fn pin_count(tab: BrowserTab) -> Int { tab.count(css("#close-up .pin")) }

// Where a pin is in the close-up, in true feet from the square's center.
pub fn pinned_at(tab: BrowserTab, index: Int) -> (F64, F64) {
  // The first group in the close-up is its ground, and the rest are pins.
  pin = css("#close-up > .pin:nth-of-type({index + 2})")
  transform = tab.attribute(pin, "transform") else panic("a pin has a transform")
  (place, _) = transform.replace("translate(", "").cut(')')
  [east, south] = place.words().list().filter_map(it => it.to_float()) else panic("it has two")
  (east, south)
}

// What each toast says, without its button.
pub fn notices(tab: BrowserTab) -> List<Text> {
  tab.texts(css(".toast")).map(text => text.replace(" ×", ""))
}

pub fn save_backup(tab: BrowserTab) -> Text {
  tab.click("All roofs")
  tab.click("Save a backup")
  tab.downloads().last()?.text() else panic("it was just saved")
}

pub fn open_backup(tab: BrowserTab, text: Str) {
  tab.click("All roofs")
  tab.add_file("backup.json", "application/json", text.bytes)
  tab.type(css("input[type=file]"), "backup.json")
}

pub fn export_findings(tab: BrowserTab) -> Text {
  tab.click("All roofs")
  tab.click("Export findings")
  tab.downloads().last()?.text() else panic("it was just exported")
}

// Exports the findings, and gives each of one roof's rows, with just the cells under these
// headings.
pub fn exported_cells(tab: BrowserTab, address: Str, headings: [Str]) -> List<Text> {
  spreadsheet = export_findings(tab)
  rows = spreadsheet.lines().map(line => line.split(',').list())
  columns = headings.map(heading => rows[0].find(heading) else panic("no column is {heading}"))
  rows.filter(row => row[0] == address).map(row => columns.map(column => row[column]).join(","))
}

pub fn start_gable(tab: BrowserTab, address: Str) { start_roof(tab, "Gable", [], address: address) }

// Starts a roof that's repaired from 1 hit and replaced from 2.
pub fn start_roof(tab: BrowserTab, plan: Str, size: [Str], address: Str = "9 Elm St") {
  tab.click("New roof")
  tab.type("Address", address)
  tab.click(plan)
  type_size(tab, size)
  tab.type("Insurer", "Plains Mutual")
  tab.type("Hits to repair", "1")
  tab.type("Hits to replace", "2")
  tab.click("Start inspecting")
}

pub fn set_term(tab: BrowserTab, percent: Str) {
  tab.click("Inspect")
  tab.click(css("#terms"))
  tab.type("Whole roof from, %", percent)
  tab.click("Save")
}

// The length and the width, and then a wing's width, reach and distance.
pub fn type_size(tab: BrowserTab, size: [Str]) {
  for index, feet in size {
    tab.type(css(".entries label:nth-child({index + 1}) input"), feet)
  }
}

// Gives each slope in turn this pitch, a square, and its number of hits.
pub fn count_hits(tab: BrowserTab, pitch: Str, hits: [Int]) {
  for index, count in hits {
    tab.click(css(".slopes button:nth-child({index + 1})"))
    enter_pitch(tab, pitch)
    tab.click("Place test square")
    for _ in 0..count {
      tab.press_in(css("#close-up"), "right")
      tab.press("enter")
    }
  }
}

// Each slope's true area in the report.
pub fn areas(tab: BrowserTab) -> List<Text> { tab.texts(css("#findings tbody tr > :nth-child(3)")) }

// The report's whole order.
pub fn order(tab: BrowserTab) -> Text {
  tab.texts(css("#materials tbody tr > :nth-child(-n + 2)"))
    .chunks(2)
    .map(line => line.join(" "))
    .join(", ")
}
