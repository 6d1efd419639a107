import test_tabs { BrowserTab, css }

// Clicks the overhead drawing, at a point in feet.
pub fn click_roof(tab: BrowserTab, x: F64, y: F64) { click_at(tab, css(".roof"), x, y) }

// Clicks the close-up, in true feet from the square's center.
pub fn click_close_up(tab: BrowserTab, x: F64, y: F64) { click_at(tab, css("#close-up"), x, y) }

fn click_at(tab: BrowserTab, target: Str, x: F64, y: F64) {
  tab.point_at(target, x, y)
  tab.pointer_down()
  tab.pointer_up()
}

// Touches the overhead drawing or the close-up with a finger, at a point in its feet.
pub fn tap_at(tab: BrowserTab, target: Str, x: F64, y: F64) {
  tab.finger_down(target, x, y)
  tab.finger_up()
}

pub fn choose_slope(tab: BrowserTab, name: Str) { tab.click(css(".slopes strong", text: name)) }

pub fn enter_pitch(tab: BrowserTab, pitch: Str) {
  tab.type(css("#pitch"), pitch)
  tab.press("enter")
}

// What the drawing's label says of a slope, such as "East · 6/12, No action · 1 hit".
pub fn callout(tab: BrowserTab, slope: Int) -> Text {
  tab.texts(css(".callout text"))[2 * slope..2 * slope + 2].join(", ")
}

// Starts a gable roof that's repaired from 1 hit and replaced from 2.
pub fn start_gable(tab: BrowserTab, address: Str) {
  tab.click("New roof")
  tab.type("Address", address)
  tab.click("Gable")
  tab.type("Insurer", "Plains Mutual")
  tab.type("Hits to repair", "1")
  tab.type("Hits to replace", "2")
  tab.click("Start inspecting")
}
