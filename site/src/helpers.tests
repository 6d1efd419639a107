import test_tabs { BrowserTab, css }

// Clicks the overhead drawing, at a point in feet.
pub fn click_roof(tab: BrowserTab, x: F64, y: F64) {
  tab.point_at(css(".roof"), x, y)
  tab.pointer_down()
  tab.pointer_up()
}

pub fn choose_slope(tab: BrowserTab, name: Str) { tab.click(css(".slopes strong", text: name)) }

pub fn enter_pitch(tab: BrowserTab, pitch: Str) {
  tab.type(css("#pitch"), pitch)
  tab.press("enter")
}

// What the drawing's label says of a slope, such as "East · 6/12, No action · 1 hit".
pub fn callout(tab: BrowserTab, slope: Int) -> Text {
  tab.texts(css(".callout text"))[2 * slope..2 * slope + 2].join(", ")
}
