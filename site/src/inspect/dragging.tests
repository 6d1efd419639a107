// A mouse that moves while it's pressed, on the example's North.
import test_tabs { BrowserTab, css, open_tab }
import ../helpers { tallies }

with test_tabs

// Presses the mouse at the first of these points, in the picture's feet, and lets go at the last.
fn drag(tab: BrowserTab, picture: Str, path: [(F64, F64)]) {
  for index, (x, y) in path {
    tab.point_at(css(picture), x, y)
    if index == 0 { tab.pointer_down() }
  }

  tab.pointer_up()
}

const tools = ["Hail", "Wear", "Foot damage", "Eraser"]

test "trying to drag a pin changes nothing, with any tool" {
  set_time_limit(120s)
  (picture, from, to) =
    each(("#close-up", (2.2, 1.4), (3.2, 1.4)), (".roof", (48.1, 15.0), (44.0, 15.0)))
  tab = open_tab("/")
  for tool in tools {
    tab.click(tool)
    drag(tab, picture, [from, to])
    expect tallies(tab) == "11 2 1" and tab.is_disabled("Undo")
  }
}
