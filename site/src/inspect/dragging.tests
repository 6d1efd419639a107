// A mouse that moves while it's pressed, on the example's North.
import test_tabs { css, open_tab }
import ../helpers { Picture, callout, choose_slope, drag, pixels_from, tallies }

with test_tabs

const tools = ["Hail", "Wear", "Foot damage", "Eraser"]

test "trying to drag a pin changes nothing, with any tool" {
  set_time_limit(120s)
  (picture, from, to) =
    each((Picture.close_up, (2.2, 1.4), (3.2, 1.4)), (Picture.drawing, (48.1, 15.0), (44.0, 15.0)))
  tab = open_tab("/")
  for tool in tools {
    tab.click(tool)
    drag(tab, picture, [from, to])
    expect tallies(tab) == "11 2 1" and tab.is_disabled("Undo")
  }
}

// A pin and a free spot on each picture. Those on the drawing are outside the square.
const landings = [
  (Picture.close_up, (2.2, 1.4)),
  (Picture.close_up, (0.3, 4.4)),
  (Picture.drawing, (48.1, 15.0)),
  (Picture.drawing, (52.0, 17.0)),
]

test "a mouse that goes past 5 pixels uses no tool, wherever it starts, goes or ends" {
  set_time_limit(120s)
  tab = open_tab("/")
  tab.click(each(tools))
  for side, (picture, from) in landings {
    for turn, pixels in [6.5, 14.0, 120.0] {
      to = pixels_from(tab, picture, from, pixels, degrees: 150 + 70 * side + 110 * turn)
      for path in [[from, from, to], [from, to, from]] {
        drag(tab, picture, path)
        expect tab.is_disabled("Undo")
        choose_slope(tab, "North")
      }
    }
  }
}

test "a click that slips 4 pixels is pinned, even just after a drag" {
  (picture, from) = each((Picture.close_up, (0.3, 4.4)), (Picture.drawing, (44.0, 15.0)))
  tab = open_tab("/")
  drag(tab, :close_up, [(2.2, 1.4), (3.2, 1.4)])
  drag(tab, :drawing, [(48.1, 15.0), (44.0, 15.0)])
  drag(tab, picture, [from, pixels_from(tab, picture, from, 4.0)])
  expect tallies(tab) == "12 2 1"
}

test "a drag that a key has ended before it began pins nothing" {
  tab = open_tab("/")
  tab.point_at(css(".roof"), 42.0, 17.0)
  tab.pointer_down()
  tab.press("escape")
  tab.point_at(css(".roof"), 44.0, 15.0)
  tab.pointer_up()
  expect tab.is_disabled("Undo")
}

test "a mouse that slips still chooses a slope and places a square, unless it's dragging a pin" {
  tab = open_tab("/")
  tab.click("Remove square")
  drag(tab, :drawing, [(48.1, 15.0), (44.0, 15.0)])
  expect callout(tab, 0) == "North · 6/12, Unassessed"
  drag(tab, :drawing, [(52.0, 17.0), (42.0, 17.0)])
  expect callout(tab, 0) == "North · 6/12, Replace · 11 hits"
  drag(tab, :drawing, [(66.0, 45.0), (66.0, 48.0)])
  expect tab.texts(css("aside h2")) == ["Garage east slope"]
}
