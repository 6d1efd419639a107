// A mouse on the drawing and in the close-up: its drags, its slips and its double clicks. The
// example's North square has 11 hits.
import test_tabs { css, open_tab }
import ../helpers {
  Picture, begin_drag, callout, choose_slope, click_close_up, click_roof, drag, fresh_square,
  has_square_moved, notices, open_touch_tab, pin_count, pixels_from, square, tallies,
}

with test_tabs

test "a mouse that moves 8 pixels still drags the square" {
  tab = open_touch_tab(390)
  drag(tab, :drawing, [(42.0, 15.0), pixels_from(tab, :drawing, (42.0, 15.0), 8.0)])
  expect has_square_moved(tab) and notices(tab) == ["The square now holds 10 hits, and not 11."]
}

test "a drag from inside the square moves it, even from a pin, and even if Shift is pressed" {
  (x, y, presses_shift) = each((44.2, 18.25, false), (42.0, 17.0, true))
  tab = open_tab("/")
  begin_drag(tab, :drawing, [(x, y), (x + 1.0, y)])
  if presses_shift { tab.key_down("shift") }
  tab.point_at(css(".roof"), x + 2.0, y)
  tab.pointer_up()
  if presses_shift { tab.key_up("shift") }
  expect square(tab) == "39.0 12.5 10.0 8.9" and pin_count(tab) == 15 and tallies(tab) == "10 1 1"
  expect notices(tab) == ["The square now holds 10 hits, and not 11."]
  tab.click("Undo")
  expect tallies(tab) == "11 2 1" and tab.is_disabled("Undo")
}

test "a square that's dragged off its slope stops at the edge, and leaves its pins behind" {
  tab = open_tab("/")
  begin_drag(tab, :drawing, [(42.0, 17.0), (0.5, 0.5)])
  expect callout(tab, 0) == "North · 6/12, No action · 0 hits"
  tab.pointer_up()

  // It's in the corner between the eave at y = 9 and the hip that starts at x = 16.
  expect square(tab) == "24.9 9.0 10.0 8.9"
  tab.click("Undo")
  expect square(tab) == "37.0 12.5 10.0 8.9"
  expect tab.is_disabled("Undo")
}

test "a square that's dropped on another slope stays on its own" {
  tab = open_tab("/")
  begin_drag(tab, :drawing, [(42.0, 17.0), (42.0, 35.0)])
  tab.pointer_up()
  expect square(tab) == "37.0 16.1 10.0 8.9"
  expect tab.is_visible("North slope")
}

test "Escape puts a dragged square back" {
  tab = open_tab("/")
  begin_drag(tab, :drawing, [(42.0, 17.0), (32.0, 15.0)])
  tab.press("escape")
  tab.point_at(css(".roof"), 33.0, 15.0)
  tab.pointer_up()
  expect square(tab) == "37.0 12.5 10.0 8.9"
  expect tab.is_disabled("Undo")
}

test "a square that's still being dragged doesn't reach the report" {
  tab = open_tab("/")
  begin_drag(tab, :drawing, [(42.0, 17.0), (0.5, 0.5)])
  expect callout(tab, 0) == "North · 6/12, No action · 0 hits"
  tab.fire_event("Report", "click")
  expect tab.is_visible("Hail damage report")
  expect callout(tab, 0) == "North · 6/12, Replace · 11 hits"
}

const tools = ["Hail", "Wear", "Foot damage", "Eraser"]

test "trying to drag a pin changes nothing, with any tool" {
  set_time_limit(120s)
  (picture, from, to) =
    each((Picture.close_up, (2.2, 1.4), (3.2, 1.4)), (Picture.drawing, (48.1, 15.0), (44.0, 15.0)))
  tab = open_tab("/")
  for tool in tools {
    tab.click(tool)
    drag(tab, picture, [from, to])
    expect tallies(tab) == "11 2 1" and tab.is_disabled("Undo")
  }
}

// A pin and a free spot on each picture. Those on the drawing are outside the square.
const landings = [
  (Picture.close_up, (2.2, 1.4)),
  (Picture.close_up, (0.3, 4.4)),
  (Picture.drawing, (48.1, 15.0)),
  (Picture.drawing, (52.0, 17.0)),
]

test "a mouse that goes past 5 pixels uses no tool, wherever it starts, goes or ends" {
  set_time_limit(120s)
  tab = open_tab("/")
  tab.click(each(tools))
  for side, (picture, from) in landings {
    for turn, pixels in [6.5, 14.0, 120.0] {
      to = pixels_from(tab, picture, from, pixels, degrees: 150 + 70 * side + 110 * turn)
      for path in [[from, from, to], [from, to, from]] {
        drag(tab, picture, path)
        expect tab.is_disabled("Undo")
        choose_slope(tab, "North")
      }
    }
  }
}

test "a click that slips 4 pixels is pinned, even just after a drag" {
  (picture, from) = each((Picture.close_up, (0.3, 4.4)), (Picture.drawing, (44.0, 15.0)))
  tab = open_tab("/")
  drag(tab, :close_up, [(2.2, 1.4), (3.2, 1.4)])
  drag(tab, :drawing, [(48.1, 15.0), (44.0, 15.0)])
  drag(tab, picture, [from, pixels_from(tab, picture, from, 4.0)])
  expect tallies(tab) == "12 2 1"
}

test "a drag that a key has ended before it began pins nothing" {
  tab = open_tab("/")
  tab.point_at(css(".roof"), 42.0, 17.0)
  tab.pointer_down()
  tab.press("escape")
  tab.point_at(css(".roof"), 44.0, 15.0)
  tab.pointer_up()
  expect tab.is_disabled("Undo")
}

test "a mouse that slips still chooses a slope and places a square, unless it's dragging a pin" {
  tab = open_tab("/")
  tab.click("Remove square")
  drag(tab, :drawing, [(48.1, 15.0), (44.0, 15.0)])
  expect callout(tab, 0) == "North · 6/12, Unassessed"
  drag(tab, :drawing, [(52.0, 17.0), (42.0, 17.0)])
  expect callout(tab, 0) == "North · 6/12, Replace · 11 hits"
  drag(tab, :drawing, [(66.0, 45.0), (66.0, 48.0)])
  expect tab.texts(css("aside h2")) == ["Garage east slope"]
}

test "neither a double click that places a square nor a drag leaves a pin" {
  tab = fresh_square()
  tab.click("Remove square")
  tab.point_at(css(".roof"), 66.0, 45.0)
  tab.double_click(css(".roof"))
  drag(tab, :drawing, [(66.0, 43.0), (66.0, 46.0)])
  expect pin_count(tab) == 0 and tallies(tab) == "0 0 0"
}

test "a double click in the close-up pins one bruise, or erases one" {
  tab = fresh_square()
  tab.double_click(css("#close-up"))
  click_close_up(tab, 0.5, 0.0)
  expect tallies(tab) == "2 0 0"
  tab.click("Eraser")
  tab.double_click(css("#close-up"))
  expect tallies(tab) == "1 0 0"
}

test "a double click on the drawing pins one bruise, or erases one" {
  tab = fresh_square()
  click_roof(tab, 66.0, 45.5)
  for (tool, expected) in [("Hail", "2 0 0"), ("Eraser", "1 0 0")] {
    tab.click(tool)
    tab.point_at(css(".roof"), 66.0, 45.0)
    tab.double_click(css(".roof"))
    expect tallies(tab) == expected
  }
}
