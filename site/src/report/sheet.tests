import test_tabs { css, open_tab, wait }
import ../helpers { choose_slope, enter_pitch }

with test_tabs

// At 6/12 the slope factor is 1.118. From above, the example's slopes are 768, 256, 624, 256, 240
// and 240 sq ft.

test "the report has a finding for each slope" {
  tab = open_tab("/")
  tab.click("Report")
  expect tab.texts(css("#findings tbody tr")) == [
    "North 6/12 859 sq ft 11 2 1 Replace 11 hail hits: at least the 8 needed to replace.",
    "East 6/12 286 sq ft 1 3 0 No action 1 hail hit: under the 3 needed to repair.",
    "South 6/12 698 sq ft 4 1 2 Repair 4 hail hits: at least the 3 to repair, but under the 8 to replace.",
    "West 6/12 286 sq ft 9 0 0 Replace 9 hail hits: at least the 8 needed to replace.",
    "Garage west 6/12 268 sq ft 6 0 1 Repair 6 hail hits: at least the 3 to repair, but under the 8 to replace.",
    "Garage east — — — — — Unassessed No test square was placed.",
  ]
  expect tab.texts(css(".totals div")) == [
    "Replace 2 slopes 1,145 sq ft",
    "Repair 2 slopes 966 sq ft",
    "No action 1 slope 286 sq ft",
    "Unassessed 1 slope Area not known",
  ]
  expect tab.texts(css(".facts dd"))
    == ["Example Mutual", "HX-20417", "Mar 1, 2027", "Repair from 3 hits, replace from 8"]
}

// The north and west slopes have eaves of 64 and 32 ft, a 32 ft ridge, and three 24 ft hips. The
// repairs are 4 × 6.98 and 6 × 2.68 shingles, each rounded up.
test "the report lists the materials, and says what they leave out" {
  tab = open_tab("/")
  tab.click("Report")
  expect tab.texts(css("#materials tbody tr")) == [
    "Tear-off 1,145 sq ft 11.45 squares, on the slopes to replace",
    "Shingles 39 bundles 3 to a square, with 12% waste",
    "Underlayment 4 rolls 400 sq ft to a roll, with 12% waste",
    "Starter strip 96 ft Eaves",
    "Drip edge 96 ft Eaves and rakes",
    "Hip and ridge cap 104 ft Each that borders a slope to replace",
    "Spot repairs 45 shingles Hits × squares on each slope to repair, which takes 3 bundles",
  ]
  expect tab.is_visible("These quantities leave out what's unassessed: Garage east.")
}

// That adds 54 ft of eave, a 13.4 ft rake, a hip, the garage's 26 ft ridge, and two 18 ft valleys.
test "a lower threshold brings the south slope and the garage into the order" {
  tab = open_tab("/")
  tab.click(css("#terms"))
  tab.type("Hits to replace", "4")
  tab.type("Waste, %", "0")
  tab.click("Save")
  tab.click("Report")
  expect tab.texts(css("#materials tbody tr > :nth-child(2)"))
    == ["2,111 sq ft", "64 bundles", "6 rolls", "150 ft", "164 ft", "154 ft", "36 ft"]
}

test "a slope that kept its pitch and pins, but lost its square, has no counts" {
  tab = open_tab("/")
  tab.click("Remove square")
  tab.click("Report")
  expect tab.texts(css("#findings tbody tr"))[0]
    == "North 6/12 859 sq ft — — — Unassessed No test square was placed."

  // The other unassessed slope has no pitch, so a total would be short.
  expect tab.texts(css(".totals div"))[3] == "Unassessed 2 slopes Area not known"
  expect tab.is_visible("These quantities leave out what's unassessed: North, Garage east.")
}

// At 5.5/12 the garage's 6 hits on 264 sq ft take 16 shingles, beside the south slope's 28.
test "44 shingles for repairs are two bundles, where 45 were three" {
  tab = open_tab("/")
  choose_slope(tab, "Garage west")
  enter_pitch(tab, "5.5")
  tab.click("Report")
  expect tab.texts(css("#materials tbody tr")).last()
    == "Spot repairs 44 shingles Hits × squares on each slope to repair, which takes 2 bundles"
}

test "each cause has its own shape, so that a gray printout can be read" {
  tab = open_tab("/")
  tab.click("Report")
  shapes = [".hail circle", ".wear polygon", ".foot rect"]
  expect shapes.map(shape => tab.count(css(".roof {shape}"))) == [32, 6, 4]
}

test "a pin that's outside is struck through, in the legend as on the drawing, and no other is" {
  tab = open_tab("/")
  tab.click("Report")
  expect tab.texts(css("figcaption span:has(.pin line)")) == ["Outside a square, and not counted"]
  expect tab.count(css(".roof .pin line")) == 1 and tab.count(css(".roof .outside line")) == 1
}

test "a printout has the report and no controls" {
  tab = open_tab("/")
  tab.click("Report")
  expect tab.is_visible("Print or save as PDF") and tab.is_visible("Inspect")
  tab.set_printing(true)
  expect not tab.is_visible("Print or save as PDF") and not tab.is_visible("Inspect")
  expect tab.is_visible("True area") and tab.is_visible("39 bundles")
}

test "a printout has the whole roof, even if the drawing was zoomed in" {
  tab = open_tab("/")
  tab.click("Report")
  tab.click("Zoom in")
  wait(1s)
  tab.set_printing(true)
  expect tab.bounding_box(css(".roof")).width <= tab.bounding_box(css("figure")).width
}

test "however the drawing was zoomed and panned, every label, square and pin is printed" {
  set_time_limit(120s)
  width = each(718, 1280)
  tab = open_tab("/")
  tab.resize(width, 1000)
  tab.click("Report")
  for key in ["0", "+", "left", "up", "+", "+", "right", "down", "-"] {
    tab.press_in(css("[aria-label='Roof drawing']"), key)
    wait(1s)
    tab.set_printing(true)
    frame = tab.bounding_box(css("[aria-label='Roof drawing']"))
    for part in tab.bounding_boxes(css(".roof :is(.plate, .chalk, .pin)")) {
      expect frame.x <= part.x and part.x + part.width <= frame.x + frame.width
      expect frame.y <= part.y and part.y + part.height <= frame.y + frame.height
    }

    tab.set_printing(false)
  }
}
