import test_tabs { BrowserTab, css, open_tab }
import ../helpers {
  callout, enter_pitch, example_address, exported_cells, open_backup, save_backup,
}

with test_tabs

fn names(tab: BrowserTab) -> Text { tab.texts(css(".slopes strong")).join(", ") }

fn arrow(tab: BrowserTab) -> Text? { tab.attribute(css(".roof .arrow"), "transform") }

// The slopes are in the order top, right, bottom and left, and then the garage's left and right.
test "the front turns the arrow and renames the slopes, as one step of Undo" {
  (front, degrees, renamed) = each(
    ("east", 90, "West, North, East, South, Garage south, Garage north"),
    ("north", 180, "South, West, North, East, Garage east, Garage west"),
    ("west", 270, "East, South, West, North, Garage north, Garage south"),
  )
  tab = open_tab("/")
  outline = tab.attribute(css(".selected"), "points")
  tab.type("Front", front)
  expect names(tab) == renamed and arrow(tab) == "rotate({degrees} 0 -1)"
  expect tab.attribute(css(".selected"), "points") == outline
  tab.click("Undo")
  expect names(tab) == "North, East, South, West, Garage west, Garage east"
  expect arrow(tab) == "rotate(0 0 -1)" and tab.value("Front") == "south"
  expect tab.is_disabled("Undo")
  tab.click("Redo")
  tab.reload()
  expect names(tab) == renamed and tab.value("Front") == front
}

test "the keyboard undoes a front that has just been chosen" {
  tab = open_tab("/")
  tab.type("Front", "east")
  tab.press_in("Front", "ctrl+z")
  expect tab.value("Front") == "south"
}

test "facing east, the example has its new names everywhere, and the same order" {
  tab = open_tab("/")
  tab.click("Report")
  order = tab.texts(css("#materials tbody tr"))
  tab.click("Inspect")
  tab.type("Front", "east")
  expect tab.texts(css("aside h2")) == ["West slope"]
  tab.click(css(".slopes strong", text: "Garage north"))
  expect tab.is_visible("Enter the Garage north slope's pitch, or click another slope.")
  expect List.filled_by(6, slope => callout(tab, slope)) == [
    "West · 6/12, Replace · 11 hits",
    "North · 6/12, No action · 1 hit",
    "East · 6/12, Repair · 4 hits",
    "South · 6/12, Replace · 9 hits",
    "Garage south · 6/12, Repair · 6 hits",
    "Garage north, Unassessed",
  ]

  tab.click("Report")
  renamed: List<Text> = ["West", "North", "East", "South", "Garage south", "Garage north"]
  expect tab.texts(css("#findings tbody tr > :nth-child(1)")) == renamed
  expect tab.texts(css("#findings tbody tr > :nth-child(4)")) == ["11", "1", "4", "9", "6", "—"]
  expect tab.texts(css("#materials tbody tr")) == order
  expect tab.is_visible("These quantities leave out what's unassessed: Garage north.")

  expect exported_cells(tab, example_address, ["Slope", "Pitch in 12", "True sq ft", "Hail"]) == [
    "West,6.0,859,11", "North,6.0,286,1", "East,6.0,698,4", "South,6.0,286,9",
    "Garage south,6.0,268,6", "Garage north,,,",
  ]
}

test "a backup's roof that faces another way is another version" {
  tab = open_tab("/")
  tab.type("Front", "east")
  backup = save_backup(tab)
  tab.click("Inspect")
  tab.type("Front", "south")
  open_backup(tab, backup)
  expect tab.is_visible("1 roof added, and 0 already here.")
  tab.click("{example_address} (from backup)")
  expect tab.value("Front") == "east" and callout(tab, 0) == "West · 6/12, Replace · 11 hits"
}

test "the longest labels stay on their plates" {
  width = each(390, 1280)
  tab = open_tab("/")
  tab.resize(width, 800)
  tab.type("Front", "east")
  tab.click(css(".slopes strong", text: "Garage south"))
  enter_pitch(tab, "10.5")
  texts = tab.bounding_boxes(css(".callout text:first-of-type"))
  for index, plate in tab.bounding_boxes(css(".plate")) { expect texts[index].width <= plate.width }
}
