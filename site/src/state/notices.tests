import test_tabs { css, open_tab, wait }
import ../helpers { choose_slope, enter_pitch, notices, open_backup, save_backup }

with test_tabs

const bad_pitch = "Enter a pitch from 0 to 24, such as 6 or 7.5."

test "a notice that's given three times in quick succession shows once" {
  tab = open_tab("/")
  for _ in 0..3 { enter_pitch(tab, "30") }
  expect notices(tab) == [bad_pitch] and tab.is_focused(css("#pitch"))
}

test "a repeated notice stays for its whole time, and then goes" {
  tab = open_tab("/")
  enter_pitch(tab, "30")
  wait(4s)
  enter_pitch(tab, "30")
  wait(4s)
  expect notices(tab) == [bad_pitch]
  wait(2s)
  expect notices(tab).is_empty()
}

test "a notice that was dismissed is shown again at once" {
  tab = open_tab("/")
  enter_pitch(tab, "30")
  tab.click("Dismiss")
  expect notices(tab).is_empty()
  enter_pitch(tab, "30")
  expect notices(tab) == [bad_pitch]
}

test "a notice that's held under the pointer gets no second copy" {
  tab = open_tab("/")
  enter_pitch(tab, "30")
  tab.hover(css(".toast"))
  wait(10s)
  expect notices(tab) == [bad_pitch]
  enter_pitch(tab, "30")
  expect notices(tab) == [bad_pitch]
}

test "unlike notices show together, and a repeat pushes none of them out" {
  tab = open_tab("/")
  backup = save_backup(tab)
  for text in [backup, "birds", backup, "birds"] { open_backup(tab, text) }
  tab.click("Inspect")
  for pitch in ["", "30", "30", "30"] { enter_pitch(tab, pitch) }
  expect notices(tab).sorted() == [
    "0 roofs added, and 1 already here.",
    "A slope with a test square needs a pitch. Remove the square first.",
    bad_pitch,
    "That file isn't a Hail Marks backup, or it's damaged.",
  ]
}

test "a repeat is the newest notice, and a fourth replaces the oldest" {
  tab = open_tab("/")
  for pitch in ["30", "", "30"] { enter_pitch(tab, pitch) }
  choose_slope(tab, "West")
  enter_pitch(tab, "0")
  choose_slope(tab, "Garage east")
  tab.click("Place test square")
  expect notices(tab).sorted() == [
    bad_pitch,
    "Enter this slope's pitch first. The square's shape depends on it.",
    "The square has moved to stay on this slope.",
  ]
}
