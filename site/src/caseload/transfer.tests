import test_tabs { BrowserTab, css, open_tab, wait }
import ../helpers {
  callout, count_hits, example_address, export_findings, notices, open_backup, save_backup,
  start_gable,
}
import ../rules/samples { inspected }

with test_tabs

test "the spreadsheet has a row for each slope, and no counts for an unassessed one" {
  tab = open_tab("/")
  spreadsheet = export_findings(tab)
  roof = "{example_address},HX-20417,Example Mutual,2027-03-01,3,8"
  lines = spreadsheet.lines()
  expect lines.size == 7
  expect lines[0].ends_with(
    "Hits to repair,Hits to replace,Slope,Pitch in 12,True sq ft,Hail,Wear,Foot,Finding,Measured,Whole roof"
  )
  expect lines[1] == "{roof},North,6.0,859,11,2,1,Replace,no,no"
  expect lines[6] == "{roof},Garage east,,,,,,Unassessed,no,no"
}

test "a backup adds what's missing, and overwrites nothing" {
  tab = open_tab("/")
  start_gable(tab, "9 Elm St")
  backup = save_backup(tab)
  tab.click(example_address)
  tab.click("Clear pins")
  open_backup(tab, backup)
  expect tab.is_visible("1 roof added, and 1 already here.")
  expect tab.texts(css("tbody tr > :nth-child(5)")).sorted() == ["0", "1", "2"]
}

const marked = "{example_address} (from backup)"

test "an older version is marked in the list, the report and the CSV, and is added only once" {
  tab = open_tab("/")
  backup = save_backup(tab)
  tab.click("Inspect")
  tab.click("Clear pins")
  open_backup(tab, backup)
  expect notices(tab).sorted() == [
    "1 roof added, and 0 already here.",
    "1 roof was marked “(from backup)”, for having another's address and claim number.",
  ]
  expect tab.texts(css("tbody tr")) == [
    "{example_address} HX-20417 Example Mutual Mar 1, 2027 1 2 1",
    "{marked} HX-20417 Example Mutual Mar 1, 2027 2 2 1",
  ]

  terms = "HX-20417,Example Mutual,2027-03-01,3,8"
  spreadsheet = export_findings(tab)
  expect spreadsheet.lines().filter(line => line.contains(",North,")) == [
    "{example_address},{terms},North,6.0,859,0,0,0,No action,no,no",
    "{marked},{terms},North,6.0,859,11,2,1,Replace,no,no",
  ]

  for (address, finding) in [(example_address, "No action"), (marked, "Replace")] {
    tab.click(address)
    tab.click("Report")
    expect tab.texts(css("h1")) == [address] and tab.texts(css("#findings .finding"))[0] == finding
    tab.click("All roofs")
  }

  tab.reload()
  open_backup(tab, backup)
  expect tab.is_visible("2 roofs") and notices(tab) == ["0 roofs added, and 1 already here."]
}

fn browser_with_no_roofs(name: Str) -> BrowserTab {
  tab = open_tab("/", browser: name)
  for target in ["All roofs", "Delete {example_address}", "Delete"] { tab.click(target) }
  tab
}

test "a roof that comes back from another browser with a mark isn't added again" {
  set_time_limit(120s)
  (a, b) = (browser_with_no_roofs("A"), browser_with_no_roofs("B"))
  start_gable(a, "9 Elm St")
  first = save_backup(a)
  open_backup(b, first)
  b.click("9 Elm St")
  count_hits(b, "6", [2])
  open_backup(b, first)
  expect b.texts(css("tbody .open")) == ["9 Elm St", "9 Elm St (from backup)"]

  open_backup(a, save_backup(b))
  expect a.is_visible("1 roof added, and 1 already here.")
  expect a.texts(css("tbody .open")) == ["9 Elm St", "9 Elm St (from backup)"]
  for (address, north) in [
    ("9 Elm St", "North, Unassessed"),
    ("9 Elm St (from backup)", "North · 6/12, Replace · 2 hits"),
  ] {
    a.click(address)
    expect callout(a, 0) == north
    a.click("All roofs")
  }

  open_backup(b, save_backup(a))
  expect b.is_visible("0 roofs added, and 2 already here.") and b.is_visible("2 roofs")
}

test "a marked address is edited like any other" {
  tab = open_tab("/")
  backup = save_backup(tab)
  tab.click("Inspect")
  tab.click("Clear pins")
  open_backup(tab, backup)
  tab.click(marked)
  tab.click(css("#terms"))
  expect tab.value("Address") == marked
  tab.type("Address", "418 Larkspur Lane, first visit")
  tab.click("Save")
  tab.reload()
  tab.click("All roofs")
  expect tab.texts(css("tbody .open")) == [example_address, "418 Larkspur Lane, first visit"]
}

test "an old backup doesn't take the place of the roof that's being worked on" {
  tab = open_tab("/")
  backup = save_backup(tab)
  tab.click("Inspect")
  tab.click("Clear pins")
  open_backup(tab, backup)
  expect tab.is_visible("2 roofs")
  tab.click("Report")
  expect callout(tab, 0) == "North · 6/12, No action · 0 hits"
  expect tab.is_enabled("Undo")
  tab.reload()
  expect callout(tab, 0) == "North · 6/12, No action · 0 hits"
}

test "a backup that's opened with no roof in hand waits in the list" {
  tab = open_tab("/")
  backup = save_backup(tab)
  tab.click("Delete {example_address}")
  tab.click("Delete")
  tab.reload()
  open_backup(tab, backup)
  expect tab.is_visible("1 roof") and tab.is_disabled("Report")
  tab.click(example_address)
  expect callout(tab, 0) == "North · 6/12, Replace · 11 hits"
}

test "a file that isn't a backup, or that breaks a rule, is refused" {
  tab = open_tab("/")
  backup = save_backup(tab)
  (good, bad) =
    each(("roofs", "birds"), (`"y":17000`, `"y":25000`), (`"repair_from":3`, `"repair_from":9`))
  open_backup(tab, backup.replace(good, bad))
  expect tab.is_visible("That file isn't a Hail Marks backup, or it's damaged.")
  expect tab.is_visible("1 roof")
}

test "no roof is added from a backup that has a damaged one" {
  tab = open_tab("/")
  backup = write_backup([inspected(:hip, [4]), inspected(:gable, [9])])

  // This puts the gable's square on its ridge.
  open_backup(tab, backup.replace(`"y":22500`, `"y":30000`))
  expect tab.is_visible("That file isn't a Hail Marks backup, or it's damaged.")
  expect tab.is_visible("1 roof")
  open_backup(tab, backup)
  expect tab.is_visible("3 roofs")
}

test "one roof can be found and opened among a storm's worth" {
  storm = List.filled_by(60, number => {
    var roof = inspected(:hip, [number % 12, 4])
    roof.details.address = "{100 + number} Elm St"
    roof
  })

  tab = open_tab("/")
  open_backup(tab, write_backup(storm))
  expect tab.is_visible("61 roofs")
  tab.type("Search", "146")
  wait(1s)
  tab.click("146 Elm St")
  expect callout(tab, 0) == "North · 9/12, Replace · 10 hits"
}
