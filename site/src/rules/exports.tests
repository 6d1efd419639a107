import time
import ./measurements { Measurements, Wing }
import ./samples { at, inspected }

fn three_roofs() -> List<Inspection> {
  [inspected(:gable, [4, 9]), inspected(:cross_gable, [3]), inspected(:hip, [1, 2, 3, 4])]
}

test "a backup has every roof, in order" {
  roofs = three_roofs()[..each(0..=3)]
  expect read_backup(write_backup(roofs)) == roofs
}

// An earlier version wrote this, after a change of pitch had left one of its four hits outside.
test "a backup from before pins followed a pitch opens as it was saved" {
  terms = `{"insurer":"Plains Mutual","thresholds":{"repair_from":3,"replace_from":8},"waste":10}`
  details = `{"address":"9 Elm St","claim_number":"","inspected_on":"2027-03-01","terms":` + terms
  pins = [
    `{"at":{"x":48000,"y":22500},"cause":"hail"}`,
    `{"at":{"x":48500,"y":22500},"cause":"hail"}`,
    `{"at":{"x":49000,"y":22500},"cause":"hail"}`,
    `{"at":{"x":48000,"y":26000},"cause":"hail"}`,
    `{"at":{"x":44000,"y":22000},"cause":"wear"}`,
  ]
  north = `{"pitch":24.0,"center":{"x":48000,"y":22500},"pins":[` + pins.join(",") + "]}"
  text =
    `{"roofs":[{"details":` + details + `},"plan":"gable","slopes":[` + north + `,{"pins":[]}]}]}`
  roofs = read_backup(text) else panic("it keeps the rules")
  expect write_backup(roofs) == text
  expect write_spreadsheet(roofs).lines()[1].ends_with(",North,24.0,1878,3,1,0,Repair,no,no")
}

test "one damaged roof among good ones has the whole backup refused" {
  var roofs = three_roofs().map(roof => SavedRoof.of(roof))
  roofs[each(0..3)].slopes[0].pins[0].at = at(1.0, 1.0)
  expect read_backup(json.encode(Backup { roofs })) is none
}

test "a backup that's cut short, or has a value out of range in one roof, is refused" {
  var roofs = three_roofs()
  roofs[1].details.terms.waste = 100
  roofs[1].details.terms.thresholds.repair_from = 1
  text = write_backup(roofs)
  expect read_backup(text) == roofs
  expect read_backup(text.replace(`"waste":100`, `"waste":101`)) is none
  expect read_backup(text.replace(`"repair_from":1`, `"repair_from":0`)) is none
  expect read_backup(text.replace("cross_gable", "mansard")) is none
  for size in 0..text.size { expect read_backup(text.first_bytes(size)) is none }
}

test "a backup with any one of its names garbled is refused" {
  text = write_backup([inspected(:gable, [9, 1])])
  for end in 0..text.size {
    if text.bytes[end..].starts_with(`":`) {
      expect read_backup("{text[..end]}_{text[end..]}") is none
    }
  }
}

test "odd details survive a backup" (address: Text, claim_number: Text) {
  var roof = inspected(:gable, [1])
  roof.details.address = address
  roof.details.claim_number = claim_number
  roof.details.inspected_on = time.Date.of(9999, 12, 31) else panic("that's a date")
  roof.details.terms.thresholds.replace_from = Int.max_value()
  expect read_backup(write_backup([roof])) == [roof]
}

test "the spreadsheet has every roof in order of address, each under its own thresholds" {
  var elm = inspected(:gable, [4, 9]), ash = inspected(:gable, [4, 0])
  elm.surveys[0].mark(at(25.0, 20.0), :hail)
  elm.surveys[1].remove_square()
  ash.details.address = "2 Ash Rd"
  ash.details.terms.thresholds.replace_from = 4
  text = write_spreadsheet([elm, ash])
  expect text.starts_with("\u{feff}Address,Claim,Insurer,Inspected,")
  expect text.lines()[1..] == [
    "2 Ash Rd,,Plains Mutual,2027-03-01,3,4,North,9.0,1050,4,0,0,Replace,no,no",
    "2 Ash Rd,,Plains Mutual,2027-03-01,3,4,South,9.0,1050,0,0,0,No action,no,no",
    "9 Elm St,,Plains Mutual,2027-03-01,3,8,North,9.0,1050,4,0,0,Repair,no,no",
    "9 Elm St,,Plains Mutual,2027-03-01,3,8,South,9.0,1050,,,,Unassessed,no,no",
  ]
}

test "a spreadsheet won't run an address, or drop a claim number's zeros" {
  var roof = inspected(:gable, [])
  roof.details.address = "=1+1"
  roof.details.claim_number = "00417"
  expect write_spreadsheet([roof]).lines()[1].starts_with(`"'=1+1","'00417",`)
}

fn measured_roof() -> Inspection {
  size = Measurements { length: 48.5, width: 26, wing: Wing { width: 20, reach: 12, distance: 4 } }
  var roof = inspected(:cross_gable, [9, 1], measured: size)
  roof.face(:west)
  roof
}

test "a measured roof survives a backup, and the spreadsheet says that it's measured" {
  expect read_backup(write_backup([measured_roof()])) == [measured_roof()]
  expect write_spreadsheet([measured_roof()])
    .lines()[1]
    .ends_with(",East,9.0,788,9,0,0,Replace,yes,no")
}

test "a backup is refused for measurements that the form would refuse, or an unknown front" {
  (good, bad) = each(
    (`"length":48.5`, `"length":500`),
    (`"length":48.5`, `"length":48.55`),
    (`"length":48.5`, `"length":922337203685477580.7`),
    (`"length":48.5,`, ""),
    (`"reach":12.0`, `"reach":0.9`),
    (`"distance":4.0`, `"distance":27.6`),
    (`,"wing":{"width":20.0,"reach":12.0,"distance":4.0}`, ""),
    (`"measured"`, `"measures"`),
    (`"front":"west"`, `"front":"up"`),
  )
  text = write_backup([measured_roof()])
  expect text.contains(good) and read_backup(text.replace(good, bad)) is none
}
