import ./plans { Plan }
import ./samples { inspected }

// A roof whose only slope with a square has this many hits.
fn version(address: Str, claim_number: Str, hits: Int) -> Inspection {
  var roof = inspected(:gable, [hits])
  roof.details.address = address
  roof.details.claim_number = claim_number
  roof
}

test "a roof is marked only if one that was here has both its address and its claim number" {
  here = [version("9 Elm St", "A", 1), version("2 Ash Rd", "", 1)]
  backup = [
    version("9 Elm St", "A", 1),
    version("9 Elm St", "A", 2),
    version("9 Elm St", "B", 2),
    version("9 Elm", "A", 1),
    version("2 Ash Rd", "", 2),
  ]
  roofs = [
    version("9 Elm St (from backup)", "A", 2),
    backup[2],
    backup[3],
    version("2 Ash Rd (from backup)", "", 2),
  ]
  expect additions(here, backup) == Additions { roofs, marked: 2 }
}

test "roofs in one backup don't mark each other" {
  backup = [version("9 Elm St", "A", 1), version("9 Elm St", "A", 2)]
  expect additions([], backup) == Additions { roofs: backup, marked: 0 }
}

test "a third version is told from both of the others" {
  here = [version("9 Elm St", "A", 1), version("9 Elm St (from backup)", "A", 2)]
  roofs = [version("9 Elm St (from backup) (from backup)", "A", 3)]
  expect additions(here, [version("9 Elm St", "A", 3)]) == Additions { roofs, marked: 1 }
}

test "a marked roof isn't added again, even once the roof that it was marked for has gone" {
  here = [version("9 Elm St{mark.repeat(each(1, 2))}", "A", 2)]
  expect additions(here, [version("9 Elm St", "A", 2)]) == Additions {}
}

test "a marked roof that has changed in any way isn't the backup's roof" {
  saved = version("9 Elm St", "A", 2)
  var marked = version("9 Elm St (from backup)", "A", 2)
  match each("address", "claim", "waste", "front", "pins") {
    "address" => marked.details.address.add(" old")
    "claim" => marked.details.claim_number = "B"
    "waste" => marked.details.terms.waste += 1
    "front" => marked.face(:east)
    else => marked.surveys[0].clear_pins()
  }

  expect additions([marked], [saved]).roofs == [saved]
}

// With so few of each, roofs often share a name or are the same.
type Few = Int where 0 <= it <= 2
data Version { marks: Few, has_claim: Bool, hits: Few }

fn roofs_of(versions: [Version]) -> List<Inspection> {
  versions.map(
    it => version("9 Elm St{mark.repeat(it.marks)}", if it.has_claim { "A" } else { "" }, it.hits)
  )
}

test "a backup that's opened twice adds nothing the second time" (
  before: List<Version>,
  saved: List<Version>,
) {
  (here, backup) = (roofs_of(before), roofs_of(saved))
  added = additions(here, backup)
  expect additions(here + added.roofs, backup) == Additions {}
}

// What a roof is, whatever its marks.
fn work_of(roof: Inspection) -> (Text, Int?) { (roof.details.claim_number, roof.surveys[0].hits()) }

test "just the work that isn't here is added, whatever the marks on either side" (
  before: List<Version>,
  saved: List<Version>,
) {
  (here, backup) = (roofs_of(before), roofs_of(saved))
  known = here.map(work_of)
  added = additions(here, backup).roofs
  expect added.map(work_of) == backup.map(work_of).filter(work => not known.has(work))

  // So once two browsers have traded backups, there's nothing left to trade.
  merged = here + added
  traded = backup + additions(backup, merged).roofs
  expect additions(merged, traded) == Additions {} and additions(traded, merged) == Additions {}
}

test "a roof that differs only in being measured is another version" {
  sample = inspected(:hip, [2])
  measured = inspected(:hip, [2], measured: Plan.hip.sample())
  expect measured.surveys == sample.surveys
  expect additions([sample], [measured]).marked == 1
    and additions([measured], [measured]) == Additions {}
}
