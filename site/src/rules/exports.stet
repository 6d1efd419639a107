// The files that carry the adjuster's work out of the browser.
import csv
import json { Json }
import ./inspection { Inspection }
import ./saved { SavedRoof }
import ./survey { Survey }
import ./whole_roof { is_replaced_whole }

data Backup { roofs: List<SavedRoof> }

Backup is Json { is_saved = true }

spec fn Backup.is_record_of(self, roofs: [Inspection]) -> Bool {
  @roofs.size == roofs.size and every index, saved in @roofs { saved.is_record_of(roofs[index]) }
}

// A lenient reader would skip a garbled name, and with it a slope's square or pitch.
fn decode(text: Str) -> Backup? {
  claim if result is some(backup) { json.means_strictly(json.unmarked(text), backup) }

  json.decode_strict<Backup>(text) catch _ { return none }
}

pub fn write_backup(roofs: [Inspection]) -> Text {
  claim decode(result) is some(backup) and backup.is_record_of(roofs)

  json.encode(Backup { roofs: roofs.map(roof => SavedRoof.of(roof)) })
}

// Returns none unless every roof in the file keeps the rules.
pub fn read_backup(text: Str) -> List<Inspection>? {
  claim if decode(text) is some(file) and every saved in file.roofs { saved.keeps_rules() } {
    result is some(found) and file.is_record_of(found)
  } else {
    result is none
  }

  backup = try decode(text)
  var roofs = List<Inspection>()
  for saved in backup.roofs { roofs.push(try saved.restore()) }
  roofs
}

const headings: List<Text> = [
  "Address", "Claim", "Insurer", "Inspected", "Hits to repair", "Hits to replace", "Slope",
  "Pitch in 12", "True sq ft", "Hail", "Wear", "Foot", "Finding", "Measured", "Whole roof",
]

// A row for each slope. It starts with the mark that Excel needs to read UTF-8.
pub fn write_spreadsheet(roofs: [Inspection]) -> Text {
  var writer = csv.Writer.for_people(',', [:words, :words, :words])
  writer.write_row(headings)
  for roof in roofs.sorted_by(it => it.details.address) {
    for survey in roof.surveys { writer.write_row(cells(roof, survey)) }
  }

  "\u{feff}{writer.take_text()}"
}

fn cells(roof: Inspection, survey: Survey) -> List<Text> {
  details = roof.details
  [
    details.address,
    details.claim_number,
    details.terms.insurer,
    "{details.inspected_on}",
    "{details.terms.thresholds.repair_from}",
    "{details.terms.thresholds.replace_from}",
    roof.name_of(survey),
    survey.pitch.map(pitch => "{pitch}") else "",
    survey.true_area().map(area => "{area}") else "",
    survey.tally(:hail).map(count => "{count}") else "",
    survey.tally(:wear).map(count => "{count}") else "",
    survey.tally(:foot).map(count => "{count}") else "",
    roof.finding(survey).label,
    if roof.measured is none { "no" } else { "yes" },
    if is_replaced_whole(roof) { "yes" } else { "no" },
  ]
}
