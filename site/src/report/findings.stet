import fields
import extra/data_table { column }
import ../rules/inspection { Inspection }
import ../rules/pitch { pitch_text }
import ../rules/survey { Survey }
import ../verdict { Outcome, Verdict, outcome_of, reason }

data SlopeRow {
  slope: Text,
  pitch: Text,
  area: Text,
  hail: Text,
  wear: Text,
  foot: Text,
  finding: Outcome,
  basis: Text,
}

SlopeRow is fields.Fields

// A dash, since a zero would say that someone had looked and found nothing.
const unknown = "—"

fn row_for(roof: Inspection, survey: Survey) -> SlopeRow {
  SlopeRow {
    slope: roof.name_of(survey),
    pitch: survey.pitch.map(pitch_text) else unknown,
    area: survey.true_area().map(area => "{area.with_commas()} sq ft") else unknown,
    hail: survey.tally(:hail).map(count => "{count}") else unknown,
    wear: survey.tally(:wear).map(count => "{count}") else unknown,
    foot: survey.tally(:foot).map(count => "{count}") else unknown,
    finding: outcome_of(roof, survey),
    basis: reason(roof, survey),
  }
}

pub view FindingsTable(roof: Inspection) {
  live columns = [
    column("slope", "Slope", sortable: false),
    column("pitch", "Pitch", sortable: false, numeric: true),
    column("area", "True area", sortable: false, numeric: true),
    column("hail", "Hail", sortable: false, numeric: true),
    column("wear", "Wear", sortable: false, numeric: true),
    column("foot", "Foot", sortable: false, numeric: true),
    column("finding", "Finding", sortable: false, cell_class: "card-top"),
    column("basis", "Basis", sortable: false, cell_class: "wrap"),
  ]
  live rows = roof.surveys.map(survey => row_for(roof, survey))
  live table = data_table.table(@rows, row => row.slope, @columns)

  <data_table.Table table={@table} label="Findings" id="findings">
    view cell(row, field) {
      if field == "finding" {
        <Verdict outcome={row.finding}/>
      } else {
        "{@table.cell_text(row, field)}"
      }
    }
  </data_table.Table>
}
