// All of the adjuster's roofs, with how far each has got.
import fields
import icons { Icon }
import locale
import time
import extra/data_table { DataTable, column }
import widgets/dialog
import ../drawing/thumbnail { Thumbnail }
import ../rules/inspection { Inspection }
import ../rules/whole_roof { is_replaced_whole }
import ../state/roofs
import ../state/screens
import ../verdict { outcome_of }
import ./damaged { DamagedWarning }
import ./transfer { TransferButtons }

data RoofRow {
  id: Text,
  address: Text,
  claim_number: Text,
  insurer: Text,
  inspected_on: time.Date,
  is_whole: Bool,
  to_replace: Int,
  to_repair: Int,
  unassessed: Int,
}

RoofRow is fields.Fields

fn row_for(id: Str, roof: Inspection) -> RoofRow {
  is_whole = is_replaced_whole(roof)
  RoofRow {
    id,
    address: roof.details.address,
    claim_number: roof.details.claim_number,
    insurer: roof.details.terms.insurer,
    inspected_on: roof.details.inspected_on,
    is_whole,
    to_replace: if is_whole { roof.surveys.size } else { roof.found(:replace).size },
    to_repair: if is_whole { 0 } else { roof.found(:repair).size },
    unassessed: roof.found(:unassessed).size,
  }
}

pub view CaseloadScreen() {
  <article class="stack">
    <header class="row">
      <hgroup>
        <h1>{roofs.all.size.with_noun("roof")}</h1>
        <p>"Your work is saved as you go, in this browser only."</p>
      </hgroup>
      <TransferButtons/>
    </header>
    if not roofs.damaged.is_empty() { <DamagedWarning/> }
    if roofs.all.is_empty() { <NoRoofs/> } else { <RoofTable/> }
  </article>
}

view NoRoofs() {
  <div class="empty">
    <Icon name={icons.house}/>
    <p>"Choose New roof to start an inspection."</p>
    <button on.click={screens.inspect(roofs.add_example())}>"Open the example"</button>
  </div>
}

view RoofTable() {
  live columns = [
    column("address", "Address", cell_class: "wrap"),
    column("claim_number", "Claim"),
    column("insurer", "Insurer", filter: true),
    column("inspected_on", "Inspected"),
    column("to_replace", "Slopes to replace", searchable: false),
    column("to_repair", "To repair", searchable: false),
    column("unassessed", "Unassessed", searchable: false),
    data_table.actions_column("Actions"),
  ]
  live rows = roofs.all.map((id, roof) => row_for(id, roof)).sorted_by(row => row.address)
  live table = data_table.table(@rows, row => row.id, @columns, default_sort: "-inspected_on")

  <DataTable table={@table} label="Roofs">
    view cell(row, field) {
      match field {
        "address" => <OpenButton id={row.id}/>
        "inspected_on" => "{locale.date(row.inspected_on)}"
        "to_replace" if row.is_whole => <span class="badge danger">"Whole roof"</span>
        "actions" => <DeleteButton id={row.id} address={row.address}/>
        else => "{@table.cell_text(row, field)}"
      }
    }
  </DataTable>
}

view OpenButton(id: Text) {
  roof = roofs.all.get(id) else return

  <button class="plain open" on.click={screens.inspect(id)}>
    <Thumbnail
      plan={roof.plan}
      measured={roof.measured}
      outcomes={roof.surveys.map(survey => outcome_of(roof, survey))}
    />
    {roof.details.address}
  </button>
}

view DeleteButton(id: Text, address: Text) {
  action delete() {
    skip if running

    detail = "Its squares and pins go with it. This can't be undone."
    if await dialog.confirm(
      "Delete {address}?",
      detail: detail,
      accept: "Delete",
      is_destructive: true,
    ) {
      roofs.remove(id)
    }
  }

  <button class="ghost icon" aria-label="Delete {address}" on.click={delete()}>
    <Icon name={icons.trash_2}/>
  </button>
}
