import fields
import extra/data_table { column }
import ../rules/inspection { Inspection }
import ../rules/materials {
  Materials, bundles_per_square, materials_for, roll_area, shingles_per_bundle, square_area,
}
import ../rules/whole_roof { is_replaced_whole }

data Line { item: Text, quantity: Text, basis: Text }

Line is fields.Fields

fn lines_for(order: Materials, waste: Int, is_whole: Bool) -> List<Line> {
  torn_off = if is_whole { "the whole roof" } else { "the slopes to replace" }
  seams = if is_whole { "Each on the roof" } else { "Each that borders a slope to replace" }
  squares = (F64(order.tear_off_area) / F64(square_area)).to_fixed(2)
  repair_bundles = order.repair_shingles.ceil_div(shingles_per_bundle).with_noun("bundle")
  [
    measured("Tear-off", order.tear_off_area, "sq ft", "{squares} squares, on {torn_off}"),
    counted(
      "Shingles",
      order.bundles,
      "bundle",
      "{bundles_per_square} to a square, with {waste}% waste",
    ),
    counted(
      "Underlayment",
      order.underlayment_rolls,
      "roll",
      "{roll_area} sq ft to a roll, with {waste}% waste",
    ),
    measured("Starter strip", order.starter_feet, "ft", "Eaves"),
    measured("Drip edge", order.drip_edge_feet, "ft", "Eaves and rakes"),
    measured("Hip and ridge cap", order.cap_feet, "ft", seams),
    measured("Valley flashing", order.valley_feet, "ft", seams),
    counted(
      "Spot repairs",
      order.repair_shingles,
      "shingle",
      "Hits × squares on each slope to repair, which takes {repair_bundles}",
    ),
  ].filter_map(line => line)
}

fn measured(item: Str, amount: Int, unit: Str, basis: Str) -> Line? {
  if amount == 0 { return none }
  Line { item, quantity: "{amount.with_commas()} {unit}", basis }
}

fn counted(item: Str, count: Int, noun: Str, basis: Str) -> Line? {
  if count == 0 { return none }
  Line { item, quantity: count.with_noun(noun), basis }
}

pub view Quantities(roof: Inspection) {
  live columns = [
    column("item", "Item", sortable: false),
    column("quantity", "Quantity", sortable: false, numeric: true, cell_class: "card-top"),
    column("basis", "Basis", sortable: false, cell_class: "wrap"),
  ]
  live is_whole = is_replaced_whole(roof)
  live lines = lines_for(materials_for(roof), roof.details.terms.waste, @is_whole)
  live table = data_table.table(@lines, line => line.item, @columns)
  live unassessed = roof.found(:unassessed).map(survey => roof.name_of(survey))

  if not @unassessed.is_empty() {
    <p class="alert warning">
      "These quantities {if @is_whole { "include" } else { "leave out" }} what's unassessed: "
      "{@unassessed.join(", ")}."
    </p>
  }
  <data_table.Table
    table={@table}
    label="Materials"
    id="materials"
    empty="No slope has been found to need repair or replacement."
  />
}
