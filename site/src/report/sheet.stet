// The sheet that goes in the claim's file.
import icons { Icon }
import locale
import extra/zoomable { Zoomable }
import ../drawing/roof { RoofDrawing }
import ../drawing/shapes { PinIcon }
import ../rules/inspection { Details, Inspection }
import ../rules/measurements { Wing }
import ../rules/size_draft { wing_noun }
import ../rules/survey { Cause }
import ../rules/tenths { tenths_text }
import ../rules/whole_roof { is_replaced_whole }
import ../share { Share }
import ../verdict { Outcome, outcome_of, thresholds_text }
import ./findings { FindingsTable }
import ./quantities { Quantities }

pub view ReportScreen(roof: Inspection) {
  <article class="stack">
    <Heading details={roof.details}/>
    <p id="house">
      "{size_text(roof)} The front, at the bottom of the drawing, faces {roof.front.name}."
    </p>
    <Share roof={roof}/>
    <Totals roof={roof}/>
    <figure>
      <Zoomable label="Roof drawing">
        <RoofDrawing roof={roof} role="img" aria-label="Annotated roof"/>
      </Zoomable>
      <Legend/>
    </figure>
    <section class="stack">
      <h2>"Findings"</h2>
      <FindingsTable roof={roof}/>
      <p class="muted">
        "Each test square lies wholly on its slope, and is 10 × 10 ft on the shingles. "
        "Hail, Wear and Foot count the pins inside it, and only Hail is held against the thresholds."
      </p>
    </section>
    <section class="stack">
      <h2>"Materials"</h2>
      <Quantities roof={roof}/>
    </section>
  </article>
}

view Heading(details: Details) {
  <header class="row">
    <hgroup>
      <p>"Hail damage report"</p>
      <h1>{details.address}</h1>
    </hgroup>
    <button class="primary end" on.click={Window.print()}>
      <Icon name={icons.printer}/>"Print or save as PDF"
    </button>
  </header>
  <dl class="facts">
    <Fact name="Insurer" text={details.terms.insurer}/>
    <Fact name="Claim" text={details.claim_number}/>
    <Fact name="Inspected" text={locale.date(details.inspected_on)}/>
    <Fact name="Thresholds" text={thresholds_text(details.terms.thresholds)}/>
  </dl>
}

fn size_text(roof: Inspection) -> Text {
  size = roof.measured
    else return "This roof hasn't been measured, so its areas and quantities are a sample house's."
  house = "Measured from above, the house is {tenths_text(size.length.units)} ft long "
    + "and {tenths_text(size.width.units)} ft wide."
  Wing { width, reach, distance } = size.wing else return house
  "{house} Its {wing_noun(roof.plan)} is {tenths_text(width.units)} ft wide, "
    + "reaches {tenths_text(reach.units)} ft past the eave, "
    + "and is {tenths_text(distance.units)} ft from the left end."
}

view Fact(name: Str, text: Str) {
  if not text.is_empty() { <div><dt class="muted">{name}</dt><dd>{text}</dd></div> }
}

view Totals(roof: Inspection) {
  possible: List<Outcome> = if is_replaced_whole(roof) {
    [:replace, :with_rest, :unassessed_with_rest]
  } else {
    [:replace, :repair, :no_action, :unassessed]
  }

  <dl class="totals">
    for outcome in possible {
      slopes = roof.surveys.filter(survey => outcome_of(roof, survey) == outcome)
      areas = slopes.filter_map(survey => survey.true_area())
      <div data-finding={outcome.tone}>
        <dt>{outcome.label}</dt>
        <dd class="count">{slopes.size.with_noun("slope")}</dd>
        <dd class="muted">
          if areas.size == slopes.size {
            "{areas.sum().with_commas()} sq ft"
          } else {
            "Area not known"
          }
        </dd>
      </div>
    }
  </dl>
}

view Legend() {
  <figcaption class="row">
    for cause in Cause.all { <span><PinIcon cause={cause}/>{cause.label}</span> }
    <span><PinIcon cause={:hail} is_outside={true}/>"Outside a square, and not counted"</span>
  </figcaption>
}
