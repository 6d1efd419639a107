import icons { Icon }
import ../details_form { DetailsDialog }
import ../rules/draft { Draft }
import ../rules/inspection { Details, Inspection }
import ../state/editor
import ../state/roofs
import ../verdict { thresholds_text }
import ./overhead { Overhead }
import ./slope_panel { SlopePanel }

pub view InspectScreen(roof: Inspection) {
  <div class="workspace">
    <section class="stack" aria-label="Roof">
      <Heading details={roof.details}/>
      <Overhead roof={roof}/>
      <SlopeButtons roof={roof}/>
    </section>
    <SlopePanel key={editor.selected} roof={roof} survey={roof.surveys[editor.selected]}/>
  </div>
}

view Heading(details: Details) {
  var is_editing = false

  <header class="row">
    <h1>{details.address}</h1>
    <button id="terms" data-tip="Edit the thresholds and details" on.click={@is_editing = true}>
      {thresholds_text(details.terms.thresholds)}
      <Icon name={icons.pencil}/>
    </button>
  </header>
  if @is_editing {
    <DetailsDialog
      title="Details and thresholds"
      accept="Save"
      start={Draft.of(details)}
      on.save={roofs.change(roof => roof.details = copy value)}
      on.close={@is_editing = false}
    />
  }
}

view SlopeButtons(roof: Inspection) {
  <div class="slopes" role="group" aria-label="Slopes">
    for index, survey in roof.surveys key index {
      finding = roof.finding(survey)
      <button
        class="plain"
        data-finding={finding.name}
        aria-pressed={index == editor.selected}
        on.click={editor.select(index)}
      >
        <strong>{survey.slope.name}</strong>
        <small>{finding.label}</small>
      </button>
    }
  </div>
}
