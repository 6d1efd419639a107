import icons { Icon }
import ../commands
import ../details_form { DetailsDialog }
import ../rules/draft { Draft }
import ../rules/inspection { Inspection }
import ../rules/slope { Facing }
import ../share { Share }
import ../state/editor
import ../state/roofs
import ../verdict { outcome_of, thresholds_text }
import ./measuring { MeasureButton }
import ./overhead { Overhead }
import ./slope_panel { SlopePanel }

pub view InspectScreen(roof: Inspection) {
  <div class="workspace">
    <section class="stack" aria-label="Roof">
      <Heading roof={roof}/>
      <Overhead roof={roof}/>
      <Share roof={roof}/>
      <SlopeButtons roof={roof}/>
    </section>
    <SlopePanel key={editor.selected} roof={roof} survey={roof.surveys[editor.selected]}/>
  </div>
}

view Heading(roof: Inspection) {
  var is_editing = false

  details = roof.details

  <header class="row">
    <h1>{details.address}</h1>
    <MeasureButton roof={roof}/>
    <FrontChoice front={roof.front}/>
    <button id="terms" data-tip="Edit the thresholds and details" on.click={@is_editing = true}>
      {thresholds_text(details.terms.thresholds)}
      <Icon name={icons.pencil}/>
    </button>
  </header>
  if @is_editing {
    <DetailsDialog saved={Draft.of(details)} on.close={@is_editing = false}/>
  }
}

view FrontChoice(front: Facing) {
  // A select takes letters as a text field does, to find an option. These all begin with F, which
  // would only turn the house, so its letters go to the tools. It keeps the focus, for the arrows.
  fn press(event: KeyEvent) {
    if not event.in_text_field { return }
    if event.key == "F" { event.prevent_default() }
    commands.press(KeyEvent { ..event, in_text_field: false })
  }

  <select
    aria-label="Front"
    data-tip="The way that the bottom of the drawing faces"
    value={front}
    on.change={roofs.change(roof => roof.face(value))}
    on.keydown={press(event)}
  >
    for way in Facing.all { <option value={way.name}>"Front faces {way.name}"</option> }
  </select>
}

view SlopeButtons(roof: Inspection) {
  <div class="slopes" role="group" aria-label="Slopes">
    for index, survey in roof.surveys key index {
      outcome = outcome_of(roof, survey)
      <button
        class="plain"
        data-finding={outcome.tone}
        aria-pressed={index == editor.selected}
        on.click={editor.select(index)}
      >
        <strong>{roof.name_of(survey)}</strong>
        <small>{outcome.short_label()}</small>
      </button>
    }
  </div>
}
