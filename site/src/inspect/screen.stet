import ../rules/inspection { Inspection }
import ../state/editor
import ./overhead { Overhead }
import ./slope_panel { SlopePanel }

pub view InspectScreen(roof: Inspection) {
  <div class="workspace">
    <section class="stack" aria-label="Roof">
      <header class="row">
        <h1>{roof.details.address}</h1>
      </header>
      <Overhead roof={roof}/>
      <SlopeButtons roof={roof}/>
    </section>
    <SlopePanel key={editor.selected} roof={roof} survey={roof.surveys[editor.selected]}/>
  </div>
}

view SlopeButtons(roof: Inspection) {
  <div class="slopes" role="group" aria-label="Slopes">
    for index, survey in roof.surveys key index {
      finding = roof.finding(survey)
      <button
        class="plain"
        data-finding={finding.name}
        aria-pressed={index == editor.selected}
        on.click={editor.select(index)}
      >
        <strong>{survey.slope.name}</strong>
        <small>{finding.label}</small>
      </button>
    }
  </div>
}
