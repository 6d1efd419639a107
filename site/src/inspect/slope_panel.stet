import icons { Icon }
import ../rules/inspection { Inspection }
import ../rules/survey { Survey }
import ../state/editor
import ../verdict { Verdict }
import ./pitch_step { PitchStep }

pub view SlopePanel(roof: Inspection, survey: Survey) {
  <aside class="stack" aria-label="Selected slope">
    <header class="row">
      <h2>"{survey.slope.name} slope"</h2>
      <Verdict finding={roof.finding(survey)}/>
    </header>
    <PitchStep survey={survey} missing={roof.surveys.count(it => it.pitch is none)}/>
    if survey.center is none {
      <NoSquare survey={survey}/>
    } else {
      <button class="ghost small" on.click={editor.remove_square()}>"Remove square"</button>
    }
  </aside>
}

view NoSquare(survey: Survey) {
  <div class="empty">
    <Icon name={icons.square_dashed}/>
    <h3>"No test square yet"</h3>
    <p>
      if survey.pitch is none {
        "Enter the pitch first. The steeper the slope, the shorter its square looks from above."
      } else {
        "This slope stays unassessed until you sample it."
      }
    </p>
    <button class="primary" on.click={editor.place_square(survey.slope.outline.bounds().center)}>
      "Place test square"
    </button>
  </div>
}
