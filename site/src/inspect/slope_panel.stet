import ../rules/inspection { Inspection }
import ../rules/survey { Survey }
import ../verdict { Verdict }
import ./pitch_step { PitchStep }

pub view SlopePanel(roof: Inspection, survey: Survey) {
  <aside class="stack" aria-label="Selected slope">
    <header class="row">
      <h2>"{survey.slope.name} slope"</h2>
      <Verdict finding={roof.finding(survey)}/>
    </header>
    <PitchStep survey={survey} missing={roof.surveys.count(it => it.pitch is none)}/>
  </aside>
}
