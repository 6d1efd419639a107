import icons { Icon }
import ../rules/inspection { Inspection }
import ../rules/pitch { Pitch, pitch_text }
import ../rules/survey { Survey }
import ../state/editor
import ../verdict { Verdict, outcome_of }
import ./pins_step { PinsStep }
import ./pitch_step { PitchStep }

pub view SlopePanel(roof: Inspection, survey: Survey) {
  <aside class="stack" aria-label="Selected slope">
    <header class="row">
      <h2>"{roof.name_of(survey)} slope"</h2>
      <Verdict outcome={outcome_of(roof, survey)} is_short={true}/>
    </header>
    <PitchStep survey={survey}/>
    if survey.center is none {
      <NoSquare survey={survey}/>
      if survey.pitch is some(pitch) { <SharePitch roof={roof} pitch={pitch}/> }
    } else {
      <PinsStep roof={roof} survey={survey}/>
    }
  </aside>
}

view NoSquare(survey: Survey) {
  fn place() {
    editor.place_square(survey.slope.outline.bounds().center)
    Window.focus(if survey.pitch is none { "pitch" } else { "close-up" })
  }

  is_too_small = survey.is_too_small()

  <div class="empty">
    <Icon name={icons.square_dashed}/>
    <h3>
      if is_too_small { "Too small for a test square" } else { "No test square yet" }
    </h3>
    <p>
      if is_too_small {
        at = survey.pitch.map(pitch_text) else "any pitch"
        "At {at}, this slope is too small to hold 10 × 10 ft, so it stays unassessed."
      } else if survey.pitch is none {
        "Enter the pitch first. The steeper the slope, the shorter its square looks from above."
      } else {
        "This slope stays unassessed until you sample it."
      }
    </p>
    <button class="primary" on.click={place()}>"Place test square"</button>
    if not survey.pins.is_empty() {
      <button class="small" on.click={editor.clear_pins()}>"Clear pins"</button>
    }
  </div>
}

// Most houses have one pitch throughout.
view SharePitch(roof: Inspection, pitch: Pitch) {
  missing = roof.surveys.count(it => it.pitch is none)

  if missing > 0 {
    <button on.click={editor.fill_missing_pitches(pitch)}>
      "Use {pitch_text(pitch)} for the {missing.with_noun("slope")} with no pitch"
    </button>
  }
}
