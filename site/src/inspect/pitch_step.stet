// The field for a slope's pitch, and what that pitch does to the drawing's measurements.
import math
import ../rules/pitch { Pitch, pitch_text, radians, slope_factor }
import ../rules/survey { Survey }
import ../rules/tenths { tenths_text }
import ../state/editor

const usual_pitches: List<Pitch> = [3.0, 4.0, 5.0, 6.0, 7.0, 8.0, 9.0, 10.0, 11.0, 12.0]

pub view PitchStep(survey: Survey) {
  // The field would keep the keys for the tools and Undo. The focus doesn't go to the close-up,
  // where a second Enter would pin.
  fn finish(text: Str) {
    if editor.enter_pitch(text) { Window.focus("areas") }
  }

  <div class="pitch">
    <div>
      <label>
        "Pitch"
        <span class="input">
          <input
            id="pitch"
            aria-label="Pitch"
            inputmode="decimal"
            autocomplete="off"
            value={survey.pitch.map(pitch => tenths_text(pitch.units)) else ""}
            on.change={_ = editor.enter_pitch(value)}
            on.keydown={if event.key == "Enter" { finish(value) }}
          />
          <span class="muted">"in 12"</span>
        </span>
      </label>
      <p id="areas" class="areas muted" tabindex="-1">
        <span>"{survey.slope.overhead_area().with_commas()} sq ft from above"</span>
        if survey.true_area() is some(area) {
          <strong>"{area.with_commas()} sq ft true area"</strong>
        }
      </p>
    </div>
    if survey.pitch is some(pitch) { <CrossSection pitch={pitch}/> }
  </div>

  // These stay once there's a pitch, or leaving the field would move the button that's being
  // clicked.
  if survey.center is none { <UsualPitches chosen={survey.pitch}/> }
}

view UsualPitches(chosen: Pitch?) {
  <div class="usual" role="group" aria-label="Usual pitches">
    for pitch in usual_pitches key pitch.units {
      <button class="small" aria-pressed={chosen == pitch} on.click={editor.set_pitch(pitch)}>
        {pitch_text(pitch)}
      </button>
    }
  </div>
}

// A side view of the test square, in feet, above the shorter length that it covers on the drawing.
view CrossSection(pitch: Pitch) {
  angle = radians(pitch)
  degrees = angle * 180.0 / math.pi
  (seen, rise) = (10.0 / slope_factor(pitch), 10.0 * angle.sin())

  <svg class="section" viewBox="-9 -7 18 14" role="group" aria-label="Side view of the test square">
    <g transform="translate({-seen / 2.0} {rise / 2.0 - 0.8})">
      <polygon points="0,0 {seen},0 {seen},{-rise}"/>
      <line class="seen" x2={seen}/>
      <g transform="rotate({-degrees})">
        <line class="true" x2="10"/>
        <text x="5" y="-0.9">"10 ft at {degrees.to_fixed(0)}°"</text>
      </g>
      <text x={seen / 2.0} y="2.1">"{seen.to_fixed(2)} ft from above"</text>
    </g>
  </svg>
}
