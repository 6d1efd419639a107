// The slope that's being worked on, and the changes that the adjuster makes to it.
import widgets/toasts
import ../rules/pitch { Pitch }
import ../rules/survey { Refusal, Survey }
import ./roofs

// It names its roof, so that another roof opens at its own first slope.
data Choice { roof_id: Text = "", slope: Int = 0 }

var choice = Choice {}

pub live selected = if @choice.roof_id == roofs.open_id { @choice.slope } else { 0 }

pub fn select(slope: Int) { @choice = Choice { roof_id: roofs.open_id, slope } }

pub fn set_pitch(pitch: Pitch?) { change_survey(survey => survey.set_pitch(pitch)) }

pub fn fill_missing_pitches(pitch: Pitch) {
  roofs.change(roof => {
    for edit survey in roof.surveys {
      if survey.pitch is none { survey.set_pitch(pitch) }
    }
  }) catch refusal {
    toasts.show(explain(refusal))
  }
}

fn change_survey(make_change: fn(edit Survey) fails Refusal) {
  slope = @selected
  roofs.change(roof => make_change(edit roof.surveys[slope])) catch refusal {
    toasts.show(explain(refusal))
  }
}

table explain(refusal: Refusal) -> Str {
  :no_pitch     => "Enter this slope's pitch first. The square's shape depends on it."
  :no_room      => "At that pitch, a test square doesn't fit on this slope."
  :no_square    => "Place a test square on this slope first."
  :off_slope    => "That spot isn't on this slope's shingles."
  :pitch_in_use => "A slope with a test square needs a pitch. Remove the square first."
}
