// The slope that's being worked on, and the changes that the adjuster makes to it.
import ../rules/geometry { Point }
import ../rules/inspection { Inspection }
import ../rules/measurements { Measurements }
import ../rules/pitch { Pitch, parse_pitch }
import ../rules/survey { Cause, Refusal, Survey }
import ./notices
import ./roofs
import ./taps

// It names its roof, so that another roof opens at its own first slope.
data Choice { roof_id: Text = "", slope: Int = 0 }

pub type Tool = pin(Cause) | eraser

pub fn Tool.label(self) -> Text {
  if self is :pin(cause) { cause.label } else { "Eraser" }
}

pub table tool_key(tool: Tool) -> Literal {
  :pin(:hail) => "h"
  :pin(:wear) => "w"
  :pin(:foot) => "f"
  :eraser     => "e"
}

var choice = Choice {}
pub var tool = Tool.pin(:hail)

// Where the selected slope's square is being dragged to. Nothing is saved until it's dropped.
var dragged_to: Point? = none

pub live selected = if @choice.roof_id == roofs.open_id { @choice.slope } else { 0 }

// The open roof as it would be if the square were dropped now.
pub live shown = roofs.current.map(roof => with_square_at(roof, @selected, @dragged_to))

fn with_square_at(take roof: Inspection, slope: Int, wanted: Point?) -> Inspection {
  if wanted is some(center) {
    roof.surveys[slope].place_square(center) catch _ { return roof }
  }

  roof
}

pub fn select(slope: Int) {
  cancel_drag()
  @choice = Choice { roof_id: roofs.open_id, slope }
}

// Returns whether the slope now has that pitch.
pub fn enter_pitch(text: Str) -> Bool {
  pitch = parse_pitch(text)
  if pitch is none and not text.is_blank() {
    notices.show("Enter a pitch from 0 to 24, such as 6 or 7.5.")
    return false
  }

  set_pitch(pitch)
  roofs.current is some(roof) and roof.surveys[@selected].pitch == pitch
}

pub fn set_pitch(pitch: Pitch?) {
  slope = @selected
  correct_roof("for landing off this slope's shingles, outside the square.", roof => {
    edit survey = roof.surveys[slope]
    center = survey.center
    survey.set_pitch(pitch)
    if survey.center != center { notices.show("The square has moved to stay on this slope.") }
  }) catch refusal {
    notices.show(explain(refusal))
  }
}

pub fn fill_missing_pitches(pitch: Pitch) {
  change_roof(roof => {
    for edit survey in roof.surveys {
      if survey.pitch is none { survey.set_pitch(pitch) }
    }
  })
}

// Fails, and changes nothing, if a square would have no room.
pub fn measure(size: Measurements) {
  correct_roof("for landing off a slope. No count has changed.", roof => roof.measure(size))
}

// Makes a change that may remove pins. If it does, the page says how many, and `why`.
fn correct_roof<E>(why: Str, correct: fn(edit Inspection) fails E) fails E {
  roofs.change(roof => {
    before = count_pins(roof)
    correct(edit roof)
    removed = before - count_pins(roof)
    if removed > 0 {
      notices.show("{removed.with_noun("pin was", "pins were")} removed {why}")
    }
  })
}

fn count_pins(roof: Inspection) -> Int { roof.surveys.sum(survey => survey.pins.size) }

pub fn place_square(wanted: Point) {
  change_survey(survey => {
    (is_new, hits) = (survey.center is none, survey.hits())
    survey.place_square(wanted)

    // A new square brings up the close-up, and makes the next tap on its slope a pin.
    if is_new { taps.pause() }

    if hits is some(before) and survey.hits() is some(after) and before != after {
      notices.show("The square now holds {after.with_noun("hit")}, and not {before}.")
    }
  })
}

pub fn remove_square() { change_survey(survey => survey.remove_square()) }

pub fn choose_tool(chosen: Tool) { @tool = chosen }

pub fn use_tool(at: Point) {
  match @tool {
    :pin(cause) => change_survey(survey => survey.mark(at, cause))
    :eraser => change_survey(survey => survey.erase(at))
  }
}

pub fn clear_pins() { change_survey(survey => survey.clear_pins()) }

pub fn drag_square(wanted: Point) { @dragged_to = wanted }

pub fn drop_square() { place_square(@dragged_to.take() else return) }

pub fn cancel_drag() { @dragged_to = none }

fn change_survey(make_change: fn(edit Survey) fails Refusal) {
  slope = @selected
  change_roof(roof => make_change(edit roof.surveys[slope]))
}

fn change_roof(make_change: fn(edit Inspection) fails Refusal) {
  roofs.change(make_change) catch refusal { notices.show(explain(refusal)) }
}

table explain(refusal: Refusal) -> Str {
  :no_pitch         => "Enter this slope's pitch first. The square's shape depends on it."
  :no_room          => "At that pitch, a test square doesn't fit on this slope."
  :no_square        => "Place a test square on this slope first."
  :off_slope        => "That spot isn't on this slope's shingles."
  :same_bruise      => "That bruise is already pinned."
  :pitch_in_use     => "A slope with a test square needs a pitch. Remove the square first."
  :pins_too_close   => "At that pitch, two pins would be too close to tell apart. Erase one first."
  :pins_need_square => "Another pitch could change the count. Put the square back or clear the pins first."
}
