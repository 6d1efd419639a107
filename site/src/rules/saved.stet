// A roof as it's kept in the browser. It has only what the adjuster entered, and is read back by
// entering that again, so a record that was damaged or edited by hand can't get around the rules.
import json { Json }
import ./geometry { Point }
import ./inspection { Details, Inspection }
import ./measurements { Measurements }
import ./pitch { Pitch }
import ./plans { Plan }
import ./slope { Facing, Slope, is_on_shingles }
import ./survey { Pin, Refusal, Survey, are_separate, has_room_at }

pub data SavedSlope { pitch: Pitch?, center: Point?, pins: List<Pin> }

pub data SavedRoof {
  details: Details,
  plan: Plan,
  measured: Measurements? = none,
  front: Facing = :south,
  slopes: List<SavedSlope>,
}

// A roof that's unmeasured and faces south is written just as it was before there was a choice.
pub SavedRoof is Json { omits_defaults = true }

pub fn SavedRoof.of(roof: Inspection) -> SavedRoof {
  slopes = roof.surveys.map(it => SavedSlope { pitch: it.pitch, center: it.center, pins: it.pins })
  SavedRoof {
    details: roof.details,
    plan: roof.plan,
    measured: roof.measured,
    front: roof.front,
    slopes,
  }
}

pub spec fn SavedRoof.keeps_rules(self) -> Bool {
  if @measured is some(size) and not size.are_allowed(@plan) { return false }
  drawn = @plan.slopes(measured: @measured)
  @slopes.size == drawn.size and every index, saved in @slopes { saved.keeps_rules(drawn[index]) }
}

spec fn SavedSlope.keeps_rules(self, slope: Slope) -> Bool {
  has_room_at(slope, @center, @pitch)
    and are_separate(@pins, slope)
    and every pin in @pins { is_on_shingles(pin.at, slope) }
}

pub spec fn SavedRoof.is_record_of(self, roof: Inspection) -> Bool {
  @details == roof.details
    and @plan == roof.plan
    and @measured == roof.measured
    and @front == roof.front
    and @slopes.size == roof.surveys.size
    and every index, saved in @slopes { saved.is_record_of(roof.surveys[index]) }
}

spec fn SavedSlope.is_record_of(self, survey: Survey) -> Bool {
  @pitch == survey.pitch and @center == survey.center and @pins == survey.pins
}

// None of the adjuster's work is lost or altered between saving a roof and reading it back.
pub proof fn reads_back(roof: Inspection) {
  require roof.matches_drawing()
  claim SavedRoof.of(roof).restore() == roof
}

pub fn SavedRoof.restore(self) -> Inspection? {
  claim (result is not none) == @keeps_rules()
  claim if result is some(restored) { @is_record_of(restored) and restored.matches_drawing() }

  if @measured is some(size) and size.fault(@plan) is not none { return none }

  var roof = Inspection(@details, @plan, measured: @measured)
  roof.face(@front)
  if @slopes.size != roof.surveys.size { return none }

  for index, saved in @slopes {
    saved.enter(edit roof.surveys[index]) catch _ { return none }
  }

  roof
}

fn SavedSlope.enter(self, edit survey: Survey) {
  claim survey.slope == old survey.slope
  claim succeeds == @keeps_rules(survey.slope)
  claim if succeeds { @is_record_of(survey) }

  survey = Survey(survey.slope, pitch: @pitch)
  if @center is some(center) { survey.place_square(center) }

  // A square that had to slide to fit isn't the one that was recorded.
  if survey.center != @center { fail Refusal.no_room }
  for pin in @pins { survey.add_pin(pin) }
}
