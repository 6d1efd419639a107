// A roof as it's kept in the browser. It has only what the adjuster entered, and is read back by
// entering that again, so a record that was damaged or edited by hand can't get around the rules.
import json { Json }
import ./geometry { Point }
import ./inspection { Details, Inspection }
import ./pitch { Pitch }
import ./plans { Plan }
import ./survey { Pin, Refusal, Survey }

pub data SavedSlope { pitch: Pitch?, center: Point?, pins: List<Pin> }
pub data SavedRoof { details: Details, plan: Plan, slopes: List<SavedSlope> }

pub SavedRoof is Json

pub fn SavedRoof.of(roof: Inspection) -> SavedRoof {
  slopes = roof.surveys.map(it => SavedSlope { pitch: it.pitch, center: it.center, pins: it.pins })
  SavedRoof { details: roof.details, plan: roof.plan, slopes }
}

// Returns none if the record breaks a rule.
pub fn SavedRoof.restore(self) -> Inspection? {
  var roof = Inspection(@details, @plan)
  if @slopes.size != roof.surveys.size { return none }

  for index, saved in @slopes {
    saved.enter(edit roof.surveys[index]) catch _ { return none }
  }

  roof
}

fn SavedSlope.enter(self, edit survey: Survey) {
  survey.set_pitch(@pitch)
  if @center is some(center) { survey.place_square(center) }

  // A square that had to slide to fit isn't the one that was recorded.
  if survey.center != @center { fail Refusal.no_room }
  for pin in @pins { survey.add_pin(pin) }
}
