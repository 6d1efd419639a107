// Holds a slope's test square against the insurer's thresholds.
import ./survey { Pin, Survey }

pub type Threshold = Int where it >= 1, "Enter 1 or more hits."

// Both are hail hits in one test square. If they're equal, the insurer never repairs.
pub data Thresholds { repair_from: Threshold, replace_from: Threshold }
  where repair_from <= replace_from

pub table Finding | label: Str {
  replace         | "Replace"
  repair          | "Repair"
  no_action       | "No action"
  unassessed      | "Unassessed"
}

pub fn finding_for(survey: Survey, thresholds: Thresholds) -> Finding {
  claim (result is :unassessed) == (survey.center is none)
  claim if survey.hits() is some(hits) {
    (result is :replace) == (hits >= thresholds.replace_from)
      and (result is :no_action) == (hits < thresholds.repair_from)
  }

  // The insurer is never asked to pay for a slope that has only wear and foot damage.
  claim if result is :repair | :replace {
    any pin in survey.pins { pin.cause is :hail }
  }

  hits = survey.hits() else return :unassessed
  if hits >= thresholds.replace_from { return :replace }
  if hits >= thresholds.repair_from { :repair } else { :no_action }
}

// Nor does an owner gain or lose by a pin that isn't hail, or that's outside the square.
pub proof fn other_pins_change_nothing(
  before: Survey,
  after: Survey,
  pin: Pin,
  thresholds: Thresholds,
) {
  require after.slope == before.slope
    and after.pitch == before.pitch
    and after.center == before.center
  require after.pins == before.pins + [pin]
  require pin.cause is not :hail or not before.is_in_sample(pin)
  claim finding_for(after, thresholds) == finding_for(before, thresholds)
}
