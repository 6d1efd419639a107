// Whether so much of a roof is lost that the insurer pays for all of it.
import ./inspection { Inspection }
import ./materials { area_of }
import ./survey { Survey }

pub spec fn lost_area(roof: Inspection) -> Int { roof.found(:replace).sum(area_of) }

pub spec fn roof_area(roof: Inspection) -> Int { roof.surveys.sum(area_of) }

spec fn has_every_pitch(roof: Inspection) -> Bool {
  every survey in roof.surveys { survey.pitch is not none }
}

// Nothing is rounded here but each slope's area.
pub spec fn reaches_term(roof: Inspection) -> Bool {
  roof.details.terms.whole_roof_from is some(term)
    and has_every_pitch(roof)
    and 100 * lost_area(roof) >= term * roof_area(roof)
}

// In true square feet. `lost` is the area of the slopes whose own hits have them replaced.
pub data Loss { lost: Int, out_of: Int }

// Returns none while a slope has no pitch, since leaving out its area would swell the share.
pub fn loss_of(roof: Inspection) -> Loss? {
  claim (result is not none) == has_every_pitch(roof)
  claim if result is some(loss) {
    loss.lost == lost_area(roof) and loss.out_of == roof_area(roof)
  }

  if roof.surveys.any(survey => survey.pitch is none) { return none }
  Loss { lost: roof.found(:replace).sum(pitched_area), out_of: roof.surveys.sum(pitched_area) }
}

pub fn pitched_area(survey: Survey) -> Int {
  survey.true_area() else panic("the slope has a pitch")
}

pub fn Loss.percent(self) -> Int {
  require @lost >= 0 and @out_of > 0
  claim result * @out_of <= 100 * @lost < (result + 1) * @out_of

  100 * @lost / @out_of
}

pub fn is_replaced_whole(roof: Inspection) -> Bool {
  claim result == reaches_term(roof)

  // However low the term, the insurer never buys a roof on which no slope has earned replacing.
  claim if result { not roof.found(:replace).is_empty() }

  term = roof.details.terms.whole_roof_from else return false
  loss_of(roof) is some(loss) and loss.percent() >= term
}

// Whether a slope is replaced only because the whole roof is.
pub fn goes_with_rest(roof: Inspection, survey: Survey) -> Bool {
  claim result == (reaches_term(roof) and roof.finding(survey) is not :replace)

  is_replaced_whole(roof) and roof.finding(survey) is not :replace
}
