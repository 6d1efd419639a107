// One roof: whose it is, the insurer's terms, and a survey for each of its slopes.
import time
import ./finding { Finding, Thresholds, finding_for }
import ./plans { Plan }
import ./slope { Facing }
import ./survey { Survey }

pub type Waste = Int where 0 <= it <= 100, "Enter a percentage from 0 to 100."

// Each roof has its own copy, so that changing them on one never alters another's findings.
pub data Terms { insurer: Text, thresholds: Thresholds, waste: Waste }

pub data Details { address: Text, claim_number: Text, inspected_on: time.Date, terms: Terms }

// `front` is the way that the bottom of the drawing faces. Only names and the north arrow follow it.
pub data Inspection { details: Details, plan: Plan, front: Facing = :south, surveys: List<Survey> }

pub spec fn Inspection.matches_drawing(self) -> Bool {
  @surveys.map(survey => survey.slope) == @plan.slopes()
}

pub fn Inspection.new(take details: Details, plan: Plan) -> Inspection {
  claim result.details == details and result.plan == plan and result.matches_drawing()
  claim every survey in result.surveys {
    survey.pitch is none and survey.center is none and survey.pins.is_empty()
  }

  Inspection { details, plan, surveys: plan.slopes().map(slope => Survey(slope)) }
}

pub fn Inspection.name_of(self, survey: Survey) -> Text { survey.slope.name(@front) }

pub fn Inspection.face(edit self, front: Facing) {
  claim identical(self, Inspection { ..old self, front })

  @front = front
}

pub fn Inspection.finding(self, survey: Survey) -> Finding {
  finding_for(survey, @details.terms.thresholds)
}

pub fn Inspection.found(self, wanted: Finding) -> List<Survey> {
  claim result == @surveys.filter(it => finding_for(it, @details.terms.thresholds) == wanted)

  @surveys.filter(survey => @finding(survey) == wanted)
}
