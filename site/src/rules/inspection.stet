// One roof: whose it is, the insurer's terms, and a survey for each of its slopes.
import time
import ./finding { Finding, Thresholds, finding_for }
import ./measurements { Measurements }
import ./plans { Plan }
import ./slope { Facing }
import ./survey { Survey, has_room_at }

pub type Waste = Int where 0 <= it <= 100, "Enter a percentage from 0 to 100."
pub type WholeRoofTerm = Int where 1 <= it <= 100

// Each roof has its own copy, so that changing them on one never alters another's findings.
// `whole_roof_from` is the percentage that has to be lost for all of the roof to be replaced, if
// the insurer has such a rule.
pub data Terms {
  insurer: Text,
  thresholds: Thresholds,
  waste: Waste,
  whole_roof_from: WholeRoofTerm? = none,
}

pub data Details { address: Text, claim_number: Text, inspected_on: time.Date, terms: Terms }

// Until it's `measured`, it has its drawing's sample house. `front` is the way that the bottom of
// the drawing faces, which only names and the north arrow follow.
pub data Inspection {
  details: Details,
  plan: Plan,
  measured: Measurements? = none,
  front: Facing = :south,
  surveys: List<Survey>,
}

pub spec fn Inspection.matches_drawing(self) -> Bool {
  (if @measured is some(size) { size.are_allowed(@plan) })
    and @surveys.map(survey => survey.slope) == @plan.slopes(measured: @measured)
}

pub fn Inspection.new(
  take details: Details,
  plan: Plan,
  measured: Measurements? = none,
) -> Inspection {
  require if measured is some(size) { size.fault(plan) is none }
  claim result.details == details and result.plan == plan and result.measured == measured
  claim result.front is :south and result.matches_drawing()
  claim every survey in result.surveys {
    survey.pitch is none and survey.center is none and survey.pins.is_empty()
  }

  surveys = plan.slopes(measured: measured).map(slope => Survey(slope))
  Inspection { details, plan, measured, surveys }
}

// The names of the slopes whose squares wouldn't fit.
pub data NoRoom { slopes: List<Text> }

pub fn Inspection.measure(edit self, size: Measurements) {
  require size.fault(@plan) is none
  claim if fails { identical(self, old self) }
  claim if succeeds {
    identical(self, Inspection { ..old self, measured: size, surveys: @surveys })
      and @matches_drawing()
  }

  claim if succeeds {
    every index, survey in @surveys { survey.is_carried_from((old @surveys)[index]) }
  }

  // It isn't refused if each square has room where it is.
  claim if fails {
    any index, survey in @surveys {
      not has_room_at(@plan.slopes(measured: size)[index], survey.center, survey.pitch)
    }
  }

  // No slope's pitch, tallies or finding ever changes.
  claim @surveys.size == old @surveys.size
  claim every index, survey in @surveys { survey.counts_as((old @surveys)[index]) }

  slopes = @plan.slopes(measured: size)
  if slopes.size != @surveys.size { panic("a drawing has the same slopes at any size") }

  var moved = List<Survey>(), cramped = List<Text>()
  for index, survey in @surveys {
    moved.push(survey.moved_onto(slopes[index]) catch _ {
      cramped.push(@name_of(survey))
      continue
    })
  }

  if not cramped.is_empty() { fail NoRoom { slopes: cramped } }
  @measured = size
  @surveys = moved
}

pub fn Inspection.name_of(self, survey: Survey) -> Text { survey.slope.name(@front) }

pub fn Inspection.face(edit self, front: Facing) {
  claim identical(self, Inspection { ..old self, front })

  @front = front
}

pub fn Inspection.finding(self, survey: Survey) -> Finding {
  finding_for(survey, @details.terms.thresholds)
}

pub fn Inspection.found(self, wanted: Finding) -> List<Survey> {
  claim result == @surveys.filter(it => finding_for(it, @details.terms.thresholds) == wanted)

  @surveys.filter(survey => @finding(survey) == wanted)
}
