import time
import ./finding { Thresholds }
import ./geometry { Patch, Point, foot }
import ./inspection { Details, Inspection, Terms }
import ./measurements { Feet, Measurements, Wing }
import ./outline { Outline }
import ./plans { Plan }
import ./slope { Facing, Fixture, Slope }
import ./survey { Survey }

// It's 40 by 20 feet, with a chimney from (29, 9) to (31, 11).
pub fn plain_slope(facing: Facing) -> Slope {
  corners = [(0, 0), (40, 0), (40, 20), (0, 20)]
  chimney = Patch { center: at(30.0, 10.0), half_width: foot, half_height: foot }
  Slope {
    facing,
    outline: Outline { corners: corners.map(((x, y)) => Point { x: x * foot, y: y * foot }) },
    fixtures: [Fixture { kind: :chimney, patch: chimney }],
  }
}

pub fn at(x: F64, y: F64) -> Point { Point.from_feet(x, y) }

// A whole number of feet across or down a sample's drawing, on the house or near it.
pub type NearHouse = Int where 10 <= it <= 80

// A 9/12 slope whose square runs from (5, 6) to (15, 14), with up to 20 hail pins in it.
pub fn sampled(hits: Int) -> Survey {
  var survey = Survey(plain_slope(:south))
  survey.set_pitch(9.0)
  survey.place_square(at(10.0, 10.0))
  for hit in 0..hits { survey.mark(at(5.25 + F64(hit) / 2.0, 10.0), :hail) }
  survey
}

// A roof at 9/12 with this many hits on each slope. It's repaired from 3 and replaced from 8.
pub fn inspected(plan: Plan, hits: [Int], measured: Measurements? = none) -> Inspection {
  thresholds = Thresholds { repair_from: 3, replace_from: 8 }
  terms = Terms { insurer: "Plains Mutual", thresholds, waste: 10 }
  inspected_on = time.Date.of(2027, 3, 1) else panic("that's a date")
  var roof = Inspection(
    Details { address: "9 Elm St", claim_number: "", inspected_on, terms },
    plan,
    measured: measured,
  )
  for index, count in hits {
    edit survey = roof.surveys[index]
    survey.set_pitch(9.0)
    survey.place_square(survey.slope.outline.bounds().center)
    center = survey.center else panic("the square was just placed")
    for hit in 0..count {
      survey.mark(center.moved(hit % 4 * 500, hit / 4 * 500), :hail)
    }
  }

  roof
}

// Any house that's allowed. Each number is a share of the way from the least that it could be to
// the most, and those near either end are at it, since mistakes are likeliest there.
pub data House { plan: Plan, shares: [Share; 5] }
pub type Share = Int where -300 <= it <= 1500

fn between(least: Int, most: Int, share: Share) -> Int {
  least + (most - least) * Int(share).clamp(0, 1200) / 1200
}

pub fn House.size(self) -> Measurements {
  length = between(120, 1200, @shares[0])
  width = between(120, if @plan.is_hipped { length } else { 1200 }, @shares[1])
  wing_width = between(80, min(width - 1, length - 20), @shares[2])
  wing = Wing {
    width: Feet.units(wing_width),
    reach: Feet.units(between(10, 600, @shares[3])),
    distance: Feet.units(between(10, length - wing_width - 10, @shares[4])),
  }

  Measurements {
    length: Feet.units(length),
    width: Feet.units(width),
    wing: if @plan.wing is none { none } else { wing },
  }
}

pub fn House.slopes(self) -> List<Slope> { @plan.slopes(measured: @size()) }
