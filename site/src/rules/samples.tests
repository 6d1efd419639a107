import time
import ./finding { Thresholds }
import ./geometry { Patch, Point, foot }
import ./inspection { Details, Inspection, Terms }
import ./outline { Outline }
import ./plans { Plan }
import ./slope { Facing, Fixture, Slope }
import ./survey { Survey }

// It's 40 by 20 feet, with a chimney from (29, 9) to (31, 11).
pub fn plain_slope(facing: Facing) -> Slope {
  corners = [(0, 0), (40, 0), (40, 20), (0, 20)]
  chimney = Patch { center: at(30.0, 10.0), half_width: foot, half_height: foot }
  Slope {
    facing,
    outline: Outline { corners: corners.map(((x, y)) => Point { x: x * foot, y: y * foot }) },
    label_at: at(20.0, 25.0),
    fixtures: [Fixture { kind: :chimney, patch: chimney }],
  }
}

pub fn at(x: F64, y: F64) -> Point { Point.from_feet(x, y) }

// A 9/12 slope whose square runs from (5, 6) to (15, 14), with up to 20 hail pins in it.
pub fn sampled(hits: Int) -> Survey {
  var survey = Survey(plain_slope(:south))
  survey.set_pitch(9.0)
  survey.place_square(at(10.0, 10.0))
  for hit in 0..hits { survey.mark(at(5.25 + F64(hit) / 2.0, 10.0), :hail) }
  survey
}

// A 9/12 roof with this many hits on each slope. It's repaired from 3 and replaced from 8.
pub fn inspected(plan: Plan, hits: [Int]) -> Inspection {
  thresholds = Thresholds { repair_from: 3, replace_from: 8 }
  terms = Terms { insurer: "Plains Mutual", thresholds, waste: 10 }
  inspected_on = time.Date.of(2027, 3, 1) else panic("that's a date")
  var roof =
    Inspection(Details { address: "9 Elm St", claim_number: "", inspected_on, terms }, plan)
  for index, count in hits {
    edit survey = roof.surveys[index]
    survey.set_pitch(9.0)
    survey.place_square(survey.slope.outline.bounds().center)
    center = survey.center else panic("the square was just placed")
    for hit in 0..count {
      survey.mark(center.moved(hit % 4 * 500, hit / 4 * 500), :hail)
    }
  }

  roof
}
