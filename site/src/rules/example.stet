// A roof that's most of the way through its inspection, for a first visit. The storm came from the
// northwest, and the garage's east slope is left for the visitor to do.
import time
import ./finding { Thresholds }
import ./geometry { Point }
import ./inspection { Details, Inspection, Terms }
import ./pitch { Pitch }
import ./survey { Cause, Survey }

// Where the bruises fall, in feet from the center of a square.
const scatter = [
  (-3.4, -3.1), (2.2, 1.4), (-1.1, 3.6), (3.7, -2.6), (0.4, -1.2), (-2.6, 0.7), (3.3, 3.8),
  (1.3, -4.0), (-4.1, 2.9), (4.2, 0.2), (-1.5, -2.4), (0.9, 2.9), (-0.4, 0.9), (-4.2, -1.0),
]

pub fn example(inspected_on: time.Date) -> Inspection {
  thresholds = Thresholds { repair_from: 3, replace_from: 8 }
  terms = Terms { insurer: "Example Mutual", thresholds, waste: 12 }
  details = Details {
    address: "418 Larkspur Lane (example)",
    claim_number: "HX-20417",
    inspected_on,
    terms,
  }

  var roof = Inspection(details, :hip_and_valley)
  record_damage(edit roof.surveys) catch _ { panic("the example fits its drawing") }
  roof
}

fn record_damage(edit surveys: List<Survey>) {
  sample(edit surveys[0], 6.0, Point.from_feet(42.0, 17.0), hail: 11, wear: 2, foot: 1)
  surveys[0].mark(Point.from_feet(48.1, 15.0), :hail)
  sample(edit surveys[1], 6.0, Point.from_feet(75.0, 25.0), hail: 1, wear: 3)
  sample(edit surveys[2], 6.0, Point.from_feet(38.0, 33.0), hail: 4, wear: 1, foot: 2)
  sample(edit surveys[3], 6.0, Point.from_feet(21.0, 25.0), hail: 9)
  sample(edit surveys[4], 6.0, Point.from_feet(54.0, 47.0), hail: 6, foot: 1)
}

fn sample(
  edit survey: Survey,
  pitch: Pitch,
  center: Point,
  hail: Size,
  wear: Size = 0,
  foot: Size = 0,
) {
  survey.set_pitch(pitch)
  survey.place_square(center)
  causes =
    List.filled(hail, Cause.hail) + List.filled(wear, Cause.wear) + List.filled(foot, Cause.foot)
  for index, cause in causes {
    // Starting at another spot keeps the squares from looking alike.
    offset = scatter[(hail + index) % scatter.size]
    survey.mark(survey.slope.point_at(center, offset, pitch), cause)
  }
}
