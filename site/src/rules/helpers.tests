import ./geometry { Patch, Point, foot }
import ./outline { Outline }
import ./slope { Facing, Fixture, Slope }
import ./survey { Survey }

// It's 40 by 20 feet, with a chimney from (29, 9) to (31, 11).
pub fn plain_slope(facing: Facing) -> Slope {
  corners = [(0, 0), (40, 0), (40, 20), (0, 20)]
  chimney = Patch { center: at(30.0, 10.0), half_width: foot, half_height: foot }
  Slope {
    name: "Front",
    facing,
    outline: Outline { corners: corners.map(((x, y)) => Point { x: x * foot, y: y * foot }) },
    label_at: at(20.0, 25.0),
    fixtures: [Fixture { kind: :chimney, patch: chimney }],
  }
}

pub fn at(x: F64, y: F64) -> Point { Point.from_feet(x, y) }

// A 9/12 slope whose square runs from (5, 6) to (15, 14), with up to 20 hail pins in it.
pub fn sampled(hits: Int) -> Survey {
  var survey = Survey(plain_slope(:south))
  survey.set_pitch(9.0)
  survey.place_square(at(10.0, 10.0))
  for hit in 0..hits { survey.mark(at(5.25 + F64(hit) / 2.0, 10.0), :hail) }
  survey
}
