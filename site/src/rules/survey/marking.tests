import ../samples { at, inspected, sampled }

test "a pin can't go off the slope or on the chimney" {
  var survey = sampled(0)
  expect survey.mark(at(10.0, 21.0), :hail) fails Refusal.off_slope
  expect survey.mark(at(30.0, 10.0), :hail) fails Refusal.off_slope
}

// The cross gable's skylights run from x = 54.5 to 57.5, and from 59.5 to 62.5.
test "a pin can go between the skylights, but not on either" {
  var north = copy inspected(:cross_gable, [0]).surveys[0]
  expect north.mark(at(each(54.5, 57.5, 59.5, 62.5), 16.0), :hail) fails Refusal.off_slope
  for x in [54.499, 57.501, 59.499, 62.501] { north.mark(at(x, 16.0), :hail) }
  expect north.pins.size == 4
}

test "marking a bruise again changes its cause" {
  var survey = sampled(0)
  survey.mark(at(10.0, 10.0), :hail)
  survey.mark(at(10.1, 10.1), :wear)
  expect survey.pins == [Pin { at: at(10.0, 10.0), cause: :wear }]
}

// At 9/12, 0.2 ft up the drawing is 0.25 ft on the shingles, and 0.16 is 0.2.
test "bruises a quarter of a foot apart on the shingles are two hits, and nearer ones are one" {
  (east, south, hits) =
    each((250, 0, 2), (249, 0, 1), (0, 200, 2), (0, 199, 1), (-150, -160, 2), (-150, -159, 1))
  var survey = sampled(0)
  survey.mark(at(10.0, 10.0), :hail)
  survey.mark(at(10.0, 10.0).moved(east, south), :hail)
  expect survey.hits() == hits
}

test "the eraser reaches just under 0.8 ft on the shingles" {
  (east, south, left) = each((800, 0, 1), (799, 0, 0), (0, 640, 1), (0, 639, 0))
  var survey = sampled(0)
  survey.mark(at(10.0, 10.0), :hail)
  survey.erase(at(10.0, 10.0).moved(east, south))
  expect survey.pins.size == left
}

test "the eraser takes only the nearest pin" {
  var survey = sampled(0)
  for x in [10.0, 10.5, 11.0] { survey.mark(at(x, 10.0), :hail) }
  survey.erase(at(10.6, 10.0))
  survey.erase(at(13.0, 10.0))
  expect survey.pins.map(pin => pin.at.x) == [10_000, 11_000]
}
