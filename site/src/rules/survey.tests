import ./samples { at, inspected, plain_slope, sampled }

test "a square needs a pitch, and a pin needs a square" {
  var survey = Survey(plain_slope(:south))
  expect survey.place_square(at(10.0, 10.0)) fails Refusal.no_pitch
  survey.set_pitch(9.0)
  expect survey.mark(at(10.0, 10.0), :hail) fails Refusal.no_square
  expect survey.hits() is none
  survey.place_square(at(10.0, 10.0))
  expect survey.hits() == 0
  expect survey.set_pitch(none) fails Refusal.pitch_in_use
}

// The cross gable's skylights run from x = 54.5 to 57.5, and from 59.5 to 62.5.
test "a square that's put on a skylight slides clear of both" {
  var north = copy inspected(:cross_gable, [0]).surveys[0]
  north.place_square(at(56.0, 16.0))
  expect north.center == at(49.499, 16.0)
  north.place_square(at(61.0, 16.0))
  expect north.center == at(67.501, 16.0)
}

test "pins stay on the roof when the square moves or goes" {
  var survey = sampled(3)
  survey.place_square(at(20.0, 10.0))
  expect survey.hits() == 0
  survey.remove_square()
  expect survey.hits() is none
  survey.place_square(at(10.0, 10.0))
  expect survey.hits() == 3
}
