import ../samples { at, sampled }

test "only hail inside the square is a hit, and the chalk line is inside" {
  var survey = sampled(0)
  survey.mark(at(15.0, 14.0), :hail)
  survey.mark(at(10.0, 14.001), :hail)
  survey.mark(at(9.0, 9.0), :wear)
  survey.mark(at(8.0, 8.0), :foot)
  expect survey.hits() == 1
  expect (survey.count_inside(:wear), survey.count_inside(:foot)) == (1, 1)
  expect survey.count_outside() == 1
}
