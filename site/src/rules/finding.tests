import ./samples { sampled }

const usual = Thresholds { repair_from: 3, replace_from: 8 }

test "a threshold is met by exactly that many hits" {
  findings = [0, 2, 3, 7, 8, 20].map(hits => finding_for(sampled(hits), usual))
  expect findings == [:no_action, :no_action, :repair, :repair, :replace, :replace]
}

test "equal thresholds leave no room for a repair" {
  strict = Thresholds { repair_from: 6, replace_from: 6 }
  expect finding_for(sampled(5), strict) == :no_action
  expect finding_for(sampled(6), strict) == :replace
}

test "a slope with no square is unassessed, however many pins it has" {
  var survey = sampled(20)
  survey.remove_square()
  expect finding_for(survey, usual) == :unassessed
}
