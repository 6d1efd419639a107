import ./samples { inspected }

// At 9/12 the slope factor is exactly 1.25, so these answers were worked out by hand.

test "one side of a gable is replaced, and the other is repaired" {
  // Each side is 56 by 18.75 feet, which is 1,050 sq ft, or 1,155 with 10% waste.
  expect materials_for(inspected(:gable, [8, 3])) == Materials {
    tear_off_area: 1050,
    bundles: 35,
    underlayment_rolls: 3,
    starter_feet: 56,
    drip_edge_feet: 94,
    cap_feet: 56,
    repair_shingles: 32,
  }
}

test "a ridge or a hip between two replaced slopes is counted once" {
  expect materials_for(inspected(:gable, [8, 8])).cap_feet == 56

  // The ridge is 24 feet, and each of four hips is the diagonal of 17 by 21.25, or 27.21.
  hip = materials_for(inspected(:hip, [8, 8, 8, 8]))
  expect (hip.cap_feet, hip.starter_feet, hip.drip_edge_feet, hip.valley_feet) == (133, 184, 184, 0)
}

test "a valley is a valley from either side" {
  // Each is the diagonal of 12 by 15 feet, or 19.21.
  expect materials_for(inspected(:cross_gable, [0, 8, 0, 0])).valley_feet == 39
  expect materials_for(inspected(:cross_gable, [0, 0, 8, 0])).valley_feet == 20
  expect materials_for(inspected(:cross_gable, [0, 0, 0, 8])).valley_feet == 20
  expect materials_for(inspected(:cross_gable, [8, 8, 8, 8])).valley_feet == 39
}

test "a valley between unlike pitches takes the longer length" {
  var roof = inspected(:cross_gable, [0, 8, 8, 8])
  roof.surveys[each(1, 2)].set_pitch(0.0)
  expect materials_for(roof).valley_feet == 39
}

test "waste is added to the shingles and the underlayment, but not to the tear-off" {
  var roof = inspected(:gable, [8, 0])
  roof.details.terms.waste = 20
  order = materials_for(roof)
  expect (order.tear_off_area, order.bundles, order.underlayment_rolls) == (1050, 38, 4)
}

test "nothing is ordered for an unassessed slope, or one that's under the thresholds" {
  var roof = inspected(:gable, [12, 2])
  roof.surveys[0].remove_square()
  expect materials_for(roof) == Materials {}
}
