import ./samples { at, inspected }

// At 9/12 the slope factor is exactly 1.25, so these answers were worked out by hand.

test "one side of a gable is replaced, and the other is repaired" {
  // Each side is 56 by 18.75 feet, which is 1,050 sq ft, or 1,155 with 10% waste.
  expect materials_for(inspected(:gable, [8, 3])) == Materials {
    tear_off_area: 1050,
    bundles: 35,
    underlayment_rolls: 3,
    starter_feet: 56,
    drip_edge_feet: 94,
    cap_feet: 56,
    repair_shingles: 32,
  }
}

test "a ridge or a hip between two replaced slopes is counted once" {
  expect materials_for(inspected(:gable, [8, 8])).cap_feet == 56

  // The ridge is 24 feet, and each of four hips is the diagonal of 17 by 21.25, or 27.21.
  hip = materials_for(inspected(:hip, [8, 8, 8, 8]))
  expect (hip.cap_feet, hip.starter_feet, hip.drip_edge_feet, hip.valley_feet) == (133, 184, 184, 0)
}

test "a valley is a valley from either side" {
  // Each is the diagonal of 12 by 15 feet, or 19.21.
  expect materials_for(inspected(:cross_gable, [0, 8, 0, 0])).valley_feet == 39
  expect materials_for(inspected(:cross_gable, [0, 0, 8, 0])).valley_feet == 20
  expect materials_for(inspected(:cross_gable, [0, 0, 0, 8])).valley_feet == 20
  expect materials_for(inspected(:cross_gable, [8, 8, 8, 8])).valley_feet == 39
}

test "a valley between unlike pitches takes the longer length" {
  var roof = inspected(:cross_gable, [0, 8, 8, 8])
  roof.surveys[each(1, 2)].set_pitch(0.0)
  expect materials_for(roof).valley_feet == 39
}

test "waste is added to the shingles and the underlayment, but not to the tear-off" {
  var roof = inspected(:gable, [8, 0])
  roof.details.terms.waste = 20
  order = materials_for(roof)
  expect (order.tear_off_area, order.bundles, order.underlayment_rolls) == (1050, 38, 4)
}

test "nothing is ordered for an unassessed slope, or one that's under the thresholds" {
  var roof = inspected(:gable, [12, 2])
  roof.surveys[0].remove_square()
  expect materials_for(roof) == Materials {}
}

test "a repair counts only the hail inside the square" {
  var roof = inspected(:gable, [3, 0])
  roof.surveys[0].mark(at(25.0, 20.0), :hail)
  roof.surveys[0].mark(at(46.0, 20.0), :wear)
  roof.surveys[0].mark(at(45.0, 20.0), :foot)
  expect (roof.surveys[0].pins.size, roof.surveys[0].count_outside()) == (6, 1)
  expect materials_for(roof) == Materials { repair_shingles: 32 }
}

// The slope is 10.5 squares, at 66 shingles each.
test "a repair goes up to all of a slope's shingles, and no further" {
  (hits, shingles) = each((22, 231), (23, 242), (65, 683), (66, 693), (67, 693), (90, 693))
  var roof = inspected(:gable, [0, 0])
  roof.details.terms.thresholds.replace_from = 100
  for hit in 0..hits {
    roof.surveys[0].mark(at(44.0, 19.0).moved(hit % 10 * 500, hit / 10 * 500), :hail)
  }

  expect roof.surveys[0].hits() == hits
  expect materials_for(roof) == Materials { repair_shingles: shingles }
}
