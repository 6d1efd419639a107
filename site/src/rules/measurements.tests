fn winged(width: Feet, reach: Feet, distance: Feet) -> Measurements {
  Measurements { length: 48, width: 26, wing: Wing { width, reach, distance } }
}

test "a house is 12 to 120 each way, and a hipped one is at least as long as it's wide" {
  expect Measurements { length: 12, width: 120 }.fault(:gable) is none
  expect Measurements { length: 120, width: 12 }.fault(:hip) is none
  expect Measurements { length: 30, width: 30 }.fault(:hip) is none
  expect Measurements { length: 29.9, width: 30 }.fault(:hip) == :wider_than_long
  for tenths in [119, 1201, 0, -300, Int.max_value(), Int.min_value()] {
    expect Measurements { length: Feet.units(tenths), width: 12 }.fault(:gable) == :length
    expect Measurements { length: 120, width: Feet.units(tenths) }.fault(:gable) == :width
  }
}

test "a wing is held to each of its limits, to the tenth" {
  plan = each(Plan.cross_gable, Plan.hip_and_valley)
  for size in [winged(8, 1, 1), winged(25.9, 60, 21.1), winged(20, 12, 27)] {
    expect size.fault(plan) is none
  }

  for size in [winged(7.9, 12, 4), winged(26, 12, 4)] { expect size.fault(plan) == :wing_width }
  for size in [winged(20, 0.9, 4), winged(20, 60.1, 4)] { expect size.fault(plan) == :reach }
  for tenths in [9, 271, Int.max_value()] {
    expect winged(20, 12, Feet.units(tenths)).fault(plan) == :wing_position
  }
}

test "a house has a wing just if its drawing does" {
  expect winged(20, 12, 4).fault(each(Plan.gable, Plan.hip)) == :other_drawing
  expect Measurements { length: 48, width: 26 }.fault(:cross_gable) == :other_drawing
}
