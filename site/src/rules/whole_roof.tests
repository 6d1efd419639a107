import ./inspection { WholeRoofTerm }
import ./materials { Materials, materials_for }
import ./pitch { Pitch }
import ./plans { Plan }
import ./samples { inspected }

// At 9/12, each side of the sample gable is 1,050 sq ft.
fn gable(hits: [Int], term: WholeRoofTerm?) -> Inspection {
  var roof = inspected(:gable, hits)
  roof.details.terms.whole_roof_from = term
  roof
}

test "a share that's just at the term is enough, and with no term none is" {
  expect is_replaced_whole(gable([8, 7], 50)) and not is_replaced_whole(gable([8, 7], 51))
  expect is_replaced_whole(gable([8, 8], 100)) and not is_replaced_whole(gable([8, 8], none))
  expect not is_replaced_whole(gable([7, 7], 1))
}

// At 9.1/12 the other side is 1,054 sq ft.
test "the share is of true areas, and 49.9% isn't 50" {
  var roof = gable([8, 0], 50)
  roof.surveys[1].set_pitch(9.1)
  expect loss_of(roof) == Loss { lost: 1050, out_of: 2104 } and loss_of(roof)?.percent() == 49
  expect not is_replaced_whole(roof)
}

test "a slope with no pitch leaves the share unknown, and the order as it was" {
  expect loss_of(gable([8], 1)) is none and not is_replaced_whole(gable([8], 1))
  expect materials_for(gable([8], 1)) == materials_for(gable([8], none))
}

test "an unassessed slope is part of the roof and of its order, but is never lost" {
  var roof = gable([8, 8], 50)
  roof.surveys[1].remove_square()
  expect loss_of(roof) == Loss { lost: 1050, out_of: 2100 }
  expect materials_for(roof) == Materials {
    tear_off_area: 2100,
    bundles: 70,
    underlayment_rolls: 6,
    starter_feet: 112,
    drip_edge_feet: 187,
    cap_feet: 56,
  }
}

type Hits = Int where 0 <= it <= 12

// A slope with no `hits` has no square.
data Visit { pitch: Pitch, hits: Hits? }

test "at each term, the order is that of a roof lost throughout, or else that with no term" (
  plan: Plan,
  visits: [Visit; 6],
) {
  size = plan.slopes().size
  var roof = inspected(plan, visits[..size].map(visit => Int(visit.hits else 12)))
  var ruined = inspected(plan, List.filled(size, 8))
  var lost = 0, total = 0
  for index, visit in visits[..size] {
    roof.surveys[index].set_pitch(visit.pitch)
    if visit.hits is none { roof.surveys[index].remove_square() }
    ruined.surveys[index].set_pitch(visit.pitch)
    area = roof.surveys[index].slope.true_area(visit.pitch)
    total += area
    if visit.hits is some(hits) and hits >= 8 { lost += area }
  }

  (whole, by_slope) = (materials_for(ruined), materials_for(roof))
  for term in 1..=100 {
    roof.details.terms.whole_roof_from = term
    expect materials_for(roof) == if 100 * lost >= term * total { whole } else { by_slope }
  }
}
