import ./materials { materials_for }
import ./pitch { Pitch }
import ./plans { Plan }
import ./samples { House, inspected }

// A seam as a roofer would take it off the drawing: the feet that it runs along the eave and up the
// slope, as seen from above, and the slopes that it borders.
type Line = (SeamKind, Int, Int, List<Int>)

fn takeoff(plan: Plan) -> List<Line> {
  match plan {
    :gable => [
      (:eave, 56, 0, [0]), (:eave, 56, 0, [1]),
      (:rake, 0, 15 + 15, [0]), (:rake, 0, 15 + 15, [1]),
      (:ridge, 56, 0, [0, 1]),
    ]
    :hip => [
      (:eave, 58, 0, [0]), (:eave, 34, 0, [1]), (:eave, 58, 0, [2]), (:eave, 34, 0, [3]),
      (:hip, 17, 17, [0, 1]), (:hip, 17, 17, [1, 2]),
      (:hip, 17, 17, [2, 3]), (:hip, 17, 17, [3, 0]),
      (:ridge, 24, 0, [0, 2]),
    ]
    :cross_gable => [
      (:eave, 60, 0, [0]), (:eave, 8 + 28, 0, [1]), (:eave, 18, 0, [2]), (:eave, 18, 0, [3]),
      (:rake, 0, 14 + 14, [0]), (:rake, 0, 14 + 14, [1]), (:rake, 0, 12, [2]), (:rake, 0, 12, [3]),
      (:ridge, 60, 0, [0, 1]), (:ridge, 30, 0, [2, 3]),
      (:valley, 12, 12, [1, 2]), (:valley, 12, 12, [1, 3]),
    ]
    :hip_and_valley => [
      (:eave, 64, 0, [0]), (:eave, 32, 0, [1]), (:eave, 32 + 8, 0, [2]),
      (:eave, 32, 0, [3]), (:eave, 14, 0, [4]), (:eave, 14, 0, [5]),
      (:rake, 0, 12, [4]), (:rake, 0, 12, [5]),
      (:hip, 16, 16, [0, 1]), (:hip, 16, 16, [1, 2]),
      (:hip, 16, 16, [2, 3]), (:hip, 16, 16, [3, 0]),
      (:ridge, 32, 0, [0, 2]), (:ridge, 26, 0, [4, 5]),
      (:valley, 12, 12, [2, 4]), (:valley, 12, 12, [2, 5]),
    ]
  }
}

// Each seam is a line in space, which climbs at the steeper of the replaced slopes beside it.
fn model_feet(plan: Plan, kinds: [SeamKind], replaced: [Int], pitches: [Pitch]) -> F64 {
  var feet = 0.0
  for (kind, along, up, sides) in takeoff(plan) {
    if not kinds.has(kind) { continue }
    tenths = sides.filter(it => replaced.has(it)).map(it => pitches[it].units).max() else continue
    height = F64(up * tenths) / 120.0
    feet += (F64(along * along + up * up) + height * height).sqrt()
  }

  (feet - 1e-6).ceil()
}

test "the trim agrees with a takeoff by hand, whichever slopes are replaced" (
  plan: Plan,
  pitches: [Pitch; 6],
) {
  size = plan.slopes().size
  var hailed = inspected(plan, List.filled(size, 8))
  for index in 0..size { hailed.surveys[index].set_pitch(pitches[index]) }

  for choice in 0..(1 << size) {
    var roof = copy hailed, replaced = List<Int>()
    for index in 0..size {
      if ((choice >> index) & 1) == 1 {
        replaced.push(index)
      } else {
        roof.surveys[index].clear_pins()
      }
    }

    order = materials_for(roof)
    expect F64(order.starter_feet) == model_feet(plan, [:eave], replaced, pitches)
    expect F64(order.drip_edge_feet) == model_feet(plan, [:eave, :rake], replaced, pitches)
    expect F64(order.cap_feet) == model_feet(plan, [:ridge, :hip], replaced, pitches)
    expect F64(order.valley_feet) == model_feet(plan, [:valley], replaced, pitches)
  }
}

test "a whole roof's trim agrees with it too, whichever slope was lost" (
  plan: Plan,
  pitches: [Pitch; 6],
  lost: u8,
) {
  size = plan.slopes().size
  var roof = inspected(plan, List.filled_by(size, it => if it == Int(lost) % size { 8 } else { 0 }))
  for index in 0..size { roof.surveys[index].set_pitch(pitches[index]) }
  roof.details.terms.whole_roof_from = 1

  (order, all) = (materials_for(roof), List.filled_by(size, it => it))
  expect F64(order.starter_feet) == model_feet(plan, [:eave], all, pitches)
  expect F64(order.drip_edge_feet) == model_feet(plan, [:eave, :rake], all, pitches)
  expect F64(order.cap_feet) == model_feet(plan, [:ridge, :hip], all, pitches)
  expect F64(order.valley_feet) == model_feet(plan, [:valley], all, pitches)
}

// At 5/12 the wing's rake is exactly 13 ft, beside 18 ft of eave. At 5.1/12 it's 13.04.
test "trim is rounded up, unless it's a whole number of feet" {
  var roof = inspected(:cross_gable, [0, 0, 8, 0])
  roof.surveys[2].set_pitch(5.0)
  expect materials_for(roof).drip_edge_feet == 31
  roof.surveys[2].set_pitch(5.1)
  expect materials_for(roof).drip_edge_feet == 32
}

// With one pitch throughout, each kind of seam adds up to a plain formula.
test "a measured house's seams are as long as its measurements make them" (
  house: House,
  pitch: Pitch,
) {
  size = house.size()
  surveys = house.slopes().map(slope => Survey(slope, pitch: pitch))
  seams = seams_around(surveys, surveys)

  (length, width) = (F64(size.length.units) / 10.0, F64(size.width.units) / 10.0)
  wing = size.wing.map(it => F64(it.width.units) / 10.0) else 0.0
  reach = size.wing.map(it => F64(it.reach.units) / 10.0) else 0.0
  rafter = 1.0.hypot(F64(pitch.units) / 120.0)
  (hipped, gabled) = if house.plan is :hip | :hip_and_valley { (width, 0.0) } else { (0.0, width) }
  expected: List<(SeamKind, F64)> = [
    (:eave, 2.0 * (length + hipped + reach) - wing),
    (:rake, (2.0 * gabled + wing) * rafter),
    (:ridge, length - hipped + reach + wing / 2.0),
    (:hip, 2.0 * hipped * rafter.hypot(1.0)),
    (:valley, wing * rafter.hypot(1.0)),
  ]
  for (kind, feet) in expected {
    expect (seams.filter(it => it.kind == kind).sum(it => it.feet) - feet).abs() < 1e-6
  }
}
