// What has to be ordered for the slopes that are to be replaced or repaired.
import ./inspection { Inspection, Waste }
import ./seams { Seam, SeamKind, seams_around }
import ./survey { Survey }

// These are the usual coverages for laminated asphalt shingles. A roofer's "square" is 100 sq ft.
pub const square_area = 100
pub const bundles_per_square = 3
pub const shingles_per_bundle = 22
pub const roll_area = 400

// Areas are true square feet, and the trim is in true linear feet.
pub data Materials {
  tear_off_area: Int = 0,
  bundles: Int = 0,
  underlayment_rolls: Int = 0,
  starter_feet: Int = 0,
  drip_edge_feet: Int = 0,
  cap_feet: Int = 0,
  valley_feet: Int = 0,
  repair_shingles: Int = 0,
}

pub fn materials_for(roof: Inspection) -> Materials {
  // Nothing is ordered for a roof on which nothing was found.
  claim if roof.found(:replace).is_empty() and roof.found(:repair).is_empty() {
    result == Materials {}
  }

  repair_shingles = roof.found(:repair).sum(shingles_to_repair)
  replaced = roof.found(:replace)
  if replaced.is_empty() { return Materials { repair_shingles } }

  area = replaced.sum(sampled_area)
  waste = roof.details.terms.waste
  seams = seams_around(replaced, roof.surveys)
  Materials {
    tear_off_area: area,
    bundles: bundles_for(area, waste),
    underlayment_rolls: (area * (100 + waste)).ceil_div(100 * roll_area),
    starter_feet: feet_of(seams, [:eave]),
    drip_edge_feet: feet_of(seams, [:eave, :rake]),
    cap_feet: feet_of(seams, [:ridge, :hip]),
    valley_feet: feet_of(seams, [:valley]),
    repair_shingles,
  }
}

fn sampled_area(survey: Survey) -> Int {
  survey.true_area() else panic("a sampled slope has a pitch")
}

fn bundles_for(area: Int, waste: Waste) -> Int {
  // At three to 100 sq ft, the bundles cover the area and its waste, and one fewer wouldn't.
  claim (result - 1) * 100 * 100 < 3 * area * (100 + waste) <= result * 100 * 100

  (area * (100 + waste) * bundles_per_square).ceil_div(100 * square_area)
}

// The test square stands for the whole slope, at one shingle to a hit. There can't be more to
// repair than the slope has.
pub fn shingles_to_repair(survey: Survey) -> Int {
  hits = survey.hits() else return 0
  (min(hits, bundles_per_square * shingles_per_bundle) * sampled_area(survey)).ceil_div(square_area)
}

// Rounds up to a whole foot, but not for the sake of a float's last digits.
fn feet_of(seams: [Seam], kinds: [SeamKind]) -> Int {
  feet = seams.filter(seam => kinds.has(seam.kind)).sum(seam => seam.feet)
  (feet - 1e-6).ceil().to_int() else panic("a length is finite")
}
