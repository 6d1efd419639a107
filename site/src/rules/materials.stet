// What has to be ordered for the slopes that are to be replaced or repaired.
import ./inspection { Inspection, Waste }
import ./pitch { unforeshorten }
import ./seams { Seam, SeamKind, seams_around }
import ./survey { Survey }
import ./whole_roof { is_replaced_whole, lost_area, pitched_area, reaches_term, roof_area }

// These are the usual coverages for laminated asphalt shingles. A roofer's "square" is 100 sq ft.
pub const square_area = 100
pub const bundles_per_square = 3
pub const shingles_per_bundle = 22
pub const roll_area = 400

// Areas are true square feet, and the trim is in true linear feet.
pub data Materials {
  tear_off_area: Int = 0,
  bundles: Int = 0,
  underlayment_rolls: Int = 0,
  starter_feet: Int = 0,
  drip_edge_feet: Int = 0,
  cap_feet: Int = 0,
  valley_feet: Int = 0,
  repair_shingles: Int = 0,
}

// The claims here spell out README.md's numbers, so that they don't change along with a constant.

pub spec fn area_of(survey: Survey) -> Int {
  pitch = survey.pitch else return 0
  unforeshorten(survey.slope.outline.area().abs(), pitch)
}

pub spec fn hail_in_square(survey: Survey) -> Int {
  survey.pins.count(pin => pin.cause is :hail and survey.is_in_sample(pin))
}

// There are 66 shingles to 100 sq ft.
pub spec fn repair_of(survey: Survey) -> Int {
  (min(hail_in_square(survey), 66) * area_of(survey)).ceil_div(100)
}

pub fn materials_for(roof: Inspection) -> Materials {
  claim if reaches_term(roof) {
    result.tear_off_area == roof_area(roof) and result.repair_shingles == 0
  } else {
    result.tear_off_area == roof.found(:replace).sum(area_of)
      and result.repair_shingles == roof.found(:repair).sum(repair_of)
  }

  // No slope is paid for twice: what's torn off and what's patched fit on the roof side by side.
  spec patched_area = if result.repair_shingles > 0 { roof.found(:repair).sum(area_of) } else { 0 }
  claim result.tear_off_area + patched_area <= roof_area(roof)

  // The owner never gets less torn off than was lost, and with no term the insurer pays for no
  // more.
  claim result.tear_off_area >= lost_area(roof)
  claim if roof.details.terms.whole_roof_from is none { result.tear_off_area == lost_area(roof) }

  // The bundles and the rolls cover the area and its waste, and one fewer wouldn't.
  spec percent = 100 + roof.details.terms.waste
  claim (result.bundles - 1) * 100 * 100
    < 3 * result.tear_off_area * percent
    <= result.bundles * 100 * 100
  claim (result.underlayment_rolls - 1) * 400 * 100
    < result.tear_off_area * percent
    <= result.underlayment_rolls * 400 * 100

  // The insurer pays for no trim unless a slope is replaced.
  claim if roof.found(:replace).is_empty() {
    result == Materials { repair_shingles: result.repair_shingles }
  }

  // Nothing is ordered for a roof on which nothing was found.
  claim if roof.found(:replace).is_empty() and roof.found(:repair).is_empty() {
    result == Materials {}
  }

  proof findings_share_the_roof(roof)
  is_whole = is_replaced_whole(roof)
  repaired = if is_whole { List<Survey>() } else { roof.found(:repair) }
  repair_shingles = repaired.sum(shingles_to_repair)
  prove repair_shingles == repaired.sum(repair_of)

  replaced = if is_whole { roof.surveys } else { roof.found(:replace) }
  if replaced.is_empty() { return Materials { repair_shingles } }

  area = replaced.sum(pitched_area)
  prove area == replaced.sum(area_of)
  waste = roof.details.terms.waste
  seams = seams_around(replaced, roof.surveys)
  Materials {
    tear_off_area: area,
    bundles: bundles_for(area, waste),
    underlayment_rolls: (area * (100 + waste)).ceil_div(100 * roll_area),
    starter_feet: feet_of(seams, [:eave]),
    drip_edge_feet: feet_of(seams, [:eave, :rake]),
    cap_feet: feet_of(seams, [:ridge, :hip]),
    valley_feet: feet_of(seams, [:valley]),
    repair_shingles,
  }
}

proof fn findings_share_the_roof(roof: Inspection) {
  claim roof.found(:repair).sum(area_of) >= 0
  claim lost_area(roof) + roof.found(:repair).sum(area_of) <= roof_area(roof)
}

fn bundles_for(area: Int, waste: Waste) -> Int {
  // At three to 100 sq ft, the bundles cover the area and its waste, and one fewer wouldn't.
  claim (result - 1) * 100 * 100 < 3 * area * (100 + waste) <= result * 100 * 100

  (area * (100 + waste) * bundles_per_square).ceil_div(100 * square_area)
}

// The test square stands for the whole slope, at one shingle to a hit. There can't be more to
// repair than the slope has.
pub fn shingles_to_repair(survey: Survey) -> Int {
  claim result == repair_of(survey)

  // No shingle is paid for without hail in the square, nor any beyond those that cover the slope.
  claim if hail_in_square(survey) == 0 { result == 0 }
  claim (result - 1) * 100 < 3 * 22 * area_of(survey)

  hits = survey.hits() else return 0
  (min(hits, bundles_per_square * shingles_per_bundle) * pitched_area(survey)).ceil_div(square_area)
}

// Rounds up to a whole foot, but not for the sake of a float's last digits.
fn feet_of(seams: [Seam], kinds: [SeamKind]) -> Int {
  feet = seams.filter(seam => kinds.has(seam.kind)).sum(seam => seam.feet)
  (feet - 1e-6).ceil().to_int() else panic("a length is finite")
}
