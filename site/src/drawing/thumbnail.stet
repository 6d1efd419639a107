import ../rules/geometry { in_feet }
import ../rules/measurements { Measurements }
import ../rules/outline { Outline }
import ../rules/plans { Plan }
import ../rules/slope { Slope }
import ../verdict { Outcome }
import ./shapes { OutlineShape }

// A small picture of a roof. Its slopes are gray unless they're given `outcomes`.
pub view Thumbnail(plan: Plan, measured: Measurements? = none, outcomes: [Outcome] = []) {
  slopes = plan.slopes(measured: measured)
  (x, y, scale) = if measured is none { (48.0, 31.0, 1.0) } else { fit(slopes) }

  <svg
    viewBox="{x - 34.0 * scale} {y - 25.0 * scale} {68.0 * scale} {50.0 * scale}"
    stroke-width={scale}
    aria-hidden="true"
  >
    for index, slope in slopes key index {
      outcome = outcomes.get(index) else Outcome.unassessed
      <g data-finding={outcome.tone}><OutlineShape outline={slope.outline}/></g>
    }
  </svg>
}

// The middle of a house, and how many times larger it is than the largest sample.
fn fit(slopes: [Slope]) -> (F64, F64, F64) {
  house = Outline { corners: slopes.flat_map(slope => slope.outline.corners) }.bounds()
  scale = max(in_feet(house.half_width) / 32.0, in_feet(house.half_height) / 23.0)
  (in_feet(house.center.x), in_feet(house.center.y), scale)
}
