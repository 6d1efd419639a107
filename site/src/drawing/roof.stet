// The annotated overhead drawing, which both the editor and the report show.
import ../rules/geometry { Patch, in_feet }
import ../rules/inspection { Inspection }
import ../rules/layout { layout_of, lot_height, lot_width }
import ../rules/pitch { pitch_text }
import ../rules/survey { Survey }
import ../verdict { Outcome, outcome_of }
import ./lot { Lot }
import ./shapes { OutlineShape, PatchShape, PinShape }
import ./shingles { Shingles }

pub view RoofDrawing(roof: Inspection, children: view(), ...svg) {
  layout = layout_of(roof.plan, roof.measured)
  (origin, unit) = (layout.origin, layout.unit)

  // Lines and pins grow with the house, to stay in sight, but more slowly, so as not to fill a
  // square.
  weight = in_feet(unit).sqrt()
  outcomes = roof.surveys.map(survey => outcome_of(roof, survey))

  <svg
    class="roof"
    class.measured={roof.measured is not none}
    style.--weight={weight}
    viewBox="{in_feet(origin.x)} {in_feet(origin.y)} {in_feet(lot_width * unit)} {in_feet(lot_height * unit)}"
    ...
  >
    <pattern
      id="hatch"
      width="1.6"
      height="1.6"
      patternUnits="userSpaceOnUse"
      patternTransform="rotate(30) scale({weight})"
    >
      <rect width="0.22" height="1.6" fill="#ffffff30"/>
    </pattern>
    <Lot layout={layout} front={roof.front} is_sample={roof.measured is none}/>
    <g class="shadow" transform="translate({1.1 * weight} {-0.9 * weight})">
      for index, survey in roof.surveys key index { <OutlineShape outline={survey.slope.outline}/> }
    </g>
    for index, survey in roof.surveys key index {
      <g class="slope" data-finding={outcomes[index].tone}>
        <Shingles survey={survey} pattern_number={index}/>
        if roof.finding(survey) is :unassessed {
          <OutlineShape outline={survey.slope.outline} fill="url(#hatch)"/>
        }
      </g>
    }

    // These come after every slope, since a square often slides right up to the next one.
    for index, survey in roof.surveys key index {
      <g data-finding={outcomes[index].tone}>
        <Marks survey={survey} pin_radius={0.42 * weight}/>
        <Callout
          plate={layout.labels[index]}
          name={roof.name_of(survey)}
          survey={survey}
          outcome={outcomes[index]}
        />
      </g>
    }
    children()
  </svg>
}

view Marks(survey: Survey, pin_radius: F64) {
  if survey.square() is some(square) { <PatchShape patch={square} class="chalk"/> }
  for index, pin in survey.pins key index {
    <PinShape
      cause={pin.cause}
      x={in_feet(pin.at.x)}
      y={in_feet(pin.at.y)}
      radius={pin_radius}
      is_outside={not survey.is_inside(pin)}
    />
  }
}

// This name just fills a label beside the longest pitch, as in "Garage west · 10.5/12". A longer
// one, such as "Garage south", gets smaller type.
const longest_full_size_name = "Garage west"

// It's drawn 14 by 5, and scaled to fill `plate`.
view Callout(plate: Patch, name: Str, survey: Survey, outcome: Outcome) {
  at = plate.center
  pitch = survey.pitch.map(it => " · {pitch_text(it)}") else ""
  hits = survey.hits().map(it => it.with_noun("hit"))
  is_with_rest = outcome is :with_rest | :unassessed_with_rest

  <g
    class="callout"
    class.with-rest={is_with_rest}
    class.long={name.size > longest_full_size_name.size}
    transform="translate({in_feet(at.x)} {in_feet(at.y)}) scale({in_feet(plate.half_width) / 7.0})"
  >
    <rect class="plate" x="-7" y="-2.5" width="14" height="5" rx="0.8"/>
    <text y={if is_with_rest { -1.05 } else { -0.5 }}>
      {name}<tspan>{pitch}</tspan>
    </text>
    if is_with_rest {
      <text class="mark" y="0.45">{Outcome.with_rest.label}</text>
      <text class="verdict" y="1.95">{hits else Outcome.unassessed.label}</text>
    } else {
      <text class="verdict" y="1.5">{outcome.label}{hits.map(it => " · {it}") else ""}</text>
    }
  </g>
}
