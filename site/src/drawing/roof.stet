// The annotated overhead drawing, which both the editor and the report show.
import ../rules/finding { Finding }
import ../rules/geometry { Patch, in_feet }
import ../rules/inspection { Inspection }
import ../rules/layout { labels_of, lot_height, lot_width }
import ../rules/pitch { pitch_text }
import ../rules/survey { Survey }
import ./lot { Lot }
import ./shapes { OutlineShape, PatchShape, PinShape }
import ./shingles { Shingles }

pub view RoofDrawing(roof: Inspection, children: view(), ...svg) {
  <svg class="roof" viewBox="0 0 {lot_width} {lot_height}" ...>
    <pattern
      id="hatch"
      width="1.6"
      height="1.6"
      patternUnits="userSpaceOnUse"
      patternTransform="rotate(30)"
    >
      <rect width="0.22" height="1.6" fill="#ffffff30"/>
    </pattern>
    <Lot front={roof.front}/>
    <g class="shadow" transform="translate(1.1 -0.9)">
      for index, survey in roof.surveys key index { <OutlineShape outline={survey.slope.outline}/> }
    </g>
    for index, survey in roof.surveys key index {
      finding = roof.finding(survey)
      <g class="slope" data-finding={finding.name}>
        <Shingles survey={survey} pattern_number={index}/>
        if finding is :unassessed {
          <OutlineShape outline={survey.slope.outline} fill="url(#hatch)"/>
        }
        <Marks survey={survey}/>
        <Callout plate={labels_of(roof.plan)[index]} name={roof.name_of(survey)} survey={survey} finding={finding}/>
      </g>
    }
    children()
  </svg>
}

view Marks(survey: Survey) {
  if survey.square() is some(square) { <PatchShape patch={square} class="chalk"/> }
  for index, pin in survey.pins key index {
    <PinShape
      cause={pin.cause}
      x={in_feet(pin.at.x)}
      y={in_feet(pin.at.y)}
      radius={0.42}
      is_outside={not survey.is_inside(pin)}
    />
  }
}

view Callout(plate: Patch, name: Str, survey: Survey, finding: Finding) {
  at = plate.center
  pitch = survey.pitch.map(it => " · {pitch_text(it)}") else ""
  hits = survey.hits().map(it => " · {it.with_noun("hit")}") else ""

  <g class="callout" class.long={name.size > "Garage west".size}>
    <PatchShape patch={plate} class="plate" rx="0.8"/>
    <text x={in_feet(at.x)} y={in_feet(at.y) - 0.5}>{name}<tspan>{pitch}</tspan></text>
    <text class="verdict" x={in_feet(at.x)} y={in_feet(at.y) + 1.5}>"{finding.label}{hits}"</text>
  </g>
}
