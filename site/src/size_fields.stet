// The fields for a house's measurements, with a diagram that shows which is which.
import ./drawing/shapes { OutlineShape }
import ./rules/geometry { in_feet }
import ./rules/measurements { drawn }
import ./rules/plans { Plan }
import ./rules/size_draft { SizeDraft }

pub view SizeFields(plan: Plan, edit draft: SizeDraft) {
  <div class="size" role="group" aria-label="Measurements">
    <Diagram plan={plan}/>
    <div class="entries">
      <label>"Length" <input inputmode="decimal" value={edit @draft.length}/></label>
      <label>"Width" <input inputmode="decimal" value={edit @draft.width}/></label>
      if plan.wing is some(wing) {
        <label>"{wing} width" <input inputmode="decimal" value={edit @draft.wing_width}/></label>
        <label>"Reach" <input inputmode="decimal" value={edit @draft.reach}/></label>
        <label class="whole">
          "Distance from left end" <input inputmode="decimal" value={edit @draft.distance}/>
        </label>
      }
    </div>
  </div>
}

// The sample house, in feet.
view Diagram(plan: Plan) {
  size = plan.sample()
  (left, top) = (in_feet(plan.corner().x), in_feet(plan.corner().y))
  (length, width) = (in_feet(drawn(size.length)), in_feet(drawn(size.width)))
  depth = width + (size.wing.map(wing => in_feet(drawn(wing.reach)) + 8.0) else 0.0)

  <svg
    viewBox="{left - 12.0} {top - 11.0} {length + 32.0} {depth + 15.0}"
    role="img"
    aria-label="The house from above. Its length is across the drawing, and its width is down it."
  >
    for index, slope in plan.slopes() key index {
      <OutlineShape outline={slope.outline} class="face"/>
    }
    <Across name="Length" x={left} y={top - 3.0} feet={length} name_x={length / 2.0} name_y={-2.0}/>
    <Down name="Width" x={left + length + 3.0} y={top} feet={width}/>
    if size.wing is some(wing) {
      (distance, across, reach) =
        (in_feet(drawn(wing.distance)), in_feet(drawn(wing.width)), in_feet(drawn(wing.reach)))
      eave = top + width
      <Across
        name="Distance"
        x={left}
        y={eave + 3.0}
        feet={distance}
        name_x={min(distance / 2.0, distance - 10.0)}
        name_y={6.0}
      />
      <Across
        name="{plan.wing else ""} width"
        x={left + distance}
        y={eave + reach + 3.0}
        feet={across}
        name_x={across / 2.0}
        name_y={6.0}
      />
      <Down name="Reach" x={left + distance + across + 3.0} y={eave} feet={reach}/>
    }
  </svg>
}

view Across(name: Str, x: F64, y: F64, feet: F64, name_x: F64, name_y: F64) {
  <g transform="translate({x} {y})">
    <path d="M0 -1.2v2.4M0 0H{feet}m0 -1.2v2.4"/>
    <text x={name_x} y={name_y} text-anchor="middle">{name}</text>
  </g>
}

view Down(name: Str, x: F64, y: F64, feet: F64) {
  <g transform="translate({x} {y})">
    <path d="M-1.2 0h2.4M0 0V{feet}m-1.2 0h2.4"/>
    <text x="2" y={feet / 2.0 + 1.5}>{name}</text>
  </g>
}
