import ../rules/geometry { foot, in_feet }
import ../rules/layout { Layout, lot_height, lot_width, scale_feet }
import ../rules/slope { Facing }

// Each is an x, a y and a radius.
const trees = [(4, 5, 6), (12, 0, 4), (94, 58, 6), (97, 48, 3), (-1, 42, 4)]

// The ground around the house, with a north arrow and a scale. It's drawn in the layout's units.
pub view Lot(layout: Layout, front: Facing, is_sample: Bool) {
  Layout { origin, unit, .. } = layout
  bar = F64(scale_feet(unit) * foot) / F64(unit)

  <g
    aria-hidden="true"
    transform="translate({in_feet(origin.x)} {in_feet(origin.y)}) scale({in_feet(unit)})"
  >
    <rect class="lawn" width={lot_width} height={lot_height}/>
    for x in 0..lot_width by 12 { <rect class="mown" x={x} width="6" height={lot_height}/> }
    if is_sample { <Trees/> }
    <g class="key" class.large={not is_sample} transform="translate(91 6)">
      <path
        class="arrow"
        transform="rotate({north_angle(front)} 0 -1)"
        d="M0 -3l1.3 4l-1.3 -0.9l-1.3 0.9z"
      />
      <text y="3">"N"</text>
    </g>

    // A measured house's labels can be anywhere along the bottom.
    <g
      class="key scale"
      class.large={not is_sample}
      transform="translate(3 {if is_sample { 57 } else { 7 }})"
    >
      <path d="M0 0v-0.8h0.2v0.6H{bar - 0.2}v-0.6h0.2v0.8z"/>
      <text x={bar / 2.0} y="-0.9">"{scale_feet(unit)} ft"</text>
    </g>
  </g>
}

view Trees() {
  for index, (x, y, radius) in trees key index {
    <g class="tree" transform="translate({x} {y}) scale({radius})">
      <circle r="0.85"/>
      <circle cx="0.4" cy="0.3" r="0.6"/>
      <circle cx="-0.4" cy="0.35" r="0.55"/>
      <circle cx="-0.1" cy="-0.45" r="0.6"/>
    </g>
  }
}

// How many degrees clockwise from the top of the drawing north is.
table north_angle(front: Facing) -> Int {
  :south => 0
  :east  => 90
  :north => 180
  :west  => 270
}
