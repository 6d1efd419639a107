import ../rules/layout { lot_height, lot_width }
import ../rules/slope { Facing }

// Each is an x, a y and a radius.
const trees = [(4, 5, 6), (12, 0, 4), (94, 58, 6), (97, 48, 3), (-1, 42, 4)]

// The ground around the house, with a north arrow and a scale.
pub view Lot(front: Facing) {
  <g aria-hidden="true">
    <rect class="lawn" width={lot_width} height={lot_height}/>
    for x in 0..lot_width by 12 { <rect class="mown" x={x} width="6" height={lot_height}/> }
    for index, (x, y, radius) in trees key index {
      <g class="tree" transform="translate({x} {y}) scale({radius})">
        <circle r="0.85"/>
        <circle cx="0.4" cy="0.3" r="0.6"/>
        <circle cx="-0.4" cy="0.35" r="0.55"/>
        <circle cx="-0.1" cy="-0.45" r="0.6"/>
      </g>
    }
    <g class="key" transform="translate(91 6)">
      <path class="arrow" transform="rotate({north_angle(front)} 0 -1)" d="M0 -3l1.3 4l-1.3 -0.9l-1.3 0.9z"/>
      <text y="3">"N"</text>
    </g>
    <g class="key" transform="translate(3 57)">
      <path d="M0 0v-0.8h0.2v0.6h9.6v-0.6h0.2v0.8z"/>
      <text x="5" y="-0.9">"10 ft"</text>
    </g>
  </g>
}

// How many degrees clockwise from the top of the drawing north is.
table north_angle(front: Facing) -> Int {
  :south => 0
  :east  => 90
  :north => 180
  :west  => 270
}
