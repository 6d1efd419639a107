// The small shapes that the drawings share. Every drawing's viewBox is in feet.
import ../rules/geometry { Patch, in_feet }
import ../rules/outline { Outline }
import ../rules/survey { Cause }

pub view OutlineShape(outline: Outline, ...polygon) {
  <polygon points={outline.corners.map(it => "{in_feet(it.x)},{in_feet(it.y)}").join(" ")} .../>
}

pub view PatchShape(patch: Patch, ...rect) {
  <rect
    x={in_feet(patch.center.x - patch.half_width)}
    y={in_feet(patch.center.y - patch.half_height)}
    width={in_feet(2 * patch.half_width)}
    height={in_feet(2 * patch.half_height)}
    ...
  />
}

// Each cause has its own shape as well as its own color, so that a gray printout can be read. A
// pale pin looks hollow on white paper, so one that's outside is struck through too.
pub view PinShape(cause: Cause, x: F64, y: F64, radius: F64, is_outside: Bool = false) {
  <g
    class="pin {cause.name}"
    class.outside={is_outside}
    transform="translate({x} {y}) scale({radius})"
  >
    match cause {
      :hail => <circle r="1"/>
      :wear => <polygon points="0,-1.2 1.15,0.85 -1.15,0.85"/>
      :foot => <rect x="-0.85" y="-0.85" width="1.7" height="1.7"/>
    }
    if is_outside { <line x1="-1.25" y1="1.25" x2="1.25" y2="-1.25"/> }
  </g>
}

pub view PinIcon(cause: Cause, is_outside: Bool = false) {
  <svg class="pin-icon" viewBox="-1.4 -1.4 2.8 2.8" aria-hidden="true">
    <PinShape cause={cause} x={0.0} y={0.0} radius={1.0} is_outside={is_outside}/>
  </svg>
}
