// The overhead drawing, as something to work on.
import ../drawing/roof { RoofDrawing, callout_patch }
import ../drawing/shapes { OutlineShape }
import ../rules/geometry { Point }
import ../rules/inspection { Inspection }
import ../rules/plans { lot_width }
import ../state/editor

pub view Overhead(roof: Inspection) {
  fn click(event: PointerEvent) { editor.select(slope_at(roof, point_of(event)) else return) }

  <figure>
    <RoofDrawing roof={roof} role="group" aria-label="Overhead drawing" on.click={click(event)}>
      <OutlineShape outline={roof.surveys[editor.selected].slope.outline} class="selected"/>
    </RoofDrawing>
  </figure>
}

fn point_of(event: PointerEvent) -> Point {
  feet_per_pixel = F64(lot_width) / event.width
  Point.from_feet(event.x * feet_per_pixel, event.y * feet_per_pixel)
}

fn slope_at(roof: Inspection, point: Point) -> Int? {
  roof.surveys.find_where(it => it.slope.outline.has(point) or callout_patch(it).has(point))
}
