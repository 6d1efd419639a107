// The test square seen face on, where it really is square. Its viewBox is in true feet from the
// square's center, and it's the same way up as the drawing.
import ../drawing/shapes { PinShape }
import ../drawing/shingles { Shingles }
import ../rules/geometry { Point, in_feet }
import ../rules/pitch { Pitch }
import ../rules/slope { Facing, square_side }
import ../rules/survey { Survey }
import ../state/editor
import ../state/taps { is_finger_or_pen }
import ./arrows { arrow_step }
import ./double_clicks { is_meant_in_close_up }
import ./press { Press }

const side = in_feet(square_side)

// It shows a little of the roof around the square.
const reach = side / 2.0 + 1.5

pub view CloseUp(survey: Survey, center: Point, pitch: Pitch, pattern_number: Int) {
  // Where the keyboard's crosshair is.
  var aim = (0.0, 0.0)

  var press = Press()

  fn use_tool_at(offset: (F64, F64)) {
    editor.use_tool(survey.slope.point_at(center, offset, pitch))
  }

  fn click(event: PointerEvent) {
    // A screen reader's click may have no press, and mustn't be judged by the last one.
    ended = replace(edit @press, Press())
    if ended.gesture is not :click or not is_meant_in_close_up(event, editor.tool) { return }

    // A finger's click is where it landed, but its tap is where it lifts.
    spot = if ended.waiting_lift is some(lift) and is_finger_or_pen(lift) { lift } else { event }
    @aim = ((spot.x / spot.width * 2.0 - 1.0) * reach, (spot.y / spot.height * 2.0 - 1.0) * reach)
    use_tool_at(@aim)
  }

  fn press_key(event: KeyEvent) {
    if arrow_step(event) is some((east, south)) {
      event.prevent_default()
      @aim = ((@aim.0 + east).clamp(-reach, reach), (@aim.1 + south).clamp(-reach, reach))
    } else if event.key is "Enter" | " " {
      event.prevent_default()
      if not event.repeat { use_tool_at(@aim) }
    }
  }

  stretch = survey.slope.stretch(pitch)

  <svg
    id="close-up"
    viewBox="{-reach} {-reach} {2.0 * reach} {2.0 * reach}"
    tabindex="0"
    role="button"
    aria-label="Close-up of the test square. The arrow keys aim, and Enter uses the tool."
    on.pointerdown={@press.land(event, :spot)}
    on.pointermove={@press.move(event)}
    on.pointerup={@press.lift(event, taps.is_too_soon)}
    on.click={click(event)}
    on.keydown={press_key(event)}
  >
    <g
      class="ground"
      transform="scale({stretch.0} {stretch.1}) translate({-in_feet(center.x)} {-in_feet(center.y)})"
    >
      <Shingles survey={survey} pattern_number={pattern_number}/>
    </g>
    <rect class="line" x={-side / 2.0} y={-side / 2.0} width={side} height={side}/>
    <text y="-5.55">"10 × 10 ft, seen face on"</text>
    <text y="5.9">"{downhill(survey.slope.facing)} downhill"</text>
    for index, pin in survey.pins key index {
      (x, y) = survey.slope.true_offset(center, pin.at, pitch)
      <PinShape cause={pin.cause} x={x} y={y} radius={0.25} is_outside={not survey.is_inside(pin)}/>
    }
    <path class="aim" transform="translate({@aim.0} {@aim.1})" d="M-0.6 0h1.2M0 -0.6v1.2"/>
  </svg>
}

table downhill(facing: Facing) -> Str {
  :north => "↑"
  :east  => "→"
  :south => "↓"
  :west  => "←"
}
