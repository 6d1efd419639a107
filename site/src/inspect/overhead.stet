// What a press on the overhead drawing does. press.stet says how it's followed.
import browser
import ../rules/geometry { Patch, Point, in_feet }
import ../rules/inspection { Inspection }
import ../rules/layout { Layout, layout_of, lot_width }
import ../rules/survey { Survey }
import ../state/editor
import ../state/taps { is_finger_or_pen }
import ./double_clicks { DrawingClicks }
import ./press { Grip, Press }
import ./targets { NextStep, Targets }

pub view Overhead(roof: Inspection) {
  var press = Press()
  var clicks = DrawingClicks()
  var hovered: Point? = none

  live layout = layout_of(roof.plan, roof.measured)
  live survey = roof.surveys[editor.selected]
  live preview = if @hovered is some(point) { square_if_clicked(@survey, point) } else { none }

  fn land(event: PointerEvent) {
    editor.cancel_drag()
    @press.land(event, grip_of(event))
  }

  // A mouse grips nothing on bare shingles, so it may slip as it chooses a slope or places a
  // square.
  fn grip_of(landing: PointerEvent) -> Grip {
    if landing.button != 0 { return :nothing }
    point = point_of(landing, @layout)
    if @survey.square() is some(square) and square.has(point) { return :square(square.center) }
    if is_finger_or_pen(landing) or is_by_a_pin(roof, @layout, point) { :spot } else { :nothing }
  }

  fn move(event: PointerEvent) {
    to = point_of(event, @layout)
    @hovered = to
    @press.move(event)
    if @press.grip is :square(center) and @press.dragged_from(event) is some(landing) {
      from = point_of(landing, @layout)
      editor.drag_square(center.moved(to.x - from.x, to.y - from.y))
    }
  }

  fn lift(event: PointerEvent) {
    move(event)
    @press.lift(event, taps.is_too_soon)

    // The browser may count the next tap with one that came too soon, and that has to be pinned.
    if @press.gesture is :too_soon { @clicks.allow_quick_tap_after(event) }
    if @press.is_lone_tap(event) { tap_unless_clicked(event) }

    editor.drop_square()
    let_go()
  }

  fn let_go() {
    @press.let_go()
    editor.cancel_drag()
  }

  // A phone sends no click for a tap that lingers, or that slips by more than about 8 pixels. If it
  // does send one, that goes first, since only a click says whether it's half of a double.
  action tap_unless_clicked(event: PointerEvent) {
    restart if running

    await sleep(100ms)
    if @press.waiting_lift is none { return }

    // As a click would, this enters a pitch that's still being typed.
    if document.active_element is some(focused) { focused.blur() }
    await next_draw()
    click(event)
  }

  fn click(event: PointerEvent) {
    // A click's own position won't do. A browser moves a finger's click onto a control that's near
    // it, and so into the square from several feet outside.
    point = point_of(@press.take_lift() else return, @layout)
    if @press.gesture is :drag | :too_soon { return }

    is_on_slope = @survey.slope.outline.has(point)
    would_pin = is_on_slope and @survey.center is not none and editor.tool is :pin(_)
    if not @clicks.accept(event, would_pin) { return }

    slope = slope_at(roof, @layout, point) else return
    if slope != editor.selected { return editor.select(slope) }
    if not is_on_slope { return }
    if @survey.center is none { return editor.place_square(point) }
    if @press.gesture is :click { editor.use_tool(point) }
  }

  // Any key ends a drag, since Escape should, and Undo could take the square away.
  <figure on.keydown={if event.key != "Shift" { let_go() }}>
    <div
      role="presentation"
      on.pointerdown={land(event)}
      on.pointermove={move(event)}
      on.pointerup={lift(event)}
      on.pointercancel={let_go()}
      on.pointerleave={@hovered = none}
      on.click={click(event)}
    >
      <Targets roof={roof} layout={@layout} preview={@preview}/>
    </div>
    <NextStep roof={roof}/>
  </figure>
}

fn square_if_clicked(take survey: Survey, point: Point) -> Patch? {
  if survey.center is not none or not survey.slope.outline.has(point) { return none }
  survey.place_square(point) catch _ { return none }
  survey.square()
}

fn point_of(event: PointerEvent, layout: Layout) -> Point {
  feet_per_pixel = in_feet(lot_width * layout.unit) / event.width
  offset = Point.from_feet(event.x * feet_per_pixel, event.y * feet_per_pixel)
  layout.origin.moved(offset.x, offset.y)
}

fn slope_at(roof: Inspection, layout: Layout, point: Point) -> Int? {
  roof.surveys.find_where(it => it.slope.outline.has(point))
    else layout.labels.find_where(label => label.has(point))
}

// A pin is drawn well within two of the drawing's units, at any scale.
fn is_by_a_pin(roof: Inspection, layout: Layout, point: Point) -> Bool {
  reach = 2 * layout.unit
  roof.surveys.any(it => it.pins.any(pin => pin.at.squared_distance(point) <= reach * reach))
}
