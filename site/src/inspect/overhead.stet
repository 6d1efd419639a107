// The overhead drawing, as something to work on.
import browser
import ../rules/geometry { Point, in_feet }
import ../rules/inspection { Inspection }
import ../rules/layout { Layout, layout_of, lot_width }
import ../state/editor
import ../state/taps { is_finger_or_pen }
import ./clicks { Clicks, Stroke, has_strayed }
import ./targets { NextStep, Targets }

// A press that may turn into a drag. If it's on the square, `center` is where that was then.
// `is_alone` is false for the second finger of a pinch.
data Grip { press: PointerEvent, center: Point?, is_alone: Bool }

pub view Overhead(roof: Inspection) {
  var grip: Grip? = none
  var hovered: Point? = none
  var clicks = Clicks()

  // A browser follows a drag with a click, which has to be ignored.
  var has_dragged = false

  // A mouse that grips nothing may slip as it chooses a slope or places a square, but not as it
  // uses a tool. Unlike a grip, this isn't ended by a key.
  var stroke: Stroke? = none

  // A click's own position won't do. A browser moves a finger's click onto a control that's near
  // it, and so into the square from several feet outside.
  var released_at: Point? = none

  live layout = layout_of(roof.plan, roof.measured)
  live survey = roof.surveys[editor.selected]

  fn press(event: PointerEvent) {
    is_alone = @grip is none
    let_go()
    @has_dragged = false
    @stroke = Stroke(event)
    point = point_of(event, @layout)
    is_on_square = @survey.square() is some(square) and square.has(point)
    can_grip = is_on_square or is_by_a_pin(roof, @layout, point) or is_finger_or_pen(event)
    if event.button == 0 and can_grip {
      @grip = Grip {
        press: event,
        center: if is_on_square { @survey.center } else { none },
        is_alone,
      }
    }
  }

  fn move(event: PointerEvent) {
    @hovered = point_of(event, @layout)
    if edit @stroke is some(stroke) { stroke.follow(event) }
    held = @grip else return
    if event.id != held.press.id { return }

    if has_strayed(held.press, event) { @has_dragged = true }

    (from, to) = (point_of(held.press, @layout), point_of(event, @layout))
    if @has_dragged and held.center is some(center) {
      editor.drag_square(center.moved(to.x - from.x, to.y - from.y))
    }
  }

  fn release(event: PointerEvent) {
    move(event)
    @released_at = point_of(event, @layout)
    is_only_pointer = @grip is some(held) and held.is_alone and held.press.id == event.id
    if @grip is some(held) and taps.is_too_soon(held.press) {
      @released_at = none
      @clicks.skip(event)
    } else if is_only_pointer and is_finger_or_pen(event) and not @has_dragged {
      tap_unless_clicked(event)
    }

    editor.drop_square()
    let_go()
  }

  // A phone sends no click for a tap that lingers, or that slips by more than about 8 pixels. If it
  // does send one, that goes first, since only a click says whether it's half of a double.
  action tap_unless_clicked(lift: PointerEvent) {
    restart if running

    await sleep(100ms)
    if @released_at is none { return }

    // As a click would, this enters a pitch that's still being typed.
    if document.active_element is some(focused) { focused.blur() }
    await next_draw()
    click(lift)
  }

  fn let_go() {
    @grip = none
    editor.cancel_drag()
  }

  fn click(event: PointerEvent) {
    point = @released_at.take() else return
    is_on_sampled_slope = @survey.center is not none and @survey.slope.outline.has(point)
    would_pin = is_on_sampled_slope and editor.tool is :pin(_)
    if @has_dragged or not @clicks.accept(event, would_pin) { return }

    slope = slope_at(roof, @layout, point) else return
    if slope != editor.selected { return editor.select(slope) }
    if not @survey.slope.outline.has(point) { return }
    if @survey.center is none { return editor.place_square(point) }
    if @stroke is some(stroke) and not stroke.is_drag { editor.use_tool(point) }
  }

  // Any key ends a drag, since Escape should, and Undo could take the square away.
  <figure on.keydown={if event.key != "Shift" { let_go() }}>
    <div
      role="presentation"
      on.pointerdown={press(event)}
      on.pointermove={move(event)}
      on.pointerup={release(event)}
      on.pointercancel={let_go()}
      on.pointerleave={@hovered = none}
      on.click={click(event)}
    >
      <Targets roof={roof} layout={@layout} hovered={@hovered}/>
    </div>
    <NextStep roof={roof}/>
  </figure>
}

fn point_of(event: PointerEvent, layout: Layout) -> Point {
  feet_per_pixel = in_feet(lot_width * layout.unit) / event.width
  offset = Point.from_feet(event.x * feet_per_pixel, event.y * feet_per_pixel)
  layout.origin.moved(offset.x, offset.y)
}

fn slope_at(roof: Inspection, layout: Layout, point: Point) -> Int? {
  roof.surveys.find_where(it => it.slope.outline.has(point))
    else layout.labels.find_where(label => label.has(point))
}

// A pin is drawn well within two of the drawing's units, at any scale.
fn is_by_a_pin(roof: Inspection, layout: Layout, point: Point) -> Bool {
  reach = 2 * layout.unit
  roof.surveys.any(it => it.pins.any(pin => pin.at.squared_distance(point) <= reach * reach))
}
