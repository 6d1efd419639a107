// These use made-up events, since a test's tab has no pen, and doesn't land on exact pixels.

test "a finger or a pen strays at 15 pixels, and a mouse past 5" {
  (touch, pen, last_still, first_strayed) = each(
    (true, false, (9.0, 11.99), (9.0, 12.0)),
    (false, true, (9.0, 11.99), (9.0, 12.0)),
    (false, false, (3.0, 4.0), (3.0, 4.01)),
  )
  landed = PointerEvent { x: 100.0, y: 50.0, touch, pen }
  strayed = [last_still, first_strayed].map(((east, south)) => has_strayed(landed, PointerEvent {
    ..landed,
    x: 100.0 - east,
    y: 50.0 + south,
  }))

  expect strayed == [false, true]
}

fn finger(id: Int, x: F64) -> PointerEvent { PointerEvent { id, x, touch: true } }

test "a press that strays is a drag if it had a grip then, and otherwise a slip" {
  (grip, lets_go, gesture) = each(
    (Grip.spot, false, Gesture.drag),
    (Grip.nothing, false, Gesture.slip),
    (Grip.spot, true, Gesture.slip),
  )
  var press = Press()
  press.land(finger(1, 0.0), grip)
  press.move(finger(2, 50.0))
  expect press.gesture is :click
  if lets_go { press.let_go() }
  press.move(finger(1, 50.0))

  // Neither letting go nor coming back changes that.
  press.let_go()
  press.move(finger(1, 60.0))
  press.lift(finger(1, 0.0), _ => false)
  expect press.gesture == gesture and not press.is_lone_tap(finger(1, 0.0))
}

test "a tap's lift is acted on once, unless it landed too soon" {
  is_too_soon = each(false, true)
  var press = Press()
  press.land(finger(1, 0.0), :spot)
  press.lift(finger(1, 3.0), landing => is_too_soon and landing.x == 0.0)
  expect press.gesture == if is_too_soon { Gesture.too_soon } else { :click }
  expect press.is_lone_tap(finger(1, 3.0)) == not is_too_soon
  expect press.take_lift()?.x == if is_too_soon { none } else { some(3.0) }
  expect press.take_lift() is none
}
