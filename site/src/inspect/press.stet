// Follows a press on the drawing or the close-up, and says whether it's a click, a drag or nothing.
//
// A picture tells its Press as a pointer lands, moves and lifts. The browser's click comes last.
// The picture then reads the gesture, asks double_clicks.stet whether that click was meant, and
// calls state/editor.stet. The two pictures differ only in these ways:
//
//                               The drawing (overhead.stet)        The close-up (close_up.stet)
//   A press grips               the square, a pin or, for a        its spot, always
//                               finger or a pen, any spot
//   A key                       lets go, unless it's Shift         doesn't let go
//   A click                     chooses a slope, places a          uses the tool
//                               square or uses the tool
//   A slip                      is a click that uses no tool       can't happen
//   A drag                      moves the square, if it has that   does nothing
//   A mouse's spot is that of   its lift                           the browser's click
//   A tap that gets no click    is acted on all the same           does nothing
//   A click that has no press   does nothing                       uses the tool
import ../rules/geometry { Point }
import ../state/taps { is_finger_or_pen }

// What a pointer has hold of. A `spot` can't be moved. `center` is the square's as it was gripped.
pub type Grip = nothing | spot | square(center: Point)

pub type Gesture =
  | click     // It has stayed where it landed. That goes for a tap too.
  | drag      // It strayed with something in its grip, even if it then came back.
  | slip      // It strayed with nothing in its grip.
  | too_soon  // It landed in the pause of state/taps.stet, so its click does nothing.

// The last pointer to land on a picture. `is_alone` is false for the second finger of a pinch.
pub type Press {
  landing: PointerEvent? = none,
  is_alone: Bool = true,
  pub readonly grip: Grip = :nothing,
  pub readonly gesture: Gesture = :click,
  // This is kept until it's acted on, even if another pointer lands first.
  pub readonly waiting_lift: PointerEvent? = none,
}

pub fn Press.new() -> Press { Press {} }

pub fn Press.land(edit self, landing: PointerEvent, grip: Grip) {
  self = Press { landing, is_alone: @grip is :nothing, grip, waiting_lift: @waiting_lift }
}

pub fn Press.move(edit self, now: PointerEvent) {
  if @gesture is :click and @landing_of(now) is some(landing) and has_strayed(landing, now) {
    @gesture = if @grip is :nothing { :slip } else { :drag }
  }
}

// The pause is looked at only now, since an earlier tap may have started it after this one landed.
pub fn Press.lift(edit self, lift: PointerEvent, is_too_soon: fn(PointerEvent) -> Bool) {
  @move(lift)
  if @grip is not :nothing and @landing is some(landing) and is_too_soon(landing) {
    @gesture = :too_soon
    @waiting_lift = none
  } else {
    @waiting_lift = lift
  }
}

pub fn Press.let_go(edit self) { @grip = :nothing }

pub fn Press.take_lift(edit self) -> PointerEvent? { @waiting_lift.take() }

// Where this pointer landed, if it's dragging.
pub fn Press.dragged_from(self, now: PointerEvent) -> PointerEvent? {
  if @gesture is :drag { @landing_of(now) } else { none }
}

// Whether this lift ends a tap that had the picture to itself, and that no key interrupted.
pub fn Press.is_lone_tap(self, lift: PointerEvent) -> Bool {
  is_held = @grip is not :nothing and @landing_of(lift) is not none
  @gesture is :click and is_finger_or_pen(lift) and is_held and @is_alone
}

// This is none for any other pointer's event.
fn Press.landing_of(self, event: PointerEvent) -> PointerEvent? {
  if @landing?.id == event.id { @landing } else { none }
}

fn has_strayed(landed: PointerEvent, now: PointerEvent) -> Bool {
  pixels = (now.x - landed.x).hypot(now.y - landed.y)
  if is_finger_or_pen(landed) { pixels >= 15.0 } else { pixels > 5.0 }
}
