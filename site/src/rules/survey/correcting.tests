import ../plans { Plan }
import ../samples { NearHouse, at, plain_slope, sampled }

test "a lower pitch moves a square that would otherwise cross the ridge" {
  var survey = sampled(0)
  survey.place_square(at(10.0, 4.2))
  survey.set_pitch(0.0)
  expect survey.center == at(10.0, 5.001)
}

test "a pitch that leaves no room for the square is refused" {
  var narrow = plain_slope(:south)
  narrow.outline.corners = [at(0.0, 0.0), at(20.0, 0.0), at(20.0, 9.0), at(0.0, 9.0)]
  var survey = Survey(narrow)
  survey.set_pitch(9.0)
  survey.place_square(at(10.0, 4.5))
  expect survey.set_pitch(3.0) fails Refusal.no_room
  expect survey.pitch == 9.0
}

test "with a pin of any kind and no square, a pitch can't be changed or blanked" {
  var survey = sampled(0)
  survey.mark(at(each(12.0, 18.0), 13.0), each(Cause.all))
  survey.remove_square()
  before = copy survey
  pitch = each(some(Pitch.units(0)), some(Pitch.units(91)), some(Pitch.units(240)), none)
  expect survey.set_pitch(pitch) fails Refusal.pins_need_square
  survey.set_pitch(9.0)
  expect survey == before
  survey.clear_pins()
  survey.set_pitch(pitch)
  expect survey.pitch == pitch
}

test "a first pitch leaves an older record's pins where they are on the drawing" {
  var survey = Survey(plain_slope(:south))
  pin = Pin { at: at(12.0, 13.0), cause: :wear }
  survey.add_pin(pin)
  survey.set_pitch(each(some(Pitch.units(0)), some(Pitch.units(240)), none))
  expect survey.pins == [pin]
}

test "pins on the chalk line stay in, and those a hair past it stay out, between any two pitches" {
  from = Pitch.units(each(0..=240))
  var counted = sampled(0)
  counted.set_pitch(from)
  line = counted.square()?.half_height else panic("it has a square")
  for (east, south) in [(-5000, line), (5000, -line), (0, line + 1), (0, -line - 1), (5001, 0)] {
    counted.mark(at(10.0, 10.0).moved(east, south), :hail)
  }

  for tenths in 0..=240 {
    var survey = copy counted
    survey.set_pitch(Pitch.units(tenths))
    expect survey.pins.map(pin => survey.is_inside(pin)) == [true, true, false, false, false]
    if survey.pitch == from { expect survey == counted }
  }
}

test "a pitch that's changed back and forth doesn't make a pin creep" {
  var survey = sampled(0)
  survey.mark(at(11.0, 13.217), :hail)
  for _ in 0..50 {
    for tenths in [240, 3, 125, 90] { survey.set_pitch(Pitch.units(tenths)) }
  }

  expect (survey.pins[0].at.y - 13_217).abs() <= 2
}

// The outside pins are 6.04 and 5.14 ft down the slope. At 9/12 that's y = 9.33, which is on the
// chimney, and y = 8.61.
test "an outside pin that would land on the chimney is removed" {
  var survey = sampled(0)
  survey.set_pitch(24.0)
  survey.place_square(at(30.0, 4.5))
  for y in [7.2, 4.5, 6.8] { survey.mark(at(30.0, y), :hail) }
  survey.set_pitch(9.0)
  expect survey.pins.map(pin => pin.at.y) == [4500, 8614] and survey.hits() == 1
}

// The pins are 0.112 ft apart on the drawing, which is the least that a saved roof allows.
test "a steeper pitch is refused for two pins that it would crowd" {
  var survey = sampled(0)
  survey.set_pitch(0.0)
  for y in [10.0, 10.112] { survey.add_pin(Pin { at: at(10.0, y), cause: :hail }) }
  before = copy survey
  expect survey.set_pitch(3.0) fails Refusal.pins_too_close
  expect survey == before
}

// At 24/12 they'd be drawn 0.2236 and 0.3354 ft from the center, which round to 0.111 apart.
test "rounding never leaves two pins closer than a saved roof allows" {
  var survey = sampled(0)
  survey.set_pitch(0.0)
  for y in [10.5, 10.75] { survey.mark(at(10.0, y), :hail) }
  expect survey.set_pitch(24.0) fails Refusal.pins_too_close
  survey.set_pitch(23.0)
  expect survey.hits() == 2
}

// Where a pin is in the close-up, in true feet from the square's center, by trigonometry.
fn place_of(survey: Survey, pin: Pin) -> (F64, F64) {
  (some(center), some(pitch)) = (survey.center, survey.pitch) else panic("it has a square")
  cosine = (F64(pitch.units) / 120.0).atan().cos()
  (east, south) = (F64(pin.at.x - center.x) / 1000.0, F64(pin.at.y - center.y) / 1000.0)
  if survey.slope.facing is :north | :south {
    (east, south / cosine)
  } else {
    (east / cosine, south)
  }
}

// Whether any point that's within 0.002 ft of a place in the close-up is off the shingles.
fn is_by_an_edge(survey: Survey, place: (F64, F64)) -> Bool {
  (some(center), some(pitch)) = (survey.center, survey.pitch) else panic("it has a square")
  point = survey.slope.point_at(center, place, pitch)
  [(0, 0), (-2, 0), (2, 0), (0, -2), (0, 2)].any(
    it => not survey.slope.has(point.moved(it.0, it.1))
  )
}

// A pin is drawn near a multiple of 2.5 ft, so that many are on the chalk line or a hair from it.
type Steps = Int where -3 <= it <= 3
type Hair = Int where -2 <= it <= 2
data Bruise { east: Steps, south: Steps, hair: (Hair, Hair), cause: Cause }

test "a correction keeps each pin's cause, place and side of the line, or it was off the shingles" (
  plan: Plan,
  slope: u8,
  wanted: (NearHouse, NearHouse),
  first: Pitch,
  bruises: List<Bruise>,
  corrections: (Pitch, Pitch),
) {
  var survey = Survey(plan.slopes()[Int(slope) % plan.slopes().size])
  survey.set_pitch(first)
  survey.place_square(at(F64(wanted.0), F64(wanted.1)))
  center = survey.center else panic("the square was just placed")
  for Bruise { east, south, hair, cause } in bruises {
    point = survey.slope.point_at(center, (2.5 * F64(east), 2.5 * F64(south)), first)
    survey.mark(point.moved(hair.0, hair.1), cause) catch :off_slope { continue }
  }

  for pitch in [corrections.0, corrections.1] {
    before = copy survey
    survey.set_pitch(pitch)
    var kept = 0
    for pin in before.pins {
      (east, south) = place_of(before, pin)
      if survey.pins.get(kept) is some(next)
          and place_of(survey, next) is (x, y)
          and (x - east).hypot(y - south) <= 0.01 {
        expect next.cause == pin.cause and survey.is_inside(next) == before.is_inside(pin)
        kept += 1
      } else {
        expect not before.is_inside(pin) and is_by_an_edge(survey, (east, south))
      }
    }

    expect kept == survey.pins.size
  }
}
