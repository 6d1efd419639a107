// Entering a slope's pitch, or correcting it.
part of survey

pub fn Survey.set_pitch(edit self, pitch: Pitch?) {
  claim if fails { identical(self, old self) } else { @pitch == pitch }
  claim @slope == old @slope and (@center is none) == (old @center is none)

  // She counted in a real chalk square, so no pitch can change her tallies or the finding.
  claim every cause: Cause { @count_inside(cause) == (old self).count_inside(cause) }
  claim every thresholds: Thresholds {
    finding_for(self, thresholds) == finding_for(old self, thresholds)
  }

  // The rest depends on whether the square is in place. Each rule is spelled out above its code.
  claim if old @center is none {
    follows_rule_with_square_off(old self, pitch, succeeds, self)
  }

  claim if old @placement() is some(from) {
    follows_rule_with_square_on(old self, from, pitch, succeeds, self)
  }

  if @placement() is some(from) {
    @set_pitch_with_square_on(from, pitch else fail Refusal.pitch_in_use)
  } else {
    @set_pitch_with_square_off(pitch)
  }
}

// With the square off, the pins have nothing to go by. So they stay, and a pitch is refused just
// when it would replace the one that they were pinned at.
spec fn follows_rule_with_square_off(
  before: Survey,
  wanted: Pitch?,
  is_taken: Bool,
  after: Survey,
) -> Bool {
  after.pins == before.pins
    and is_taken == (after.pins.is_empty() or before.pitch is none or wanted == before.pitch)
    and if before.pitch is some(was) { after.holds_the_same_pins_as_at(was) }
}

// Wherever she puts the square back, it will hold just the pins that it would have at pitch `was`.
spec fn Survey.holds_the_same_pins_as_at(self, was: Pitch) -> Bool {
  every center: Point {
    every pin in @pins {
      @pitch is some(now)
        and is_in_square(pin.at, center, @slope.facing, now)
          == is_in_square(pin.at, center, @slope.facing, was)
    }
  }
}

fn Survey.set_pitch_with_square_off(edit self, pitch: Pitch?) {
  proved require @center is none

  is_correction = @pitch is not none and pitch != @pitch
  if is_correction and not @pins.is_empty() { fail Refusal.pins_need_square }
  @pitch = pitch
}

// The pins were placed by the square, so they go with it. A square that still has room stays where
// it was, and then only pins that would crowd are refused.
spec fn follows_rule_with_square_on(
  before: Survey,
  from: Placement,
  wanted: Pitch?,
  is_taken: Bool,
  after: Survey,
) -> Bool {
  (if is_taken and after.placement() is some(to) { after.pins == before.carried_pins(from, to) })
    and if wanted is some(pitch) and has_room_at(after.slope, from.center, pitch) {
      pins = before.carried_pins(from, Placement { ..from, pitch })
      after.center == from.center and is_taken == are_separate(pins, after.slope)
    }
}

// At a lower pitch the square takes up more of the drawing, so it may have to move off an edge.
fn Survey.set_pitch_with_square_on(edit self, from: Placement, pitch: Pitch) {
  center = checked_place(@slope, pitch, from.center)
  var corrected = Survey { slope: @slope, pitch, center }
  for pin in @carried_pins(from, Placement { center, pitch }) {
    corrected.add_pin(pin) catch _ { fail Refusal.pins_too_close }
  }

  self = corrected
}

// Each pin at its old place in the close-up, but for those whose place is now off the shingles.
fn Survey.carried_pins(self, from: Placement, to: Placement) -> List<Pin> {
  claim result.size == @pins.count(pin => is_on_shingles(@slope.carry(pin.at, from, to), @slope))
  claim every pin in @pins {
    at = @slope.carry(pin.at, from, to)
    if is_on_shingles(at, @slope) { result.has(Pin { at, cause: pin.cause }) }
  }

  claim if lies_wholly_on(@slope, to.center, to.pitch) {
    every cause: Cause {
      count_in_square(result, cause, to, @slope) == count_in_square(@pins, cause, from, @slope)
    }
  }

  carried = @pins.map(pin => Pin { ..pin, at: @slope.carry(pin.at, from, to) })
  carried.filter(pin => @slope.has(pin.at))
}

spec fn count_in_square(pins: [Pin], cause: Cause, square: Placement, slope: Slope) -> Int {
  pins.count(
    pin => pin.cause == cause and is_in_square(pin.at, square.center, slope.facing, square.pitch)
  )
}
