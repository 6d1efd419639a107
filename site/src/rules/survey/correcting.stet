// Entering a slope's pitch, or correcting it.
part of survey

// At a lower pitch the square takes up more of the drawing, so it may have to move off an edge. The
// pins were placed by that square, so they go with it. With it off, they'd have nothing to go by.
pub fn Survey.set_pitch(edit self, pitch: Pitch?) {
  claim if fails { identical(self, old self) } else { @pitch == pitch }
  claim @slope == old @slope and (@center is none) == (old @center is none)
  claim if old @center is none {
    @pins == old @pins
      and succeeds == (@pins.is_empty() or old @pitch is none or pitch == old @pitch)
  }

  claim if succeeds and old @placement() is some(before) and @placement() is some(after) {
    @pins == (old self).carried_pins(before, after)
  }

  // She counted in a real chalk square, so no pitch can change her tallies or the finding.
  claim every cause: Cause { @count_inside(cause) == (old self).count_inside(cause) }
  claim every thresholds: Thresholds {
    finding_for(self, thresholds) == finding_for(old self, thresholds)
  }

  // Nor can it change what a square that's off will hold, wherever she puts it back.
  claim if old @center is none and old @pitch is some(was) {
    every center: Point {
      every pin in @pins {
        @pitch is some(now)
          and is_in_square(pin.at, center, @slope.facing, now)
            == is_in_square(pin.at, center, @slope.facing, was)
      }
    }
  }

  // A square that still has room stays where it was, and only pins that would crowd are refused.
  claim if old @placement() is some(before) and pitch is some(wanted) {
    pins = (old self).carried_pins(before, Placement { ..before, pitch: wanted })
    if @slope.has_room_for(@slope.square_at(before.center, wanted)) {
      @center == before.center and succeeds == are_separate(pins, @slope)
    }
  }

  from = @placement() else {
    is_correction = @pitch is not none and pitch != @pitch
    if is_correction and not @pins.is_empty() { fail Refusal.pins_need_square }
    @pitch = pitch
    return
  }

  known = pitch else fail Refusal.pitch_in_use
  center = checked_place(@slope, known, from.center)
  var corrected = Survey { slope: @slope, pitch, center }
  for pin in @carried_pins(from, Placement { center, pitch: known }) {
    corrected.add_pin(pin) catch _ { fail Refusal.pins_too_close }
  }

  self = corrected
}

// Each pin at its old place in the close-up, but for those whose place is now off the shingles.
fn Survey.carried_pins(self, from: Placement, to: Placement) -> List<Pin> {
  claim result.size == @pins.count(pin => is_on_shingles(@slope.carry(pin.at, from, to), @slope))
  claim every pin in @pins {
    at = @slope.carry(pin.at, from, to)
    if is_on_shingles(at, @slope) { result.has(Pin { at, cause: pin.cause }) }
  }

  claim if lies_wholly_on(@slope, to.center, to.pitch) {
    every cause: Cause {
      tally(result, cause, to, @slope) == tally(@pins, cause, from, @slope)
    }
  }

  carried = @pins.map(pin => Pin { ..pin, at: @slope.carry(pin.at, from, to) })
  carried.filter(pin => @slope.has(pin.at))
}

spec fn tally(pins: [Pin], cause: Cause, square: Placement, slope: Slope) -> Int {
  pins.count(
    pin => pin.cause == cause and is_in_square(pin.at, square.center, slope.facing, square.pitch)
  )
}
