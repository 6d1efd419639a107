// Pinning bruises, relabeling them and erasing them.
part of survey

// Two marks that are nearer than this are taken to be the same bruise.
const bruise_reach = foot / 4
const eraser_reach = foot * 8 / 10

pub fn Survey.add_pin(edit self, pin: Pin) {
  spec is_new = every other in old @pins { are_apart(other.at, pin.at, old @slope) }
  claim identical(self, Survey { ..old self, pins: @pins })
  claim succeeds == (is_new and is_on_shingles(pin.at, @slope))
  claim if fails { @pins == old @pins } else { @pins == old @pins + [pin] }

  if not @slope.has(pin.at) { fail Refusal.off_slope }
  least = bruise_reach * bruise_reach * run * run
  if @pins.any(other => @slope.spacing(other.at, pin.at, steepest) < least) {
    fail Refusal.same_bruise
  }

  @pins.push(pin)
}

// Marking a bruise again only changes its cause, so that a double click can't count it twice.
pub fn Survey.mark(edit self, at: Point, cause: Cause) {
  spec is_new = (old self).has_no_pin_within(250, at)
  claim identical(self, Survey { ..old self, pins: @pins })
  claim fails == (@center is none or (is_new and not is_on_shingles(at, @slope)))
  claim if fails { @pins == old @pins }
  claim if succeeds and is_new { @pins == old @pins + [Pin { at, cause }] }
  claim if succeeds and not is_new {
    any index, pin in old @pins {
      (old self).is_nearest(pin, at)
        and @pins == (old @pins)[..index] + [Pin { ..pin, cause }] + (old @pins)[index + 1..]
    }
  }

  if @center is none { fail Refusal.no_square }

  if @pin_near(at, bruise_reach) is some(index) {
    @pins[index].cause = cause
  } else {
    @add_pin(Pin { at, cause })
  }
}

pub fn Survey.erase(edit self, at: Point) {
  claim identical(self, Survey { ..old self, pins: @pins })
  claim if (old self).has_no_pin_within(800, at) {
    @pins == old @pins
  } else {
    any index, pin in old @pins {
      (old self).is_nearest(pin, at) and @pins == (old @pins)[..index] + (old @pins)[index + 1..]
    }
  }

  if @pin_near(at, eraser_reach) is some(index) { _ = @pins.remove(index) }
}

pub fn Survey.clear_pins(edit self) {
  claim identical(self, Survey { ..old self, pins: [] })

  @pins.clear()
}

// These two measure on the shingles, so with no pitch, no pin is near.
pub spec fn Survey.has_no_pin_within(self, reach: Int, at: Point) -> Bool {
  pitch = @pitch else return true
  every pin in @pins {
    spacing_of(pin.at, at, @slope.facing, pitch) >= spacing_for(reach)
  }
}

pub spec fn Survey.is_nearest(self, pin: Pin, at: Point) -> Bool {
  pitch = @pitch else return false
  every other in @pins {
    spacing_of(pin.at, at, @slope.facing, pitch) <= spacing_of(other.at, at, @slope.facing, pitch)
  }
}

fn Survey.pin_near(self, at: Point, reach: Length) -> Int? {
  claim (result is none) == @has_no_pin_within(reach, at)
  claim if result is some(index) { 0 <= index < @pins.size and @is_nearest(@pins[index], at) }

  pitch = try @pitch
  var found: Int? = none, nearest = reach * reach * run * run
  for index, pin in @pins {
    invariant every seen in @pins[..index] {
      nearest <= spacing_of(seen.at, at, @slope.facing, pitch)
    }

    invariant if found is some(best) {
      0 <= best < index
        and nearest == spacing_of(@pins[best].at, at, @slope.facing, pitch)
        and nearest < spacing_for(reach)
    } else {
      nearest == spacing_for(reach)
    }

    spacing = @slope.spacing(pin.at, at, pitch)
    if spacing < nearest { (found, nearest) = (index, spacing) }
  }

  found
}
