// Which pins are inside the square, and how many.
part of survey

pub spec fn Survey.is_in_sample(self, pin: Pin) -> Bool {
  @center is some(center)
    and @pitch is some(pitch)
    and is_in_square(pin.at, center, @slope.facing, pitch)
}

pub fn Survey.is_inside(self, pin: Pin) -> Bool {
  claim result == @is_in_sample(pin)

  @square() is some(square) and square.has(pin.at)
}

pub fn Survey.count_inside(self, cause: Cause) -> Int {
  claim result == @pins.count(pin => pin.cause == cause and @is_in_sample(pin))

  @pins.count(pin => pin.cause == cause and @is_inside(pin))
}

pub fn Survey.count_outside(self) -> Int {
  claim result == @pins.count(pin => not @is_in_sample(pin))

  @pins.count(pin => not @is_inside(pin))
}

// An unsampled slope has none, which isn't zero.
pub fn Survey.tally(self, cause: Cause) -> Int? {
  claim if @center is none { result is none } else { result == @count_inside(cause) }

  if @center is none { none } else { @count_inside(cause) }
}

// The count that's held against the thresholds.
pub fn Survey.hits(self) -> Int? {
  claim (result is none) == (@center is none)
  claim if @center is some(center) and @pitch is some(pitch) {
    result == @pins.count(
      pin => pin.cause is :hail and is_in_square(pin.at, center, @slope.facing, pitch)
    )
  }

  @tally(:hail)
}
