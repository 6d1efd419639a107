// What an adjuster has recorded on one slope: its pitch, its test square and its pins.
import ./finding { Thresholds, finding_for }
import ./geometry { Length, Patch, Point, foot }
import ./pitch { Pitch, run, steepest }
import ./placing { nearest_place }
import ./slope { Placement, Slope, is_in_square, is_on_shingles, spacing_of }

pub table Cause | label: Str {
  hail          | "Hail"
  wear          | "Wear"
  foot          | "Foot damage"
}

// A pin marks a bruise on the roof, so it stays where it is when she moves the square.
pub data Pin { at: Point, cause: Cause }

pub type Refusal =
  | no_pitch
  | no_room
  | no_square
  | off_slope
  | same_bruise
  | pitch_in_use
  | pins_too_close
  | pins_need_square

// `center` is the test square's. Only this file can change a Survey, so no handler can break these.
pub type Survey {
  pub readonly slope: Slope,
  pub readonly pitch: Pitch? = none,
  pub readonly center: Point? = none,
  pub readonly pins: List<Pin> = [],
}
  claim if @center is some(center) {
    @pitch is some(pitch) and lies_wholly_on(@slope, center, pitch)
  }
  claim every pin in @pins { is_on_shingles(pin.at, @slope) }
  claim are_separate(@pins, @slope)
  claim has_room_at(@slope, @center, @pitch)

pub spec fn lies_wholly_on(slope: Slope, center: Point, pitch: Pitch) -> Bool {
  every point: Point {
    if is_in_square(point, center, slope.facing, pitch) { is_on_shingles(point, slope) }
  }
}

// Any square passes the check for room, so it's accepted again when its roof is read back.
pub spec fn has_room_at(slope: Slope, center: Point?, pitch: Pitch?) -> Bool {
  if center is some(at) {
    pitch is some(known) and slope.has_room_for(slope.square_at(at, known))
  }
}

// No bruise is pinned twice. Two pins in an older record may have been made at another pitch, so
// they're judged at the steepest, where they're farthest apart on the shingles.
pub spec fn are_separate(pins: [Pin], slope: Slope) -> Bool {
  every later in 0..pins.size {
    every earlier in 0..later { are_apart(pins[earlier].at, pins[later].at, slope) }
  }
}

pub spec fn are_apart(a: Point, b: Point, slope: Slope) -> Bool {
  spacing_of(a, b, slope.facing, 24.0) >= 250 * 250 * 120 * 120
}

pub fn Survey.new(take slope: Slope, pitch: Pitch? = none) -> Survey { Survey { slope, pitch } }

pub fn Survey.square(self) -> Patch? { @slope.square_at(try @center, try @pitch) }

pub fn Survey.placement(self) -> Placement? { Placement { center: try @center, pitch: try @pitch } }

pub fn Survey.true_area(self) -> Int? { @slope.true_area(try @pitch) }

// With no pitch yet, that's so only if it would be at any pitch.
pub fn Survey.is_too_small(self) -> Bool {
  @center is none
    and nearest_place(@slope, @pitch else steepest, @slope.outline.bounds().center) is none
}

// The search only proposes a place. This check of its answer is what the proof rests on.
fn checked_place(slope: Slope, pitch: Pitch, wanted: Point) -> Point {
  claim if succeeds { lies_wholly_on(slope, result, pitch) }
  claim if slope.has_room_for(slope.square_at(wanted, pitch)) { succeeds and result == wanted }

  center = nearest_place(slope, pitch, wanted) else fail Refusal.no_room
  if not slope.has_room_for(slope.square_at(center, pitch)) { fail Refusal.no_room }
  center
}

pub fn Survey.place_square(edit self, wanted: Point) {
  claim identical(self, Survey { ..old self, center: @center })
  claim if @pitch is some(known) and @slope.has_room_for(@slope.square_at(wanted, known)) {
    succeeds and @center == wanted
  }

  claim if fails { @center == old @center } else { @center is not none }

  pitch = @pitch else fail Refusal.no_pitch
  @center = checked_place(@slope, pitch, wanted)
}

pub fn Survey.remove_square(edit self) {
  claim identical(self, Survey { ..old self, center: none })

  @center = none
}

// At a lower pitch the square takes up more of the drawing, so it may have to move off an edge. The
// pins were placed by that square, so they go with it. With it off, they'd have nothing to go by.
pub fn Survey.set_pitch(edit self, pitch: Pitch?) {
  claim if fails { identical(self, old self) } else { @pitch == pitch }
  claim @slope == old @slope and (@center is none) == (old @center is none)
  claim if old @center is none {
    @pins == old @pins
      and succeeds == (@pins.is_empty() or old @pitch is none or pitch == old @pitch)
  }

  claim if succeeds and old @placement() is some(before) and @placement() is some(after) {
    @pins == (old self).carried_pins(before, after)
  }

  // She counted in a real chalk square, so no pitch can change her tallies or the finding.
  claim every cause: Cause { @count_inside(cause) == (old self).count_inside(cause) }
  claim every thresholds: Thresholds {
    finding_for(self, thresholds) == finding_for(old self, thresholds)
  }

  // Nor can it change what a square that's off will hold, wherever she puts it back.
  claim if old @center is none and old @pitch is some(was) {
    every center: Point {
      every pin in @pins {
        @pitch is some(now)
          and is_in_square(pin.at, center, @slope.facing, now)
            == is_in_square(pin.at, center, @slope.facing, was)
      }
    }
  }

  // A square that still has room stays where it was, and only pins that would crowd are refused.
  claim if old @placement() is some(before) and pitch is some(wanted) {
    pins = (old self).carried_pins(before, Placement { ..before, pitch: wanted })
    if @slope.has_room_for(@slope.square_at(before.center, wanted)) {
      @center == before.center and succeeds == are_separate(pins, @slope)
    }
  }

  from = @placement() else {
    is_correction = @pitch is not none and pitch != @pitch
    if is_correction and not @pins.is_empty() { fail Refusal.pins_need_square }
    @pitch = pitch
    return
  }

  known = pitch else fail Refusal.pitch_in_use
  center = checked_place(@slope, known, from.center)
  var corrected = Survey { slope: @slope, pitch, center }
  for pin in @carried_pins(from, Placement { center, pitch: known }) {
    corrected.add_pin(pin) catch _ { fail Refusal.pins_too_close }
  }

  self = corrected
}

// Each pin at its old place in the close-up, but for those whose place is now off the shingles.
fn Survey.carried_pins(self, from: Placement, to: Placement) -> List<Pin> {
  claim result.size == @pins.count(pin => is_on_shingles(@slope.carry(pin.at, from, to), @slope))
  claim every pin in @pins {
    at = @slope.carry(pin.at, from, to)
    if is_on_shingles(at, @slope) { result.has(Pin { at, cause: pin.cause }) }
  }

  claim if lies_wholly_on(@slope, to.center, to.pitch) {
    every cause: Cause {
      tally(result, cause, to, @slope) == tally(@pins, cause, from, @slope)
    }
  }

  carried = @pins.map(pin => Pin { ..pin, at: @slope.carry(pin.at, from, to) })
  carried.filter(pin => @slope.has(pin.at))
}

spec fn tally(pins: [Pin], cause: Cause, square: Placement, slope: Slope) -> Int {
  pins.count(
    pin => pin.cause == cause and is_in_square(pin.at, square.center, slope.facing, square.pitch)
  )
}

// The same survey, on its slope as that has now been measured. It fails if the square has no room.
pub fn Survey.moved_onto(self, slope: Slope) -> Survey {
  require slope.facing == @slope.facing
  claim if has_room_at(slope, @center, @pitch) { succeeds }
  claim if succeeds { result.slope == slope and result.is_carried_from(self) }

  // She counted in a real chalk square, so no measurement can change her tallies or the finding.
  claim if succeeds { result.counts_as(self) }

  var center = @center
  if @placement() is some(before) { center = checked_place(slope, before.pitch, before.center) }

  (east, south) = slide(@center, center)
  shifted = @pins.map(pin => pin.shifted(east, south))
  prove are_separate(shifted, slope)
  pins = shifted.filter(pin => slope.has(pin.at))
  prove are_separate(pins, slope)
  moved = Survey { slope, pitch: @pitch, center, pins }

  // A pin keeps its side of the line, and one that's inside is on the shingles, so it's kept.
  prove every pin in @pins {
    moved.is_in_sample(pin.shifted(east, south)) == @is_in_sample(pin)
  }

  prove every pin in shifted {
    if moved.is_in_sample(pin) { slope.has(pin.at) }
  }

  moved
}

// A square that has room stays where it was. Its pins go wherever it does, and with no square they
// stay. Just those are removed that would be off the shingles.
pub spec fn Survey.is_carried_from(self, before: Survey) -> Bool {
  east = (@center?.x else 0) - (before.center?.x else 0)
  south = (@center?.y else 0) - (before.center?.y else 0)
  shifted = before.pins.map(pin => pin.shifted(east, south))
  (@center is none) == (before.center is none)
    and (if has_room_at(@slope, before.center, before.pitch) { @center == before.center })
    and @pins == shifted.filter(pin => is_on_shingles(pin.at, @slope))
}

pub spec fn Survey.counts_as(self, other: Survey) -> Bool {
  @pitch == other.pitch
    and (every cause: Cause { @count_inside(cause) == other.count_inside(cause) })
    and every thresholds: Thresholds {
      finding_for(self, thresholds) == finding_for(other, thresholds)
    }
}

// How far east and south a square has gone, if there is one.
fn slide(from: Point?, to: Point?) -> (Int, Int) {
  if from is some(a) and to is some(b) { (b.x - a.x, b.y - a.y) } else { (0, 0) }
}

fn Pin.shifted(self, east: Int, south: Int) -> Pin {
  claim result.cause == @cause and result.at.x - @at.x == east and result.at.y - @at.y == south

  Pin { at: Point { x: @at.x + east, y: @at.y + south }, cause: @cause }
}

// Two marks that are nearer than this are taken to be the same bruise.
const bruise_reach = foot / 4
const eraser_reach = foot * 8 / 10

pub fn Survey.add_pin(edit self, pin: Pin) {
  spec is_new = every other in old @pins { are_apart(other.at, pin.at, old @slope) }
  claim identical(self, Survey { ..old self, pins: @pins })
  claim succeeds == (is_new and is_on_shingles(pin.at, @slope))
  claim if fails { @pins == old @pins } else { @pins == old @pins + [pin] }

  if not @slope.has(pin.at) { fail Refusal.off_slope }
  least = bruise_reach * bruise_reach * run * run
  if @pins.any(other => @slope.spacing(other.at, pin.at, steepest) < least) {
    fail Refusal.same_bruise
  }

  @pins.push(pin)
}

// Marking a bruise again only changes its cause, so that a double click can't count it twice.
pub fn Survey.mark(edit self, at: Point, cause: Cause) {
  spec is_new = (old self).has_no_pin_within(250, at)
  claim identical(self, Survey { ..old self, pins: @pins })
  claim fails == (@center is none or (is_new and not is_on_shingles(at, @slope)))
  claim if fails { @pins == old @pins }
  claim if succeeds and is_new { @pins == old @pins + [Pin { at, cause }] }
  claim if succeeds and not is_new {
    any index, pin in old @pins {
      (old self).is_nearest(pin, at)
        and @pins == (old @pins)[..index] + [Pin { ..pin, cause }] + (old @pins)[index + 1..]
    }
  }

  if @center is none { fail Refusal.no_square }

  if @pin_near(at, bruise_reach) is some(index) {
    @pins[index].cause = cause
  } else {
    @add_pin(Pin { at, cause })
  }
}

pub fn Survey.erase(edit self, at: Point) {
  claim identical(self, Survey { ..old self, pins: @pins })
  claim if (old self).has_no_pin_within(800, at) {
    @pins == old @pins
  } else {
    any index, pin in old @pins {
      (old self).is_nearest(pin, at) and @pins == (old @pins)[..index] + (old @pins)[index + 1..]
    }
  }

  if @pin_near(at, eraser_reach) is some(index) { _ = @pins.remove(index) }
}

pub fn Survey.clear_pins(edit self) {
  claim identical(self, Survey { ..old self, pins: [] })

  @pins.clear()
}

// These two measure on the shingles, so with no pitch, no pin is near.
pub spec fn Survey.has_no_pin_within(self, reach: Int, at: Point) -> Bool {
  pitch = @pitch else return true
  every pin in @pins {
    spacing_of(pin.at, at, @slope.facing, pitch) >= reach * reach * 120 * 120
  }
}

pub spec fn Survey.is_nearest(self, pin: Pin, at: Point) -> Bool {
  pitch = @pitch else return false
  every other in @pins {
    spacing_of(pin.at, at, @slope.facing, pitch) <= spacing_of(other.at, at, @slope.facing, pitch)
  }
}

fn Survey.pin_near(self, at: Point, reach: Length) -> Int? {
  claim (result is none) == @has_no_pin_within(reach, at)
  claim if result is some(index) { 0 <= index < @pins.size and @is_nearest(@pins[index], at) }

  pitch = try @pitch
  var found: Int? = none, nearest = reach * reach * run * run
  for index, pin in @pins {
    invariant every seen in @pins[..index] {
      nearest <= spacing_of(seen.at, at, @slope.facing, pitch)
    }

    invariant if found is some(best) {
      0 <= best < index
        and nearest == spacing_of(@pins[best].at, at, @slope.facing, pitch)
        and nearest < reach * reach * 120 * 120
    } else {
      nearest == reach * reach * 120 * 120
    }

    spacing = @slope.spacing(pin.at, at, pitch)
    if spacing < nearest { (found, nearest) = (index, spacing) }
  }

  found
}

pub spec fn Survey.is_in_sample(self, pin: Pin) -> Bool {
  @center is some(center)
    and @pitch is some(pitch)
    and is_in_square(pin.at, center, @slope.facing, pitch)
}

pub fn Survey.is_inside(self, pin: Pin) -> Bool {
  claim result == @is_in_sample(pin)

  @square() is some(square) and square.has(pin.at)
}

pub fn Survey.count_inside(self, cause: Cause) -> Int {
  claim result == @pins.count(pin => pin.cause == cause and @is_in_sample(pin))

  @pins.count(pin => pin.cause == cause and @is_inside(pin))
}

pub fn Survey.count_outside(self) -> Int {
  claim result == @pins.count(pin => not @is_in_sample(pin))

  @pins.count(pin => not @is_inside(pin))
}

// The count that's held against the thresholds. An unsampled slope has none, which isn't zero.
pub fn Survey.hits(self) -> Int? {
  claim (result is none) == (@center is none)
  claim if @center is some(center) and @pitch is some(pitch) {
    result == @pins.count(
      pin => pin.cause is :hail and is_in_square(pin.at, center, @slope.facing, pitch)
    )
  }

  if @center is none { return none }
  @count_inside(:hail)
}
