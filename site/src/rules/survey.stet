// What an adjuster has recorded on one slope: its pitch, its test square and its pins.
import ./finding { Thresholds, finding_for }
import ./geometry { Length, Patch, Point, foot }
import ./pitch { Pitch, run, steepest }
import ./placing { nearest_place }
import ./slope { Placement, Slope, is_in_square, is_on_shingles, spacing_for, spacing_of }

part survey/correcting, survey/measuring, survey/marking, survey/counting

pub table Cause | label: Str {
  hail          | "Hail"
  wear          | "Wear"
  foot          | "Foot damage"
}

// A pin marks a bruise on the roof, so it stays where it is when she moves the square.
pub data Pin { at: Point, cause: Cause }

pub type Refusal =
  | no_pitch
  | no_room
  | no_square
  | off_slope
  | same_bruise
  | pitch_in_use
  | pins_too_close
  | pins_need_square

// `center` is the test square's. Only this file and its parts can change a Survey, so no handler
// can break these.
pub type Survey {
  pub readonly slope: Slope,
  pub readonly pitch: Pitch? = none,
  pub readonly center: Point? = none,
  pub readonly pins: List<Pin> = [],
}
  claim if @center is some(center) {
    @pitch is some(pitch) and lies_wholly_on(@slope, center, pitch)
  }
  claim every pin in @pins { is_on_shingles(pin.at, @slope) }
  claim are_separate(@pins, @slope)
  claim has_room_at(@slope, @center, @pitch)

pub spec fn lies_wholly_on(slope: Slope, center: Point, pitch: Pitch) -> Bool {
  every point: Point {
    if is_in_square(point, center, slope.facing, pitch) { is_on_shingles(point, slope) }
  }
}

// Any square passes the check for room, so it's accepted again when its roof is read back.
pub spec fn has_room_at(slope: Slope, center: Point?, pitch: Pitch?) -> Bool {
  if center is some(at) {
    pitch is some(known) and slope.has_room_for(slope.square_at(at, known))
  }
}

// No bruise is pinned twice. Two pins in an older record may have been made at another pitch, so
// they're judged at the steepest, where they're farthest apart on the shingles.
pub spec fn are_separate(pins: [Pin], slope: Slope) -> Bool {
  every later in 0..pins.size {
    every earlier in 0..later { are_apart(pins[earlier].at, pins[later].at, slope) }
  }
}

// Whether two points are at least 0.25 ft apart on the shingles at 24/12. Its numbers are written
// out, so that a slip in the code's constants can't change it too.
pub spec fn are_apart(a: Point, b: Point, slope: Slope) -> Bool {
  spacing_of(a, b, slope.facing, 24.0) >= spacing_for(250)
}

pub fn Survey.new(take slope: Slope, pitch: Pitch? = none) -> Survey { Survey { slope, pitch } }

pub fn Survey.square(self) -> Patch? { @slope.square_at(try @center, try @pitch) }

pub fn Survey.placement(self) -> Placement? { Placement { center: try @center, pitch: try @pitch } }

pub fn Survey.true_area(self) -> Int? { @slope.true_area(try @pitch) }

// With no pitch yet, that's so only if it would be at any pitch.
pub fn Survey.is_too_small(self) -> Bool {
  @center is none
    and nearest_place(@slope, @pitch else steepest, @slope.outline.bounds().center) is none
}

// The search only proposes a place. This check of its answer is what the proof rests on.
fn checked_place(slope: Slope, pitch: Pitch, wanted: Point) -> Point {
  claim if succeeds { lies_wholly_on(slope, result, pitch) }
  claim if slope.has_room_for(slope.square_at(wanted, pitch)) { succeeds and result == wanted }

  center = nearest_place(slope, pitch, wanted) else fail Refusal.no_room
  if not slope.has_room_for(slope.square_at(center, pitch)) { fail Refusal.no_room }
  center
}

pub fn Survey.place_square(edit self, wanted: Point) {
  claim identical(self, Survey { ..old self, center: @center })
  claim if @pitch is some(known) and @slope.has_room_for(@slope.square_at(wanted, known)) {
    succeeds and @center == wanted
  }

  claim if fails { @center == old @center } else { @center is not none }

  pitch = @pitch else fail Refusal.no_pitch
  @center = checked_place(@slope, pitch, wanted)
}

pub fn Survey.remove_square(edit self) {
  claim identical(self, Survey { ..old self, center: none })

  @center = none
}
