// One flat face of a roof, and the test square that can be laid on it.
import ./geometry { Patch, Point, foot, in_feet }
import ./outline { Outline }
import ./pitch {
  Pitch, foreshorten, is_truly_within, reproject, run, slope_factor, are_about_as_long,
  unforeshorten,
}

// The way that water runs off a slope, or that the front of a house looks.
pub table Facing | label: Str {
  north          | "North"
  east           | "East"
  south          | "South"
  west           | "West"
}

pub fn Facing.is_north_or_south(self) -> Bool { self is :north | :south }

// The way that a side of the drawing really faces, when its bottom faces `front`.
pub fn Facing.on_compass(self, front: Facing) -> Facing {
  // The bottom faces the front, and the other sides follow it clockwise.
  claim if self is :south { result == front }
  claim (Int(result) - Int(front)).floor_mod(4) == (Int(self) - Int(Facing.south)).floor_mod(4)

  Facing.all[(Int(self) + Int(front) + 2) % 4]
}

pub type FixtureKind = chimney | skylight

// Something that stands in a slope, where there are no shingles to sample.
pub data Fixture { kind: FixtureKind, patch: Patch }

// `facing` is as it's drawn, with north at the top. `wing` is what the slope's wing is called, if
// it's on one.
pub data Slope {
  wing: Text? = none,
  facing: Facing,
  outline: Outline,
  fixtures: List<Fixture> = [],
}

// A slope is named for the way that it really faces.
pub fn Slope.name(self, front: Facing) -> Text {
  way = @facing.on_compass(front)
  if @wing is some(wing) { "{wing} {way.name}" } else { way.label }
}

// What it means to be on a slope: inside its outline, and off every fixture, whatever its kind.
// Claims use this and not `Slope.has`, or they would change along with a slip in that.
pub spec fn is_on_shingles(point: Point, slope: Slope) -> Bool {
  slope.outline.has(point) and every fixture in slope.fixtures { is_off(point, fixture.patch) }
}

spec fn is_off(point: Point, patch: Patch) -> Bool {
  point.x < patch.center.x - patch.half_width
    or point.x > patch.center.x + patch.half_width
    or point.y < patch.center.y - patch.half_height
    or point.y > patch.center.y + patch.half_height
}

pub fn Slope.has(self, point: Point) -> Bool {
  claim result == is_on_shingles(point, self)

  @outline.has(point) and not @fixtures.any(fixture => fixture.patch.has(point))
}

pub fn Slope.has_room_for(self, patch: Patch) -> Bool {
  spec is_clear = every point: Point {
    if patch.has(point) { is_on_shingles(point, self) }
  }

  claim if result { is_clear }

  // Nor is a patch refused for a fixture that it doesn't reach.
  claim if is_clear and @outline.encloses(patch) { result }

  prove every fixture in @fixtures {
    if fixture.patch.touches(patch) {
      patch.has(nearest_in(patch, fixture.patch.center))
        and not is_on_shingles(nearest_in(patch, fixture.patch.center), self)
    }
  }

  @outline.encloses(patch) and not @fixtures.any(fixture => fixture.patch.touches(patch))
}

spec fn nearest_in(patch: Patch, point: Point) -> Point {
  Point {
    x: point.x.clamp(patch.center.x - patch.half_width, patch.center.x + patch.half_width),
    y: point.y.clamp(patch.center.y - patch.half_height, patch.center.y + patch.half_height),
  }
}

pub const square_side = 10 * foot

// What it means to be in a test square: within five feet of its center along the eave, and within
// five feet up or down the slope, measured on the shingles.
pub spec fn is_in_square(point: Point, center: Point, facing: Facing, pitch: Pitch) -> Bool {
  (east, south) = ((point.x - center.x).abs(), (point.y - center.y).abs())
  (along, up) = if facing is :north | :south { (east, south) } else { (south, east) }
  along <= 5 * foot and is_truly_within(up, 5 * foot, pitch)
}

// The test square as it's seen from above: full size along the eave, and shorter up the slope.
pub fn Slope.square_at(self, center: Point, pitch: Pitch) -> Patch {
  claim result.center == center
  claim every point: Point {
    result.has(point) == is_in_square(point, center, @facing, pitch)
  }

  along = square_side / 2
  up = foreshorten(square_side / 2, pitch)
  if @facing.is_north_or_south() {
    Patch { center, half_width: along, half_height: up }
  } else {
    Patch { center, half_width: up, half_height: along }
  }
}

// All that it takes to draw a slope's test square.
pub data Placement { center: Point, pitch: Pitch }

// What it means for `a` by one square and `b` by another to be at the same place in the close-up,
// to within 0.01 ft: as far along the eave, and about as far up or down the slope.
spec fn is_same_place(a: Point, from: Placement, b: Point, to: Placement, facing: Facing) -> Bool {
  (a_east, a_south) = (a.x - from.center.x, a.y - from.center.y)
  (b_east, b_south) = (b.x - to.center.x, b.y - to.center.y)
  (a_along, a_up) = if facing is :north | :south { (a_east, a_south) } else { (a_south, a_east) }
  (b_along, b_up) = if facing is :north | :south { (b_east, b_south) } else { (b_south, b_east) }
  a_along == b_along
    and (b_up == 0 or (a_up < 0) == (b_up < 0))
    and are_about_as_long(a_up.abs(), from.pitch, b_up.abs(), to.pitch)
}

// Where a point is drawn once its square is drawn as `to`, if it keeps its place in the close-up.
pub fn Slope.carry(self, point: Point, from: Placement, to: Placement) -> Point {
  claim is_same_place(point, from, result, to, @facing)
  claim is_in_square(result, to.center, @facing, to.pitch)
    == is_in_square(point, from.center, @facing, from.pitch)

  (east, south) = (point.x - from.center.x, point.y - from.center.y)
  if @facing.is_north_or_south() {
    Point { x: to.center.x + east, y: to.center.y + carry_up(south, from.pitch, to.pitch) }
  } else {
    Point { x: to.center.x + carry_up(east, from.pitch, to.pitch), y: to.center.y + south }
  }
}

fn carry_up(offset: Int, from: Pitch, to: Pitch) -> Int {
  seen = reproject(offset.abs(), from, to, square_side / 2)
  if offset < 0 { -seen } else { seen }
}

// The square of 120 times the distance between two points, measured on the shingles. That's a whole
// number, so comparing it never depends on how a float was rounded.
pub spec fn spacing_of(a: Point, b: Point, facing: Facing, pitch: Pitch) -> Int {
  opaque
  (east, south) = (a.x - b.x, a.y - b.y)
  (along, up) = if facing is :north | :south { (east, south) } else { (south, east) }
  along * along * 120 * 120 + up * up * (120 * 120 + pitch.units * pitch.units)
}

// What `spacing_of` gives for two points that are this many thousandths of a foot apart.
pub spec fn spacing_for(distance: Int) -> Int { distance * distance * 120 * 120 }

pub fn Slope.spacing(self, a: Point, b: Point, pitch: Pitch) -> Int {
  claim result == spacing_of(a, b, @facing, pitch)

  up = if @facing.is_north_or_south() { a.y - b.y } else { a.x - b.x }
  climb = up * pitch.units
  a.squared_distance(b) * run * run + climb * climb
}

// The feet of shingle that a foot of the drawing stands for, going east and going south.
pub fn Slope.stretch(self, pitch: Pitch) -> (F64, F64) {
  if @facing.is_north_or_south() { (1.0, slope_factor(pitch)) } else { (slope_factor(pitch), 1.0) }
}

// How many feet east and south of `origin` a point is, measured on the shingles.
pub fn Slope.true_offset(self, origin: Point, point: Point, pitch: Pitch) -> (F64, F64) {
  (east, south) = @stretch(pitch)
  (in_feet(point.x - origin.x) * east, in_feet(point.y - origin.y) * south)
}

// The reverse of `true_offset`. It rounds toward `origin`, so that a pin on the chalk line is
// inside.
pub fn Slope.point_at(self, origin: Point, offset: (F64, F64), pitch: Pitch) -> Point {
  (east, south) = @stretch(pitch)
  origin.moved(truncated(offset.0 / east), truncated(offset.1 / south))
}

fn truncated(feet: F64) -> Int {
  (feet * F64(foot)).trunc().to_int() else panic("an offset is finite")
}

// These are to the nearest square foot. As is usual in an estimate, nothing is taken off for a
// chimney or a skylight.
pub fn Slope.overhead_area(self) -> Int { @true_area(0.0) }

pub fn Slope.true_area(self, pitch: Pitch) -> Int { unforeshorten(@outline.area().abs(), pitch) }
