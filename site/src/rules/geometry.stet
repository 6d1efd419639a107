// Shapes on the overhead drawing, where x runs east and y runs south. The code calls the drawing's
// top north, whichever way the house really faces. Lengths are whole thousandths of a foot, so that
// "inside" and "outside" never depend on how a float was rounded.

pub const foot = 1000
pub const square_foot = foot * foot

// A thousand feet each way is far more than any drawing needs.
const farthest = 1000 * foot

pub type Coordinate = Int where -farthest <= it <= farthest
pub type Length = Int where 0 <= it <= farthest

pub data Point { x: Coordinate, y: Coordinate }

pub fn Point.from_feet(x: F64, y: F64) -> Point {
  Point { x: coordinate_of(x), y: coordinate_of(y) }
}

fn coordinate_of(feet: F64) -> Coordinate {
  (feet * F64(foot)).round().to_int_clamped(-farthest, farthest)
}

pub fn in_feet(length: Int) -> F64 { F64(length) / F64(foot) }

pub fn Point.moved(self, east: Int, south: Int) -> Point {
  Point { x: (@x + east).clamp(-farthest, farthest), y: (@y + south).clamp(-farthest, farthest) }
}

pub fn Point.squared_distance(self, other: Point) -> Int {
  (@x - other.x) * (@x - other.x) + (@y - other.y) * (@y - other.y)
}

// An upright rectangle, with its border included.
pub data Patch { center: Point, half_width: Length, half_height: Length }

pub fn Patch.has(self, point: Point) -> Bool {
  (point.x - @center.x).abs() <= @half_width and (point.y - @center.y).abs() <= @half_height
}

pub fn Patch.touches(self, other: Patch) -> Bool {
  (other.center.x - @center.x).abs() <= @half_width + other.half_width
    and (other.center.y - @center.y).abs() <= @half_height + other.half_height
}

pub data Edge { from: Point, to: Point }

pub fn Edge.east(self) -> Int { @to.x - @from.x }
pub fn Edge.south(self) -> Int { @to.y - @from.y }

// This is positive to the right of someone who walks along the edge, and zero on its line.
pub fn Edge.side_of(self, point: Point) -> Int {
  @east() * (point.y - @from.y) - @south() * (point.x - @from.x)
}

// An edge misses a patch if it's beyond one of the patch's sides, or if its whole line passes by.
pub fn Edge.misses(self, patch: Patch) -> Bool {
  max(@from.x, @to.x) < patch.center.x - patch.half_width
    or min(@from.x, @to.x) > patch.center.x + patch.half_width
    or max(@from.y, @to.y) < patch.center.y - patch.half_height
    or min(@from.y, @to.y) > patch.center.y + patch.half_height
    or @line_misses(patch)
}

pub fn Edge.line_misses(self, patch: Patch) -> Bool {
  @side_of(patch.center).abs()
    > @east().abs() * patch.half_height + @south().abs() * patch.half_width
}
