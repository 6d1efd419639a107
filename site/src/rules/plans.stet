// The overhead drawings. Each is of a sample house, until it's given a real one's measurements.
import ./geometry { Patch, Point, foot }
import ./measurements { Measurements, Wing, drawn }
import ./outline { Outline, inside_is_plain }
import ./slope { Facing, Fixture, FixtureKind, Slope }

part proofs/plans

pub table Plan   | label: Str       | is_hipped: Bool | wing: Str? {
  gable          | "Gable"          | false           | none
  hip            | "Hip"            | true            | none
  cross_gable    | "Cross gable"    | false           | "Wing"
  hip_and_valley | "Hip and valley" | true            | "Garage"
}

// The house's top left corner. It's the same at any size, so whatever stays where it is on the
// drawing keeps its distance from there.
pub fn Plan.corner(self) -> Point {
  match self {
    :gable => point(20, 15)
    :hip => point(19, 13)
    :cross_gable => point(18, 9)
    :hip_and_valley => point(16, 9)
  }
}

pub fn Plan.sample(self) -> Measurements {
  match self {
    :gable => Measurements { length: 56, width: 30 }
    :hip => Measurements { length: 58, width: 34 }
    :cross_gable => Measurements {
      length: 60,
      width: 28,
      wing: Wing { width: 24, reach: 18, distance: 8 },
    }
    :hip_and_valley => Measurements {
      length: 64,
      width: 32,
      wing: Wing { width: 24, reach: 14, distance: 32 },
    }
  }
}

// These are all on the sample's top slope.
fn Plan.fixtures(self) -> List<Fixture> {
  match self {
    :gable => [fixture(:chimney, 66, 25)]
    :hip => []
    :cross_gable => [fixture(:skylight, 56, 16), fixture(:skylight, 61, 16)]
    :hip_and_valley => [fixture(:chimney, 60, 20)]
  }
}

// The house's own slopes go clockwise from the top, and then come the wing's left and right.
pub fn Plan.slopes(self, measured: Measurements? = none) -> List<Slope> {
  size = measured else @sample()
  Point { x: left, y: top } = @corner()
  (right, bottom) = (left + drawn(size.length), top + drawn(size.width))

  // A hip at 45 degrees goes as far along the house as it does across it.
  half = drawn(size.width) / 2
  inset = if @is_hipped { half } else { 0 }
  ridge_left = (left + inset, top + half)
  ridge_right = (right - inset, top + half)

  // A square hip's ridge is a single point.
  ridge: List<Corner> = if ridge_left == ridge_right {
    [ridge_left]
  } else {
    [ridge_left, ridge_right]
  }

  var notch = List<Corner>(), wing_slopes = List<Slope>()
  if size.wing is some(wing) {
    (west, reach) = (left + drawn(wing.distance), bottom + drawn(wing.reach))
    east = west + drawn(wing.width)
    peak = ((west + east) / 2, bottom - drawn(wing.width) / 2)
    notch = [(east, bottom), peak, (west, bottom)]
    wing_slopes = [
      face(:west, [peak, (peak.0, reach), (west, reach), (west, bottom)], wing: @wing),
      face(:east, [peak, (east, bottom), (east, reach), (peak.0, reach)], wing: @wing),
    ]
  }

  var north = face(:north, [(left, top), (right, top)] + ridge.reversed())
  if measured is none { north.fixtures = @fixtures() }
  south = face(:south, ridge + [(right, bottom)] + notch + [(left, bottom)])
  if not @is_hipped { return [north, south] + wing_slopes }

  east_end = face(:east, [(right, top), (right, bottom), ridge_right])
  west_end = face(:west, [(left, top), ridge_left, (left, bottom)])
  [north, east_end, south, west_end] + wing_slopes
}

// At any size, each point of the house is on exactly one slope, and no other point is on any.
pub proof fn slopes_cover_house(plan: Plan, size: Measurements, spot: Point) {
  require size.are_allowed(plan)

  spec is_inside = is_under_roof(spot.x - plan.corner().x, spot.y - plan.corner().y, size)
  claim if plan.slopes(measured: size) returns faces {
    faces.count(slope => slope.outline.has(spot)) == if is_inside { 1 } else { 0 }
  }

  slopes = plan.slopes(measured: size)
  (x, y) = (spot.x - plan.corner().x, spot.y - plan.corner().y)
  prove every index in 0..slopes.size {
    slopes[index].outline.has(spot) == is_on_slope(index, plan, size, x, y)
  } by {
    slope_has_its_shape(plan, size, index, spot)
  }

  count_is_sum(slopes, spot)
}

// These are from the top left corner. A line between two slopes belongs to the one right of it or
// below it, so the house's own right and bottom edges are off it.
spec fn is_under_roof(x: Int, y: Int, size: Measurements) -> Bool {
  if y < size.width.units * 100 { return y >= 0 and 0 <= x < size.length.units * 100 }
  size.wing is some(wing)
    and wing.distance.units * 100 <= x < (wing.distance.units + wing.width.units) * 100
    and y < (size.width.units + wing.reach.units) * 100
}

type Corner = (Int, Int)

fn face(facing: Facing, corners: [Corner], wing: Str? = none) -> Slope {
  outline = Outline { corners: corners.map(((x, y)) => Point { x, y }) }
  Slope { wing, facing, outline }
}

fn fixture(kind: FixtureKind, x: Int, y: Int) -> Fixture {
  (width, height) = if kind is :chimney { (4, 3) } else { (3, 4) }
  patch = Patch {
    center: point(x, y),
    half_width: width * foot / 2,
    half_height: height * foot / 2,
  }

  Fixture { kind, patch }
}

fn point(x: Int, y: Int) -> Point { Point { x: x * foot, y: y * foot } }
