// The overhead drawings. Each is of a sample house, until it's given a real one's measurements.
import ./geometry { Patch, Point, foot }
import ./measurements { Measurements, Wing, drawn }
import ./outline { Outline }
import ./slope { Facing, Fixture, FixtureKind, Slope }

pub table Plan   | label: Str       | is_hipped: Bool | wing: Str? {
  gable          | "Gable"          | false           | none
  hip            | "Hip"            | true            | none
  cross_gable    | "Cross gable"    | false           | "Wing"
  hip_and_valley | "Hip and valley" | true            | "Garage"
}

// The house's top left corner. It's the same at any size, so whatever stays where it is on the
// drawing keeps its distance from there.
pub fn Plan.corner(self) -> Point {
  match self {
    :gable => point(20, 15)
    :hip => point(19, 13)
    :cross_gable => point(18, 9)
    :hip_and_valley => point(16, 9)
  }
}

pub fn Plan.sample(self) -> Measurements {
  match self {
    :gable => Measurements { length: 56, width: 30 }
    :hip => Measurements { length: 58, width: 34 }
    :cross_gable => Measurements {
      length: 60,
      width: 28,
      wing: Wing { width: 24, reach: 18, distance: 8 },
    }
    :hip_and_valley => Measurements {
      length: 64,
      width: 32,
      wing: Wing { width: 24, reach: 14, distance: 32 },
    }
  }
}

// These are all on the sample's top slope.
fn Plan.fixtures(self) -> List<Fixture> {
  match self {
    :gable => [fixture(:chimney, 66, 25)]
    :hip => []
    :cross_gable => [fixture(:skylight, 56, 16), fixture(:skylight, 61, 16)]
    :hip_and_valley => [fixture(:chimney, 60, 20)]
  }
}

// The house's own slopes go clockwise from the top, and then come the wing's left and right.
pub fn Plan.slopes(self, measured: Measurements? = none) -> List<Slope> {
  size = measured else @sample()
  Point { x: left, y: top } = @corner()
  (right, bottom) = (left + drawn(size.length), top + drawn(size.width))

  // A hip at 45 degrees goes as far along the house as it does across it.
  half = drawn(size.width) / 2
  inset = if @is_hipped { half } else { 0 }
  ridge_left = (left + inset, top + half)
  ridge_right = (right - inset, top + half)

  // A square hip's ridge is a single point.
  ridge: List<Corner> = if ridge_left == ridge_right {
    [ridge_left]
  } else {
    [ridge_left, ridge_right]
  }

  var notch = List<Corner>(), wing_slopes = List<Slope>()
  if size.wing is some(wing) {
    (west, reach) = (left + drawn(wing.distance), bottom + drawn(wing.reach))
    east = west + drawn(wing.width)
    peak = ((west + east) / 2, bottom - drawn(wing.width) / 2)
    notch = [(east, bottom), peak, (west, bottom)]
    wing_slopes = [
      face(:west, [peak, (peak.0, reach), (west, reach), (west, bottom)], wing: @wing),
      face(:east, [peak, (east, bottom), (east, reach), (peak.0, reach)], wing: @wing),
    ]
  }

  var north = face(:north, [(left, top), (right, top)] + ridge.reversed())
  if measured is none { north.fixtures = @fixtures() }
  south = face(:south, ridge + [(right, bottom)] + notch + [(left, bottom)])
  if not @is_hipped { return [north, south] + wing_slopes }

  east_end = face(:east, [(right, top), (right, bottom), ridge_right])
  west_end = face(:west, [(left, top), ridge_left, (left, bottom)])
  [north, east_end, south, west_end] + wing_slopes
}

type Corner = (Int, Int)

fn face(facing: Facing, corners: [Corner], wing: Str? = none) -> Slope {
  outline = Outline { corners: corners.map(((x, y)) => Point { x, y }) }
  Slope { wing, facing, outline }
}

fn fixture(kind: FixtureKind, x: Int, y: Int) -> Fixture {
  (width, height) = if kind is :chimney { (4, 3) } else { (3, 4) }
  patch = Patch {
    center: point(x, y),
    half_width: width * foot / 2,
    half_height: height * foot / 2,
  }

  Fixture { kind, patch }
}

fn point(x: Int, y: Int) -> Point { Point { x: x * foot, y: y * foot } }
