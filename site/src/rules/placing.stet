// Finds a place for a test square, so that one which is pushed against an edge slides along it.
import ./geometry { Patch, Point }
import ./pitch { Pitch }
import ./slope { Slope }

// About half a foot. Its halves add up to any shorter distance, since it is a power of two.
const grid_step = 512

// Returns `wanted` if a square fits there, and otherwise about the nearest center where it does.
pub fn nearest_place(slope: Slope, pitch: Pitch, wanted: Point) -> Point? {
  if fits(slope, pitch, wanted) { return wanted }

  places = places_to_try(slope, slope.square_at(wanted, pitch))
  candidates = places.sorted_by(center => center.squared_distance(wanted))
  var best = try candidates.first_where(center => fits(slope, pitch, center))
  var step = grid_step
  while step > 0 {
    next = step_closer(slope, pitch, best, wanted, step)
    if next == best { step /= 2 } else { best = next }
  }

  best
}

fn fits(slope: Slope, pitch: Pitch, center: Point) -> Bool {
  slope.has_room_for(slope.square_at(center, pitch))
}

// A grid over the slope. A gap can be tighter than its steps, so it also has the rows and columns
// where `square` just clears a fixture or a corner, and those where it is now.
fn places_to_try(slope: Slope, square: Patch) -> List<Point> {
  // These are measured from the square's center.
  from = square.center
  var columns = Set.of([0]), rows = Set.of([0])

  Patch { center: middle, half_width, half_height } = slope.outline.bounds()
  for east in -half_width..half_width by grid_step { columns.add(middle.x + east - from.x) }
  for south in -half_height..half_height by grid_step { rows.add(middle.y + south - from.y) }

  corners = slope.outline.corners.map(center => Patch { center, half_width: 0, half_height: 0 })
  for obstacle in corners + slope.fixtures.map(fixture => fixture.patch) {
    for side in [-1, 1] {
      columns.add(obstacle.center.x + side * (obstacle.half_width + square.half_width + 1) - from.x)
      rows.add(obstacle.center.y + side * (obstacle.half_height + square.half_height + 1) - from.y)
    }
  }

  var places = List<Point>()
  for east in columns {
    for south in rows { places.push(from.moved(east, south)) }
  }

  places
}

// Of `from` and its eight neighbors, returns the nearest to `wanted` at which a square fits.
fn step_closer(slope: Slope, pitch: Pitch, from: Point, wanted: Point, step: Int) -> Point {
  var best = from
  for east in [-step, 0, step] {
    for south in [-step, 0, step] {
      next = from.moved(east, south)
      is_closer = next.squared_distance(wanted) < best.squared_distance(wanted)
      if is_closer and fits(slope, pitch, next) { best = next }
    }
  }

  best
}
