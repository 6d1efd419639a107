// Finds a place for a test square, so that one which is pushed against an edge slides along it.
import ./geometry { Point }
import ./pitch { Pitch }
import ./slope { Slope }

// About half a foot. Its halves add up to any shorter distance, since it is a power of two.
const grid_step = 512

// Returns `wanted` if a square fits there, and otherwise about the nearest center where it does.
pub fn nearest_place(slope: Slope, pitch: Pitch, wanted: Point) -> Point? {
  if fits(slope, pitch, wanted) { return wanted }

  candidates = grid_over(slope).sorted_by(center => center.squared_distance(wanted))
  var best = try candidates.first_where(center => fits(slope, pitch, center))
  var step = grid_step
  while step > 0 {
    next = step_closer(slope, pitch, best, wanted, step)
    if next == best { step /= 2 } else { best = next }
  }

  best
}

fn fits(slope: Slope, pitch: Pitch, center: Point) -> Bool {
  slope.has_room_for(slope.square_at(center, pitch))
}

fn grid_over(slope: Slope) -> List<Point> {
  bounds = slope.outline.bounds()
  var points = List<Point>()
  for east in -bounds.half_width..bounds.half_width by grid_step {
    for south in -bounds.half_height..bounds.half_height by grid_step {
      points.push(bounds.center.moved(east, south))
    }
  }

  points
}

// Of `from` and its eight neighbors, returns the nearest to `wanted` at which a square fits.
fn step_closer(slope: Slope, pitch: Pitch, from: Point, wanted: Point, step: Int) -> Point {
  var best = from
  for east in [-step, 0, step] {
    for south in [-step, 0, step] {
      next = from.moved(east, south)
      is_closer = next.squared_distance(wanted) < best.squared_distance(wanted)
      if is_closer and fits(slope, pitch, next) { best = next }
    }
  }

  best
}
