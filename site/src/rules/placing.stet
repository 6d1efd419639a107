// Finds a place for a test square, so that one which is pushed against an edge slides along it.
import ./geometry { Patch, Point }
import ./pitch { Pitch }
import ./slope { Slope }

// Returns `wanted` if a square fits there, and otherwise about the nearest center where it does.
pub fn nearest_place(slope: Slope, pitch: Pitch, wanted: Point) -> Point? {
  if fits(slope, pitch, wanted) { return wanted }

  places = places_to_try(slope, slope.square_at(wanted, pitch))
  candidates = places.sorted_by(center => center.squared_distance(wanted))
  candidates.first_where(center => fits(slope, pitch, center))
}

fn fits(slope: Slope, pitch: Pitch, center: Point) -> Bool {
  slope.has_room_for(slope.square_at(center, pitch))
}

// Every edge is level, upright or at 45 degrees. So the centers where a square fits are bounded by
// such lines, along which it just clears a corner or a fixture. However little room there is, the
// nearest is where two of those cross, or where one crosses a line through the square as it is now.
fn places_to_try(slope: Slope, square: Patch) -> List<Point> {
  // These are measured from the square's center. Along a diagonal, east and south have a fixed sum
  // or a fixed difference.
  from = square.center
  var columns = Set.of([0]), rows = Set.of([0]), sums = Set.of([0]), differences = Set.of([0])

  corners = slope.outline.corners.map(center => Patch { center, half_width: 0, half_height: 0 })
  obstacles = corners + slope.fixtures.map(fixture => fixture.patch)
  for side in [-1, 1] {
    for obstacle in obstacles {
      columns.add(obstacle.center.x + side * (obstacle.half_width + square.half_width + 1) - from.x)
      rows.add(obstacle.center.y + side * (obstacle.half_height + square.half_height + 1) - from.y)
    }

    clearance = side * (square.half_width + square.half_height + 1)
    for edge in slope.outline.edges() {
      (east, south) = (edge.from.x - from.x, edge.from.y - from.y)
      if edge.east() == -edge.south() { sums.add(east + south + clearance) }
      if edge.east() == edge.south() { differences.add(east - south + clearance) }
    }
  }

  var places = List<Point>()
  for east in columns {
    for south in rows { places.push(from.moved(east, south)) }
  }

  for sum in sums {
    // Two diagonals may cross between points, so this tries the point on each side.
    between = differences.keys().flat_map(it => [(sum + it).floor_div(2), (sum + it).ceil_div(2)])
    for east in columns.keys() + between { places.push(from.moved(east, sum - east)) }
    for south in rows { places.push(from.moved(sum - south, south)) }
  }

  for difference in differences {
    between =
      sums.keys().flat_map(it => [(it + difference).floor_div(2), (it + difference).ceil_div(2)])
    for east in columns.keys() + between { places.push(from.moved(east, east - difference)) }
    for south in rows { places.push(from.moved(difference + south, south)) }
  }

  places
}
