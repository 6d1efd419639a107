import ./geometry { foot }
import ./layout { lot_height, lot_width }
import ./plans { Plan }

// It's 40 by 20 feet, with a notch in its south side whose tip is at (20, 12).
fn notched() -> Outline {
  corners = [(0, 0), (40, 0), (40, 20), (28, 20), (20, 12), (12, 20), (0, 20)]
  Outline { corners: corners.map(((x, y)) => Point { x: x * foot, y: y * foot }) }
}

fn ten_feet_around(x: F64, y: F64) -> Patch {
  Patch { center: Point.from_feet(x, y), half_width: 5 * foot, half_height: 5 * foot }
}

test "a notch is outside the outline, and isn't part of its area" {
  expect notched().has(Point.from_feet(20.0, 11.0))
  expect notched().has(Point.from_feet(5.0, 12.0))
  expect not notched().has(Point.from_feet(20.0, 13.0))
  expect not notched().has(Point.from_feet(-1.0, 12.0))
  expect notched().area() == (800 - 64) * foot * foot
}

test "a patch may come right up to an edge, but not touch it" {
  expect notched().encloses(ten_feet_around(5.001, 5.001))
  expect not notched().encloses(ten_feet_around(5.0, 6.0))
  expect not notched().encloses(ten_feet_around(6.0, 5.0))
  expect notched().encloses(ten_feet_around(9.999, 12.0))
  expect not notched().encloses(ten_feet_around(10.0, 12.0))
}

test "a patch whose corners are all inside is refused if a notch comes between them" {
  expect not notched().encloses(ten_feet_around(20.0, 8.0))
  expect notched().encloses(ten_feet_around(20.0, 6.9))
}

test "a patch that's wholly outside isn't enclosed" {
  expect not notched().encloses(ten_feet_around(60.0, 10.0))
}

// The proofs take `Outline.has` for what "inside" means, so it's held against a plain model here.
// Every sample edge is level, upright or at 45 degrees, so the model walks it by half a foot.
const half_foot = 500

fn walk(outline: Outline) -> List<Point> {
  var path = List<Point>(), here = outline.corners[outline.corners.size - 1]
  for corner in outline.corners {
    while here != corner {
      path.push(here)
      here.x += (corner.x - here.x).clamp(-half_foot, half_foot)
      here.y += (corner.y - here.y).clamp(-half_foot, half_foot)
    }
  }

  path
}

fn whole_lot() -> List<Point> {
  var points = List<Point>()
  for x in 0..=lot_width * foot by half_foot {
    for y in 0..=lot_height * foot by half_foot { points.push(Point { x, y }) }
  }

  points
}

// Floods the lot from its corner. Returns the path and all that's outside it.
fn flood(path: [Point]) -> Set<Point> {
  var wet = Set.of(path), waiting: List<Point> = [Point { x: 0, y: 0 }]
  while waiting.pop() is some(point) {
    is_on_lot = 0 <= point.x <= lot_width * foot and 0 <= point.y <= lot_height * foot
    if wet.has(point) or not is_on_lot { continue }

    wet.add(point)
    for step in [-half_foot, half_foot] {
      waiting.extend([point.moved(step, 0), point.moved(0, step)])
    }
  }

  wet
}

test "a point is inside a sample slope just when a flood from outside can't reach it" {
  for slope in each(Plan.all).slopes() {
    path = walk(slope.outline)
    wet = flood(path)
    wrong = whole_lot().filter(it => slope.outline.has(it) == wet.has(it) and not path.has(it))
    expect wrong == []
  }
}

test "a sample slope encloses a patch just when its center is dry and the walk stays out of it" {
  for slope in each(Plan.all).slopes() {
    path = walk(slope.outline)
    wet = flood(path)
    for center in whole_lot() {
      is_clear = not wet.has(center)
        and path.all(it => (it.x - center.x).abs() > 5000 or (it.y - center.y).abs() > 4000)
      patch = Patch { center, half_width: 5000, half_height: 4000 }
      expect slope.outline.encloses(patch) == is_clear
    }
  }
}
