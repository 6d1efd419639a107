import ./geometry { foot }

// It's 40 by 20 feet, with a notch in its south side whose tip is at (20, 12).
fn notched() -> Outline {
  corners = [(0, 0), (40, 0), (40, 20), (28, 20), (20, 12), (12, 20), (0, 20)]
  Outline { corners: corners.map(((x, y)) => Point { x: x * foot, y: y * foot }) }
}

fn ten_feet_around(x: F64, y: F64) -> Patch {
  Patch { center: Point.from_feet(x, y), half_width: 5 * foot, half_height: 5 * foot }
}

test "a notch is outside the outline, and isn't part of its area" {
  expect notched().has(Point.from_feet(20.0, 11.0))
  expect notched().has(Point.from_feet(5.0, 12.0))
  expect not notched().has(Point.from_feet(20.0, 13.0))
  expect not notched().has(Point.from_feet(-1.0, 12.0))
  expect notched().area() == (800 - 64) * foot * foot
}

test "a patch may come right up to an edge, but not touch it" {
  expect notched().encloses(ten_feet_around(5.001, 5.001))
  expect not notched().encloses(ten_feet_around(5.0, 6.0))
  expect not notched().encloses(ten_feet_around(6.0, 5.0))
  expect notched().encloses(ten_feet_around(9.999, 12.0))
  expect not notched().encloses(ten_feet_around(10.0, 12.0))
}

test "a patch whose corners are all inside is refused if a notch comes between them" {
  expect not notched().encloses(ten_feet_around(20.0, 8.0))
  expect notched().encloses(ten_feet_around(20.0, 6.9))
}

test "a patch that's wholly outside isn't enclosed" {
  expect not notched().encloses(ten_feet_around(60.0, 10.0))
}
