import ./geometry { in_feet }
import ./layout { lot_height, lot_width }
import ./samples { House }

test "a drawing's slopes add up to the house's footprint" {
  footprints = Plan.all.map(plan => plan.slopes().sum(it => it.outline.area()) / (foot * foot))
  expect footprints == [56 * 30, 58 * 34, 60 * 28 + 24 * 18, 64 * 32 + 24 * 14]
}

// Every edge runs along the one-foot grid or its diagonals. Those cut each cell into four
// triangles, so a point in each triangle stands for the whole lot.
test "no two slopes overlap" {
  slopes = each(Plan.all).slopes()
  for edge in slopes.flat_map(it => it.outline.edges()) {
    expect edge.east() == 0 or edge.south() == 0 or edge.east().abs() == edge.south().abs()
  }

  for x in 0..lot_width {
    for y in 0..lot_height {
      for (east, south) in [(500, 200), (800, 500), (500, 800), (200, 500)] {
        expect slopes.count(it => it.outline.has(point(x, y).moved(east, south))) <= 1
      }
    }
  }
}

test "every chimney and skylight stands inside its slope" {
  for it in each(Plan.all).slopes() {
    expect it.fixtures.all(standing => it.outline.encloses(standing.patch))
  }
}

fn in_words(slope: Slope) -> Text {
  corners = slope.outline.corners.map(it => "{in_feet(it.x)},{in_feet(it.y)}").join(" ")
  fixtures = slope.fixtures.map(it => {
    Patch { center, half_width, half_height } = it.patch
    size = "{in_feet(2 * half_width)}x{in_feet(2 * half_height)}"
    "; {size} {it.kind.name} at {in_feet(center.x)},{in_feet(center.y)}"
  })

  "{slope.name(:south)} faces {slope.facing.name}: {corners}{fixtures.join("")}"
}

// A saved roof only names its drawing, and lists its slopes in order. So a change to a drawing can
// alter an old roof's findings, or leave it unreadable. Add a new drawing instead.
test "the drawings are as they were when roofs were saved on them" {
  plan = each(Plan.all)
  expected: List<Text> = match plan {
    :gable => [
      "North faces north: 20,15 76,15 76,30 20,30; 4x3 chimney at 66,25",
      "South faces south: 20,30 76,30 76,45 20,45",
    ]
    :hip => [
      "North faces north: 19,13 77,13 60,30 36,30",
      "East faces east: 77,13 77,47 60,30",
      "South faces south: 36,30 60,30 77,47 19,47",
      "West faces west: 19,13 36,30 19,47",
    ]
    :cross_gable => [
      "North faces north: 18,9 78,9 78,23 18,23; 3x4 skylight at 56,16; 3x4 skylight at 61,16",
      "South faces south: 18,23 78,23 78,37 50,37 38,25 26,37 18,37",
      "Wing west faces west: 38,25 38,55 26,55 26,37",
      "Wing east faces east: 38,25 50,37 50,55 38,55",
    ]
    :hip_and_valley => [
      "North faces north: 16,9 80,9 64,25 32,25; 4x3 chimney at 60,20",
      "East faces east: 80,9 80,41 64,25",
      "South faces south: 32,25 64,25 80,41 72,41 60,29 48,41 16,41",
      "West faces west: 16,9 32,25 16,41",
      "Garage west faces west: 60,29 60,55 48,55 48,41",
      "Garage east faces east: 60,29 72,41 72,55 60,55",
    ]
  }

  expect plan.slopes().map(in_words) == expected
}

test "a measured house has its drawing's slopes, with no fixtures, and each seam is straight or at 45 degrees" (
  house: House,
) {
  expect house.size().fault(house.plan) is none
  expect house.slopes().map(it => it.name(:south)) == house.plan.slopes().map(it => it.name(:south))
  for slope in house.slopes() {
    expect slope.fixtures.is_empty()
    for edge in slope.outline.edges() {
      expect edge.from != edge.to
      expect edge.east() == 0 or edge.south() == 0 or edge.east().abs() == edge.south().abs()
    }
  }
}

// A roof of one pitch is as high at each point as that's far from the nearest eave, and a wing
// shows where it's the higher. This gives the slopes that a point could be on, which are two on a
// seam.
fn model_names(house: House, x: Int, y: Int) -> List<Text> {
  size = house.size()
  (length, width) = (size.length.units * 100, size.width.units * 100)
  var body: List<(Text, Int)> = [("North", y), ("South", width - y)]
  if house.plan is :hip | :hip_and_valley { body += [("West", x), ("East", length - x)] }

  var parts = List<List<(Text, Int)>>()
  if 0 <= x < length and 0 <= y < width { parts.push(body) }
  if size.wing is some(wing) {
    (left, name) = (wing.distance.units * 100, house.plan.wing else "")
    right = left + wing.width.units * 100
    if left <= x < right and width / 2 <= y < width + wing.reach.units * 100 {
      parts.push([("{name} west", x - left), ("{name} east", right - x)])
    }
  }

  height = parts.filter_map(part => part.map(it => it.1).min()).max()
  parts.flat_map(part => part.filter(it => it.1 == height).map(it => it.0))
}

test "each point of a measured house is on just one slope, which is the one that its shape gives" (
  house: House,
) {
  (slopes, corner) = (house.slopes(), house.plan.corner())
  corners = slopes.flat_map(it => it.outline.corners)
  var xs = Set.of(corners.flat_map(it => [it.x - 1, it.x, it.x + 1]))
  var ys = Set.of(corners.flat_map(it => [it.y - 1, it.y, it.y + 1]))
  for step in 0..20 {
    xs.add(corner.x + step * 6100)
    ys.add(corner.y + step * 9100)
  }

  for x in xs {
    for y in ys {
      found = slopes.filter(it => it.outline.has(Point { x, y })).map(it => it.name(:south))
      expected = model_names(house, x - corner.x, y - corner.y)
      expect found.size == min(1, expected.size) and found.all(name => expected.has(name))
    }
  }
}

test "a measured house's slopes add up to its footprint" (house: House) {
  Measurements { length, width, wing } = house.size()
  hundredths = length.units * width.units + (wing.map(it => it.width.units * it.reach.units) else 0)
  expect house.slopes().sum(it => it.outline.area()) == hundredths * 10_000
}
