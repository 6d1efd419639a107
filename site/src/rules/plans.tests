import ./geometry { in_feet }

test "a drawing's slopes add up to the house's footprint" {
  footprints = Plan.all.map(plan => plan.slopes().sum(it => it.outline.area()) / (foot * foot))
  expect footprints == [56 * 30, 58 * 34, 60 * 28 + 24 * 18, 64 * 32 + 24 * 14]
}

// Every edge runs along the one-foot grid or its diagonals. Those cut each cell into four
// triangles, so a point in each triangle stands for the whole lot.
test "no two slopes overlap" {
  slopes = each(Plan.all).slopes()
  for edge in slopes.flat_map(it => it.outline.edges()) {
    expect edge.east() == 0 or edge.south() == 0 or edge.east().abs() == edge.south().abs()
  }

  for x in 0..lot_width {
    for y in 0..lot_height {
      for (east, south) in [(500, 200), (800, 500), (500, 800), (200, 500)] {
        expect slopes.count(it => it.outline.has(point((x, y)).moved(east, south))) <= 1
      }
    }
  }
}

test "every chimney and skylight stands inside its slope" {
  for it in each(Plan.all).slopes() {
    expect it.fixtures.all(standing => it.outline.encloses(standing.patch))
  }
}

fn in_words(slope: Slope) -> Text {
  corners = slope.outline.corners.map(it => "{in_feet(it.x)},{in_feet(it.y)}").join(" ")
  fixtures = slope.fixtures.map(it => {
    Patch { center, half_width, half_height } = it.patch
    size = "{in_feet(2 * half_width)}x{in_feet(2 * half_height)}"
    "; {size} {it.kind.name} at {in_feet(center.x)},{in_feet(center.y)}"
  })

  "{slope.name(:south)} faces {slope.facing.name}: {corners}{fixtures.join("")}"
}

// A saved roof only names its drawing, and lists its slopes in order. So a change to a drawing can
// alter an old roof's findings, or leave it unreadable. Add a new drawing instead.
test "the drawings are as they were when roofs were saved on them" {
  plan = each(Plan.all)
  expected: List<Text> = match plan {
    :gable => [
      "North faces north: 20,15 76,15 76,30 20,30; 4x3 chimney at 66,25",
      "South faces south: 20,30 76,30 76,45 20,45",
    ]
    :hip => [
      "North faces north: 19,13 77,13 60,30 36,30",
      "East faces east: 77,13 77,47 60,30",
      "South faces south: 36,30 60,30 77,47 19,47",
      "West faces west: 19,13 36,30 19,47",
    ]
    :cross_gable => [
      "North faces north: 18,9 78,9 78,23 18,23; 3x4 skylight at 56,16; 3x4 skylight at 61,16",
      "South faces south: 18,23 78,23 78,37 50,37 38,25 26,37 18,37",
      "Wing west faces west: 38,25 38,55 26,55 26,37",
      "Wing east faces east: 38,25 50,37 50,55 38,55",
    ]
    :hip_and_valley => [
      "North faces north: 16,9 80,9 64,25 32,25; 4x3 chimney at 60,20",
      "East faces east: 80,9 80,41 64,25",
      "South faces south: 32,25 64,25 80,41 72,41 60,29 48,41 16,41",
      "West faces west: 16,9 32,25 16,41",
      "Garage west faces west: 60,29 60,55 48,55 48,41",
      "Garage east faces east: 60,29 72,41 72,55 60,55",
    ]
  }

  expect plan.slopes().map(in_words) == expected
}
