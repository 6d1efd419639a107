test "a drawing's slopes add up to the house's footprint" {
  footprints = Plan.all.map(plan => plan.slopes().sum(it => it.outline.area()) / (foot * foot))
  expect footprints == [56 * 30, 58 * 34, 60 * 28 + 24 * 18, 64 * 32 + 24 * 14]
}

// Every edge runs along the one-foot grid or its diagonals. Those cut each cell into four
// triangles, so a point in each triangle stands for the whole lot.
test "no two slopes overlap" {
  slopes = each(Plan.all).slopes()
  for edge in slopes.flat_map(it => it.outline.edges()) {
    expect edge.east() == 0 or edge.south() == 0 or edge.east().abs() == edge.south().abs()
  }

  for x in 0..lot_width {
    for y in 0..lot_height {
      for (east, south) in [(500, 200), (800, 500), (500, 800), (200, 500)] {
        expect slopes.count(it => it.outline.has(point((x, y)).moved(east, south))) <= 1
      }
    }
  }
}

test "every chimney and skylight stands inside its slope" {
  for it in each(Plan.all).slopes() {
    expect it.fixtures.all(standing => it.outline.encloses(standing.patch))
  }
}
