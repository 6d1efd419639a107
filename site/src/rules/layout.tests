import ./samples { House }

// A part of the drawing, given in its units.
fn part(layout: Layout, left: Int, top: Int, right: Int, bottom: Int) -> Patch {
  Patch {
    center: layout.origin.moved((left + right) * layout.unit / 2, (top + bottom) * layout.unit / 2),
    half_width: (right - left) * layout.unit / 2,
    half_height: (bottom - top) * layout.unit / 2,
  }
}

test "the whole house is drawn, and no label covers a slope, another label, the scale or the arrow" (
  house: House,
) {
  (layout, slopes) = (layout_of(house.plan, house.size()), house.slopes())
  lot = part(layout, 0, 0, lot_width, lot_height)
  expect slopes.all(slope => slope.outline.corners.all(corner => lot.has(corner)))
  expect layout.labels.size == slopes.size
  expect 5 * layout.unit <= scale_feet(layout.unit) * foot <= 20 * layout.unit

  plates = layout.labels + [part(layout, 3, 2, 23, 7), part(layout, 88, 2, 94, 9)]
  for index, plate in plates {
    for side in [-1, 1] {
      expect lot.has(plate.center.moved(side * plate.half_width, side * plate.half_height))
    }

    expect not plates[..index].any(other => other.touches(plate))
    for slope in slopes {
      expect slope.outline.edges().all(edge => edge.misses(plate))
      expect not slope.outline.has(plate.center)
    }
  }
}
