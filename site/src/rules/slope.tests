import ./plans { Plan }
import ./samples { at, plain_slope }

test "a square is shortened up the slope, and not along the eave" {
  on_south = plain_slope(:south).square_at(at(10.0, 10.0), 9.0)
  on_east = plain_slope(:east).square_at(at(10.0, 10.0), 9.0)
  expect (on_south.half_width, on_south.half_height) == (5000, 4000)
  expect (on_east.half_width, on_east.half_height) == (4000, 5000)
}

test "a square's drawn area comes to 100 true square feet at every pitch" {
  pitch = Pitch.units(each(0..=240))
  square = plain_slope(:north).square_at(at(10.0, 10.0), pitch)
  area = 4.0 * in_feet(square.half_width) * in_feet(square.half_height) * slope_factor(pitch)
  expect area.to_fixed(1) == "100.0"
}

test "a square can't cover a chimney or a skylight" {
  var slope = plain_slope(:south)
  slope.fixtures[0].kind = each(FixtureKind.all)
  expect not slope.has_room_for(slope.square_at(at(30.0, 10.0), 6.0))
  expect not slope.has_room_for(slope.square_at(at(24.0, 10.0), 6.0))
  expect slope.has_room_for(slope.square_at(at(23.9, 10.0), 6.0))
}

test "offsets on the shingles are longer than they look from above" {
  slope = plain_slope(:west)
  expect slope.true_offset(at(10.0, 10.0), at(14.0, 7.0), 9.0) == (5.0, -3.0)
  expect slope.point_at(at(10.0, 10.0), (5.0, -3.0), 9.0) == at(14.0, 7.0)
}

test "a point on the chalk line is inside the square at every pitch" {
  pitch = Pitch.units(each(0..=240))
  (slope, center) = (plain_slope(:north), at(10.0, 10.0))
  expect slope.square_at(center, pitch).has(slope.point_at(center, (5.0, -5.0), pitch))
  expect not slope.square_at(center, pitch).has(slope.point_at(center, (0.0, 5.01), pitch))
}

// The areas from above were worked out by hand, as rectangles, triangles and trapezoids.
test "every sample slope has the true area that trigonometry gives, at every pitch" {
  slopes = Plan.all.flat_map(plan => plan.slopes())
  from_above = [840, 840, 697, 289, 697, 289, 840, 696, 288, 288, 768, 256, 624, 256, 240, 240]
  expect slopes.map(slope => slope.overhead_area()) == from_above
  for tenths in 0..=240 {
    cosine = (F64(tenths) / 120.0).atan().cos()
    expect slopes.map(slope => F64(slope.true_area(Pitch.units(tenths))))
      == from_above.map(area => (F64(area) / cosine).round())
  }
}

// From above it's 556.875 sq ft. Starting from 556 or 557 would be a foot or two out at many
// pitches.
test "a true area is rounded only once" {
  var slope = plain_slope(:south)
  slope.outline.corners = [at(0.0, 0.0), at(40.5, 0.0), at(40.5, 13.75), at(0.0, 13.75)]
  expect slope.overhead_area() == 557 and slope.true_area(12.0) == 788
  for tenths in 0..=240 {
    cosine = (F64(tenths) / 120.0).atan().cos()
    expect F64(slope.true_area(Pitch.units(tenths))) == (556.875 / cosine).round()
  }
}
