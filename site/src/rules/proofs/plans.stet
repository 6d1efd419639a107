part of plans

// These lemmas turn each slope's outline into plain bounds on x and y, which are easy to compare.

spec fn is_on_slope(index: Int, plan: Plan, size: Measurements, x: Int, y: Int) -> Bool {
  (length, width) = (size.length.units * 100, size.width.units * 100)
  inset = if plan.is_hipped { min(y, width - y) } else { 0 }
  is_between_ends = 0 <= y < width and inset <= x < length - inset
  wing_index = if plan.is_hipped { 4 } else { 2 }
  if index >= wing_index { return is_on_wing(index == wing_index, size, x, y) }
  if index == 0 { return is_between_ends and y < size.width.units * 50 }
  if plan.is_hipped and index == 1 { return length - inset <= x < length }
  if index == 3 { return 0 <= x < inset }
  is_between_ends
    and y >= size.width.units * 50
    and not is_on_wing(true, size, x, y)
    and not is_on_wing(false, size, x, y)
}

spec fn is_on_wing(is_left: Bool, size: Measurements, x: Int, y: Int) -> Bool {
  wing = size.wing else return false
  (left, half) = (wing.distance.units * 100, wing.width.units * 50)
  inset = max(0, size.width.units * 100 - y)
  y < (size.width.units + wing.reach.units) * 100
    and if is_left {
      left + inset <= x < left + half
    } else {
      left + half <= x < left + 2 * half - inset
    }
}

proof fn slope_has_its_shape(plan: Plan, size: Measurements, index: Int, spot: Point) {
  require size.are_allowed(plan) and 0 <= index < plan.slopes(measured: size).size
  claim plan.slopes(measured: size)[index].outline.has(spot)
    == is_on_slope(index, plan, size, spot.x - plan.corner().x, spot.y - plan.corner().y)

  inside_is_plain(plan.slopes(measured: size)[index].outline, spot)
}

spec fn on(slopes: [Slope], index: Int, spot: Point) -> Int {
  if index < slopes.size and slopes[index].outline.has(spot) { 1 } else { 0 }
}

proof fn count_is_sum(slopes: [Slope], spot: Point) {
  require slopes.size <= 6
  claim slopes.count(slope => slope.outline.has(spot))
    == on(slopes, 0, spot)
      + on(slopes, 1, spot)
      + on(slopes, 2, spot)
      + on(slopes, 3, spot)
      + on(slopes, 4, spot)
      + on(slopes, 5, spot)

  if slopes.size > 0 { count_is_sum(slopes[..slopes.size - 1], spot) }
}
