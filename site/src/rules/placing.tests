import ./measurements { Feet, Measurements, Wing }
import ./pitch { foreshorten }
import ./plans { Plan }
import ./samples { House, at, plain_slope }
import ./slope { Facing }

test "a square that fits stays where it's put" {
  expect nearest_place(plain_slope(:south), 9.0, at(12.3, 7.7)) == at(12.3, 7.7)
}

test "a square that's pushed past an edge stops against it" {
  expect nearest_place(plain_slope(:south), 9.0, at(12.0, -30.0)) == at(12.0, 4.001)
  expect nearest_place(plain_slope(:east), 9.0, at(0.0, 0.0)) == at(4.001, 5.001)
}

test "a slope that's nine feet deep has room only if it's steep" {
  var narrow = plain_slope(:south)
  narrow.outline.corners = [at(0.0, 0.0), at(20.0, 0.0), at(20.0, 9.0), at(0.0, 9.0)]
  expect nearest_place(narrow, 3.0, at(10.0, 0.0)) is none
  expect nearest_place(narrow, 9.0, at(10.0, 0.0)) is not none
}

test "every slope of every drawing has room at any pitch" (
  plan: Plan,
  pitch: Pitch,
  wanted: Point,
) {
  for slope in plan.slopes() {
    expect nearest_place(slope, pitch, wanted) is some(center) and fits(slope, pitch, center)
  }
}

type Across = Int where 0 <= it <= 96_000
type Down = Int where 0 <= it <= 60_000

fn feet_between(a: Point, b: Point) -> F64 { F64(a.x - b.x).hypot(F64(a.y - b.y)) / 1000.0 }

test "a square slides at most a foot farther than to the best place on a plain grid" (
  plan: Plan,
  pitch: Pitch,
  x: Across,
  y: Down,
) {
  wanted = Point { x, y }
  for slope in plan.slopes() {
    found = nearest_place(slope, pitch, wanted) else panic("every sample slope has room")
    for east in 0..=96 {
      for south in 0..=60 {
        other = at(F64(east), F64(south))
        is_much_nearer = feet_between(other, wanted) < feet_between(found, wanted) - 1.0
        expect not (is_much_nearer and fits(slope, pitch, other))
      }
    }
  }
}

// How much more room there is than a square needs, and how far it's pushed, in thousandths of a
// foot.
type Spare = Int where 0 <= it <= 600
type Push = Int where -1000 <= it <= 1000

test "a square stays in a gap that has room for it, however tight" (
  facing: Facing,
  pitch: Pitch,
  spare: Spare,
  east: Push,
  south: Push,
) {
  // The square has `spare` to move in, between a chimney and the slope's north or west edge.
  var slope = plain_slope(facing)
  square = slope.square_at(at(20.0, 10.0), pitch)
  (width, height) = (square.half_width, square.half_height)
  (home, beyond) = each(
    (Point { x: 20_000, y: height + 1 }, (0, height + spare + 1001)),
    (Point { x: width + 1, y: 10_000 }, (width + spare + 1001, 0)),
  )
  slope.fixtures[0].patch.center = home.moved(beyond.0, beyond.1)
  expect fits(slope, pitch, home)

  wanted = home.moved(east, south)
  found = nearest_place(slope, pitch, wanted) else panic("it had room")
  expect feet_between(found, wanted) <= feet_between(home, wanted) + 0.002
}

test "a slope that has room for a square is never said to have none" (pitch: Pitch, spare: Spare) {
  var narrow = plain_slope(:south)
  depth = 2 * narrow.square_at(at(0.0, 0.0), pitch).half_height + 2 + spare
  narrow.outline.corners = [
    at(0.0, 0.0),
    at(20.0, 0.0),
    Point { x: 20_000, y: depth },
    Point { x: 0, y: depth },
  ]
  expect nearest_place(narrow, pitch, at(10.0, 0.0)) is some(center) and fits(narrow, pitch, center)
}

// Whether a square has room, from the measurements alone. It tries each distance from the eave, and
// looks for a stretch of more than 10 ft between the hips, the rakes and the valleys.
fn model_has_room(plan: Plan, size: Measurements, slope: Slope, pitch: Pitch) -> Bool {
  deep = 2 * foreshorten(5000, pitch)
  (length, width) = (size.length.units * 100, size.width.units * 100)
  if slope.wing is not none and size.wing is some(wing) {
    // It's longest against the ridge.
    spare = wing.width.units * 50 - deep - 1
    return spare >= 1 and wing.reach.units * 100 + spare >= 10_002
  }

  eave = if slope.facing is :north | :south { length } else { width }
  for low in 1..width / 2 - deep {
    left = if plan is :hip | :hip_and_valley { low + deep } else { 0 }
    right = eave - left
    var stretch = right - left
    if slope.facing is :south and size.wing is some(wing) and low <= wing.width.units * 50 {
      west = wing.distance.units * 100 + low
      east = (wing.distance.units + wing.width.units) * 100 - low
      stretch = max(min(west, right) - left, right - max(east, left))
    }

    if stretch >= 10_002 { return true }
  }

  false
}

fn check_room(plan: Plan, size: Measurements, pitch: Pitch, wanted: Point) {
  for slope in plan.slopes(measured: size) {
    found = nearest_place(slope, pitch, wanted)
    expect (found is not none) == model_has_room(plan, size, slope, pitch)
    if found is some(center) { expect fits(slope, pitch, center) }
  }
}

test "a place is found on a measured slope just when there's one" (
  house: House,
  pitch: Pitch,
  wanted: Point,
) {
  check_room(house.plan, house.size(), pitch, wanted)
}

// Room is tightest at the first pitch that has any.
test "a place is found at the lowest pitch that has one, and not below it" (
  house: House,
  wanted: Point,
) {
  pitches = List.filled_by(241, tenths => Pitch.units(tenths))
  for slope in house.slopes() {
    first =
      pitches.partition_point(pitch => not model_has_room(house.plan, house.size(), slope, pitch))
    if first < pitches.size {
      expect nearest_place(slope, pitches[first], wanted) is not none
    }

    if first > 0 {
      expect nearest_place(slope, pitches[first - 1], wanted) is none
    }
  }
}

// At 6/12, a hip's end has 0.006 ft to spare at a width of 27.9. With a garage, the bottom slope's
// only room is a strip between a hip and a valley, or a wedge between the hips and the garage's
// peak.
test "the tightest places are found" {
  wanted = each(at(0.0, 0.0), at(47.3, 31.1), at(90.0, 60.0))
  for tenths in 270..=290 {
    check_room(:hip, Measurements { length: 40, width: Feet.units(tenths) }, 6.0, wanted)
  }

  for tenths in 180..=200 {
    wing = Wing { width: 20, reach: 5, distance: Feet.units(tenths) }
    check_room(:hip_and_valley, Measurements { length: 42, width: 24, wing }, 6.0, wanted)
  }

  for tenths in 110..=130 {
    wing = Wing { width: Feet.units(tenths), reach: 5, distance: 14 }
    check_room(:hip_and_valley, Measurements { length: 40, width: 40, wing }, 6.0, wanted)
  }
}

test "a square that would touch both the ridge and the eave has no room" {
  (width, has_room) = each((200, false), (201, true))
  slope = Plan.gable.slopes(measured: Measurements { length: 40, width: Feet.units(width) })[0]
  expect (nearest_place(slope, 0.0, at(40.0, 20.0)) is not none) == has_room
}

test "on a measured slope, no place on a plain grid is nearer than the one that's found" (
  house: House,
  pitch: Pitch,
  x: Across,
  y: Down,
) {
  wanted = Point { x, y }
  for slope in house.slopes() {
    found = nearest_place(slope, pitch, wanted) else continue
    for east in 16..=140 by 2 {
      for south in 9..=195 by 2 {
        other = at(F64(east), F64(south))
        is_nearer = feet_between(other, wanted) < feet_between(found, wanted) - 0.002
        expect not (is_nearer and fits(slope, pitch, other))
      }
    }
  }
}
