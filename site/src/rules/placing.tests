import ./plans { Plan }
import ./samples { at, plain_slope }
import ./slope { Facing }

test "a square that fits stays where it's put" {
  expect nearest_place(plain_slope(:south), 9.0, at(12.3, 7.7)) == at(12.3, 7.7)
}

test "a square that's pushed past an edge stops against it" {
  expect nearest_place(plain_slope(:south), 9.0, at(12.0, -30.0)) == at(12.0, 4.001)
  expect nearest_place(plain_slope(:east), 9.0, at(0.0, 0.0)) == at(4.001, 5.001)
}

test "a slope that's nine feet deep has room only if it's steep" {
  var narrow = plain_slope(:south)
  narrow.outline.corners = [at(0.0, 0.0), at(20.0, 0.0), at(20.0, 9.0), at(0.0, 9.0)]
  expect nearest_place(narrow, 3.0, at(10.0, 0.0)) is none
  expect nearest_place(narrow, 9.0, at(10.0, 0.0)) is not none
}

test "every slope of every drawing has room at any pitch" (
  plan: Plan,
  pitch: Pitch,
  wanted: Point,
) {
  for slope in plan.slopes() {
    expect nearest_place(slope, pitch, wanted) is some(center) and fits(slope, pitch, center)
  }
}

type Across = Int where 0 <= it <= 96_000
type Down = Int where 0 <= it <= 60_000

fn feet_between(a: Point, b: Point) -> F64 { F64(a.x - b.x).hypot(F64(a.y - b.y)) / 1000.0 }

test "a square slides at most a foot farther than to the best place on a plain grid" (
  plan: Plan,
  pitch: Pitch,
  x: Across,
  y: Down,
) {
  wanted = Point { x, y }
  for slope in plan.slopes() {
    found = nearest_place(slope, pitch, wanted) else panic("every sample slope has room")
    for east in 0..=96 {
      for south in 0..=60 {
        other = at(F64(east), F64(south))
        is_much_nearer = feet_between(other, wanted) < feet_between(found, wanted) - 1.0
        expect not (is_much_nearer and fits(slope, pitch, other))
      }
    }
  }
}

// How much more room there is than a square needs, and how far it's pushed, in thousandths of a
// foot.
type Spare = Int where 0 <= it <= 600
type Push = Int where -1000 <= it <= 1000

test "a square stays in a gap that has room for it, however tight" (
  facing: Facing,
  pitch: Pitch,
  spare: Spare,
  east: Push,
  south: Push,
) {
  // The square has `spare` to move in, between a chimney and the slope's north or west edge.
  var slope = plain_slope(facing)
  square = slope.square_at(at(20.0, 10.0), pitch)
  (width, height) = (square.half_width, square.half_height)
  (home, beyond) = each(
    (Point { x: 20_000, y: height + 1 }, (0, height + spare + 1001)),
    (Point { x: width + 1, y: 10_000 }, (width + spare + 1001, 0)),
  )
  slope.fixtures[0].patch.center = home.moved(beyond.0, beyond.1)
  expect fits(slope, pitch, home)

  wanted = home.moved(east, south)
  found = nearest_place(slope, pitch, wanted) else panic("it had room")
  expect feet_between(found, wanted) <= feet_between(home, wanted) + 0.002
}

test "a slope that has room for a square is never said to have none" (pitch: Pitch, spare: Spare) {
  var narrow = plain_slope(:south)
  depth = 2 * narrow.square_at(at(0.0, 0.0), pitch).half_height + 2 + spare
  narrow.outline.corners = [
    at(0.0, 0.0),
    at(20.0, 0.0),
    Point { x: 20_000, y: depth },
    Point { x: 0, y: depth },
  ]
  expect nearest_place(narrow, pitch, at(10.0, 0.0)) is some(center) and fits(narrow, pitch, center)
}
