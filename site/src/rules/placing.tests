import ./plans { Plan }
import ./samples { at, plain_slope }

test "a square that fits stays where it's put" {
  expect nearest_place(plain_slope(:south), 9.0, at(12.3, 7.7)) == at(12.3, 7.7)
}

test "a square that's pushed past an edge stops against it" {
  expect nearest_place(plain_slope(:south), 9.0, at(12.0, -30.0)) == at(12.0, 4.001)
  expect nearest_place(plain_slope(:east), 9.0, at(0.0, 0.0)) == at(4.001, 5.001)
}

test "a slope that's nine feet deep has room only if it's steep" {
  var narrow = plain_slope(:south)
  narrow.outline.corners = [at(0.0, 0.0), at(20.0, 0.0), at(20.0, 9.0), at(0.0, 9.0)]
  expect nearest_place(narrow, 3.0, at(10.0, 0.0)) is none
  expect nearest_place(narrow, 9.0, at(10.0, 0.0)) is not none
}

test "every slope of every drawing has room at any pitch" (
  plan: Plan,
  pitch: Pitch,
  wanted: Point,
) {
  for slope in plan.slopes() {
    expect nearest_place(slope, pitch, wanted) is some(center) and fits(slope, pitch, center)
  }
}

type Across = Int where 0 <= it <= 96_000
type Down = Int where 0 <= it <= 60_000

fn feet_between(a: Point, b: Point) -> F64 { F64(a.x - b.x).hypot(F64(a.y - b.y)) / 1000.0 }

test "a square slides at most a foot farther than to the best place on a plain grid" (
  plan: Plan,
  pitch: Pitch,
  x: Across,
  y: Down,
) {
  wanted = Point { x, y }
  for slope in plan.slopes() {
    found = nearest_place(slope, pitch, wanted) else panic("every sample slope has room")
    for east in 0..=96 {
      for south in 0..=60 {
        other = at(F64(east), F64(south))
        is_much_nearer = feet_between(other, wanted) < feet_between(found, wanted) - 1.0
        expect not (is_much_nearer and fits(slope, pitch, other))
      }
    }
  }
}
