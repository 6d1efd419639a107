part of pitch

// These lemmas bound what rounding on the drawing does to a length on the shingles.

// Even at 24/12, one step on the drawing is under three on the shingles.
proof fn one_step_is_short(seen: Int, length: Int, pitch: Pitch) {
  require seen >= 0 and length >= 0
  claim if is_truly_within(seen, length, pitch) { is_truly_within(seen + 1, length + 3, pitch) }

  rafter = squared_rafter(pitch)
  if is_truly_within(seen, length, pitch) { smaller_square(seen * rafter, 43200 * length) }
}

proof fn smaller_square(a: Int, b: Int) {
  require b >= 0 and a * a <= b * b
  claim a <= b
}

// `seen` at pitch `from` is somewhere between `below` and one step more at pitch `to`.
spec fn is_between_steps(seen: Int, from: Pitch, below: Int, to: Pitch) -> Bool {
  below >= 0
    and below * below * squared_rafter(to)
      <= seen * seen * squared_rafter(from)
      <= (below + 1) * (below + 1) * squared_rafter(to)
}

proof fn either_step_is_near(seen: Int, from: Pitch, below: Int, to: Pitch) {
  require is_between_steps(seen, from, below, to)
  claim are_about_as_long(seen, from, below, to) and are_about_as_long(seen, from, below + 1, to)

  prove every length: Int {
    if length >= 0 and is_truly_within(below, length, to) {
      is_truly_within(below + 1, length + 3, to)
    }
  } by {
    if length >= 0 { one_step_is_short(below, length, to) }
  }
}
