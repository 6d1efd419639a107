// How steep a slope is, and how much that shortens it when it's seen from above.
import ./geometry { Length, square_foot }
import ./tenths { tenths_text }

part proofs/pitch

// Roofers give a pitch as the inches that a slope rises in a run of twelve.
pub type Rise = Decimal(1)
pub type Pitch = Rise where 0 <= it <= 24

pub const steepest: Pitch = 24.0

// The run, in the tenths of an inch that a Pitch counts in.
pub const run = 120

// The square of the length of surface that lies over one run.
fn squared_rafter(pitch: Pitch) -> Int { run * run + pitch.units * pitch.units }

// Whether a line up the slope that looks `seen` long from above is at most `true_length` long on
// the shingles. This is Pythagoras, and it shares no constant or helper with the code that it
// judges.
pub spec fn is_truly_within(seen: Int, true_length: Int, pitch: Pitch) -> Bool {
  opaque
  seen * seen * (120 * 120 + pitch.units * pitch.units) <= true_length * true_length * 120 * 120
}

// Whether two such lines, each seen at its own pitch, differ by under 0.01 ft on the shingles.
// That's so if any length that holds one of them holds the other with 0.003 ft more.
pub spec fn are_about_as_long(a: Int, a_pitch: Pitch, b: Int, b_pitch: Pitch) -> Bool {
  opaque
  every length: Int {
    if length >= 0 {
      (if is_truly_within(a, length, a_pitch) { is_truly_within(b, length + 3, b_pitch) })
        and (if is_truly_within(b, length, b_pitch) { is_truly_within(a, length + 3, a_pitch) })
    }
  }
}

// How long a line that goes straight up the slope looks from above.
pub fn foreshorten(true_length: Length, pitch: Pitch) -> Length {
  claim every seen: Int {
    if seen >= 0 {
      (seen <= result) == is_truly_within(seen, true_length, pitch)
    }
  }

  (true_length * true_length * run * run / squared_rafter(pitch)).isqrt()
}

// How long a line up the slope looks at pitch `to`, if it looks `seen` long at pitch `from`. It's
// rounded to the nearest, so that one correction after another doesn't creep, unless that would
// take it across a line that's `limit` long on the shingles.
pub fn reproject(seen: Int, from: Pitch, to: Pitch, limit: Length) -> Int {
  require seen >= 0
  claim result >= 0 and are_about_as_long(seen, from, result, to)
  claim is_truly_within(result, limit, to) == is_truly_within(seen, limit, from)

  halves = (4 * seen * seen * squared_rafter(from) / squared_rafter(to)).isqrt()
  below = halves / 2
  prove 4 * seen * seen * squared_rafter(from) < (halves + 1) * (halves + 1) * squared_rafter(to)
  prove below * below * squared_rafter(to) <= seen * seen * squared_rafter(from)
  prove seen * seen * squared_rafter(from) < (below + 1) * (below + 1) * squared_rafter(to)
  proof either_step_is_near(seen, from, below, to)

  was_within = seen <= foreshorten(limit, from)
  prove if was_within { is_truly_within(below, limit, to) }
  prove if not was_within { not is_truly_within(below + 1, limit, to) }
  if below == foreshorten(limit, to) {
    return if was_within { below } else { below + 1 }
  }

  (halves + 1) / 2
}

// The area on the shingles, to the nearest square foot, that looks like `seen` from above. That's
// in millionths of a square foot, so that nothing has been rounded before.
pub fn unforeshorten(seen: Int, pitch: Pitch) -> Int {
  require seen >= 0

  // It's within a half of what Pythagoras gives. Each side is doubled and squared, to stay whole.
  spec exact = 4 * seen * seen * (120 * 120 + pitch.units * pitch.units)
  spec scale = 120 * 120 * 1_000_000 * 1_000_000
  claim result >= 0 and exact < (2 * result + 1) * (2 * result + 1) * scale
  claim result == 0 or exact >= (2 * result - 1) * (2 * result - 1) * scale

  squared = 4 * i128(seen) * seen * squared_rafter(pitch)
  halves = Int(squared / (run * run * square_foot * square_foot)).isqrt()
  (halves + 1) / 2
}

// What a length up the slope, as it's seen from above, is multiplied by to give the true one.
pub fn slope_factor(pitch: Pitch) -> F64 { F64(squared_rafter(pitch)).sqrt() / F64(run) }

pub fn radians(pitch: Pitch) -> F64 { (F64(pitch.units) / F64(run)).atan() }

pub fn pitch_text(pitch: Pitch) -> Text { "{tenths_text(pitch.units)}/12" }

// Reads a pitch in the ways that roofers write one: "6", "6/12" or "6:12".
pub fn parse_pitch(text: Str) -> Pitch? {
  written = text.replace(":", "/").replace(",", ".")
  (rise, over) = written.cut('/')
  if over is some(inches) and inches.trim() != "12" { return none }
  Pitch.of(try Rise.read(rise.trim()))
}
