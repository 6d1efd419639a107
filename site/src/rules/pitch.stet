// How steep a slope is, and how much that shortens it when it's seen from above.
import ./geometry { Length }

// Roofers give a pitch as the inches that a slope rises in a run of twelve.
pub type Rise = Decimal(1)
pub type Pitch = Rise where 0 <= it <= 24

pub const steepest: Pitch = 24.0

// The run, in the tenths of an inch that a Pitch counts in.
pub const run = 120

// The square of the length of surface that lies over one run.
fn squared_rafter(pitch: Pitch) -> Int { run * run + pitch.units * pitch.units }

// Whether a line up the slope that looks `seen` long from above is at most `true_length` long on
// the shingles. This is Pythagoras, and it shares no constant or helper with the code that it
// judges.
pub spec fn is_truly_within(seen: Int, true_length: Int, pitch: Pitch) -> Bool {
  opaque
  seen * seen * (120 * 120 + pitch.units * pitch.units) <= true_length * true_length * 120 * 120
}

// How long a line that goes straight up the slope looks from above.
pub fn foreshorten(true_length: Length, pitch: Pitch) -> Length {
  claim every seen: Int {
    if seen >= 0 {
      (seen <= result) == is_truly_within(seen, true_length, pitch)
    }
  }

  (true_length * true_length * run * run / squared_rafter(pitch)).isqrt()
}

// The area on the shingles that looks like `seen` from above, rounded to the nearest whole number.
pub fn unforeshorten(seen: Int, pitch: Pitch) -> Int {
  require seen >= 0

  // It's within a half of what Pythagoras gives. Each side is doubled and squared, to stay whole.
  spec exact = 4 * seen * seen * (120 * 120 + pitch.units * pitch.units)
  claim result >= 0 and exact < (2 * result + 1) * (2 * result + 1) * 120 * 120
  claim result == 0 or exact >= (2 * result - 1) * (2 * result - 1) * 120 * 120

  halves = (4 * seen * seen * squared_rafter(pitch) / (run * run)).isqrt()
  (halves + 1) / 2
}

// What a length up the slope, as it's seen from above, is multiplied by to give the true one.
pub fn slope_factor(pitch: Pitch) -> F64 { F64(squared_rafter(pitch)).sqrt() / F64(run) }

pub fn radians(pitch: Pitch) -> F64 { (F64(pitch.units) / F64(run)).atan() }

// Gives "6" or "7.5".
pub fn rise_text(pitch: Pitch) -> Text {
  if pitch.units % 10 == 0 { "{pitch.units / 10}" } else { "{pitch}" }
}

pub fn pitch_text(pitch: Pitch) -> Text { "{rise_text(pitch)}/12" }

// Reads a pitch in the ways that roofers write one: "6", "6/12" or "6:12".
pub fn parse_pitch(text: Str) -> Pitch? {
  written = text.replace(":", "/").replace(",", ".")
  (rise, over) = written.cut('/')
  if over is some(inches) and inches.trim() != "12" { return none }
  Pitch.of(try Rise.read(rise.trim()))
}
