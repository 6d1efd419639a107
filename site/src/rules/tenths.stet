// Pitches and measurements are both kept to a tenth.

// Gives "40" or "40.5".
pub fn tenths_text<Tenths: Decimal>(number: Tenths) -> Text {
  require Tenths.places == 1

  if number.units % 10 == 0 { "{number.units / 10}" } else { number.text() }
}
