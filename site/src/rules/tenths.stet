// Pitches and measurements are both kept in tenths, though each has its own type.

// Gives "40" for 400 tenths, and "40.5" for 405.
pub fn tenths_text(tenths: Int) -> Text {
  require tenths >= 0

  if tenths % 10 == 0 { "{tenths / 10}" } else { "{tenths / 10}.{tenths % 10}" }
}
