test "a 9/12 slope is a 3-4-5 triangle, and a 5/12 slope is a 5-12-13" {
  expect foreshorten(10_000, 9.0) == 8_000
  expect foreshorten(13_000, 5.0) == 12_000
  expect slope_factor(9.0) == 1.25
}

test "a flat roof isn't foreshortened" {
  expect foreshorten(10_000, 0.0) == 10_000
  expect slope_factor(0.0) == 1.0
}

test "foreshortening agrees with the cosine of the angle" (length: Length, pitch: Pitch) {
  expect (F64(foreshorten(length, pitch)) - F64(length) * radians(pitch).cos()).abs() <= 1.0
}

expect pitch_text(6.0) == "6/12"
expect pitch_text(7.5) == "7.5/12"

test "a pitch reads back from how it's shown" (pitch: Pitch) {
  expect parse_pitch(pitch_text(pitch)) == pitch and parse_pitch(tenths_text(pitch.units)) == pitch
}

expect parse_pitch(" 7,5 : 12 ") == 7.5
expect parse_pitch(each("6/10", "24.1", "-1", "/12", "6.25", "1 2", "6 1/2")) is none
