// Flats that are only just gentler than a ramp.
import ./streets { corner, corner_marks, described, graded, listed }

test "a curb ramp's landing is judged for level, right up to the ramp threshold" {
  for tilt in [4.7, 4.8, 5.0] {
    expect listed(corner(tilt: tilt), corner_marks())
      == ["Landing not level, 24.00 to 28.00, {tilt.to_fixed(2)}%, at most 2.08%"]
  }

  expect listed(corner(tilt: 5.2), corner_marks()).is_empty()
  expect described(corner(tilt: 5.2), corner_marks()).starts_with("crossing 17, ramp_up 28'6,")
}

// Two ramps of 30 ft, with a flat of so many inches between them.
fn long_ramps(flat: F64, tilt: F64) -> List<(F64, F64)> {
  graded([(10.0, 0.0), (30.0, 8.0), (flat / 12.0, tilt), (30.0, 8.0), (10.0, 0.0)])
}

test "a steep landing resets the rise, and a steep flat that's too short doesn't" {
  expect listed(long_ramps(60.0, 4.9), [])
    == ["Landing not level, 40.00 to 45.00, 4.90%, at most 2.08%"]
  expect listed(long_ramps(24.0, 4.6), []) == [
    "Ramp rises too far, 10.00 to 72.00, 58.70 in, at most 30 in",
    "Landing too short, 40.00 to 42.00, 24.00 in, at least 60 in",
  ]
}
