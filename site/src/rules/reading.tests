import ./geometry { inch }
import ./surfaces { inches, point, span, surface }

test "the gap is measured at the bottom of a hollow" {
  ground = surface([(0.0, 0.0), (25.0, 0.0), (28.0, -0.4), (35.0, 0.0), (60.0, 0.0)])
  reading = read_at(ground, 30, 24 * inch)
  expect reading.gap == inches(0.4) and reading.deepest == point(28.0, -0.4)
  expect reading.hollow == span(25.0, 35.0) and reading.support == span(18.0, 42.0)
  expect reading.slope == 0 and reading.overhang == 0
}

test "an end that sticks out over a crest is an overhang, and not a gap" {
  ground = surface([(0.0, 0.0), (36.0, 3.0), (72.0, 3.0)])
  reading = read_at(ground, 30, 24 * inch)
  expect reading.slope == 833 and reading.support == span(18.0, 36.0)
  expect reading.gap <= contact_tolerance
  expect (reading.overhang - inches(0.5)).abs() <= contact_tolerance
}

test "the slope depends on where it's set down" {
  ground = surface([(0.0, 0.0), (29.0, 0.0), (30.0, 0.5), (60.0, 0.5)])
  slopes = read_all(ground, 24 * inch).map(reading => reading.slope)
  expect slopes.size == 61
  expect [slopes[17], slopes[18], slopes[22], slopes[30], slopes[31]] == [0, 208, 250, 417, 0]
}
