import ./reading { read_at }
import ./surfaces { surface }

// The outcomes for the slope and for the gap.
fn outcomes(corners: [(F64, F64)], sample: Int) -> (Outcome, Outcome) {
  (ground, entered) = (surface(corners), Limits {})
  (shown, divided) = (read_at(ground, sample, entered.straightedge), Layout(ground, entered))
  (judge_slope(shown, divided, entered).outcome, judge_gap(shown, ground, divided, entered).outcome)
}

test "a reading at its limit passes, and one just over fails" {
  expect outcomes([(0.0, 0.0), (120.0, 10.0)], 60) == (:within, :within)
  expect outcomes([(0.0, 0.0), (120.0, -10.01)], 60) == (:over, :within)
  expect outcomes([(0.0, 0.0), (25.0, 0.0), (30.0, -0.25), (35.0, 0.0), (60.0, 0.0)], 30)
    == (:within, :within)
  expect outcomes([(0.0, 0.0), (25.0, 0.0), (30.0, -0.26), (35.0, 0.0), (60.0, 0.0)], 30)
    == (:within, :over)
}

test "3% is too steep for a landing, but not for the walkway before it" {
  corners = [(0.0, 0.0), (200.0, 6.0), (320.0, 16.0)]
  expect outcomes(corners, 100) == (:within, :within)
  expect outcomes(corners, 170) == (:over, :within)
}

test "the foot of a ramp isn't a hollow, but doesn't hide one" {
  expect outcomes([(0.0, 0.0), (80.0, 0.0), (200.0, 10.0)], 80).1 == :across_foot
  expect outcomes([(0.0, 10.0), (120.0, 0.0), (200.0, 0.0)], 120).1 == :across_foot
  expect outcomes([(0.0, 0.0), (72.0, 0.0), (77.0, -0.45), (80.0, 0.0), (200.0, 10.0)], 80).1
    == :over
}

test "a step is neither a steep slope nor a hollow" {
  expect outcomes([(0.0, 0.0), (80.0, 0.0), (81.0, 6.0), (160.0, 6.0)], 75)
    == (:across_face, :across_face)
}

test "a pothole is a hollow, whether its sides are sheer or sloped" {
  side = each(1.0, 7.0)
  corners = [
    (0.0, 0.0),
    (70.0, 0.0),
    (70.0 + side, -1.0),
    (90.0 - side, -1.0),
    (90.0, 0.0),
    (160.0, 0.0),
  ]
  expect outcomes(corners, 80) == (:within, :over)
}
