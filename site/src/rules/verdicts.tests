import random
import ./geometry { inch }
import ./lots { any_route_of, between, on_grade, one_of }
import ./reading { read_all, read_at }
import ./surfaces { surface }

// The outcomes for the slope and for the gap.
fn outcomes(corners: [(F64, F64)], sample: Int) -> (Outcome, Outcome) {
  (ground, entered) = (surface(corners), Limits {})
  (shown, divided) = (read_at(ground, sample, entered.straightedge), Layout(ground, entered))
  (
    judge_slope(shown, divided, Landings(divided, Marks(), entered), Marks(), entered).outcome,
    judge_gap(shown, ground, divided, entered).outcome,
  )
}

test "a reading at its limit passes, and one just over fails" {
  expect outcomes([(0.0, 0.0), (120.0, 10.0)], 60) == (:within, :within)
  expect outcomes([(0.0, 0.0), (120.0, -10.01)], 60) == (:over, :within)
  expect outcomes([(0.0, 0.0), (25.0, 0.0), (30.0, -0.25), (35.0, 0.0), (60.0, 0.0)], 30)
    == (:within, :within)
  expect outcomes([(0.0, 0.0), (25.0, 0.0), (30.0, -0.26), (35.0, 0.0), (60.0, 0.0)], 30)
    == (:within, :over)
}

test "3% is too steep for a landing, but not for the walkway before it" {
  corners = [(0.0, 0.0), (200.0, 6.0), (320.0, 16.0)]
  expect outcomes(corners, 100) == (:within, :within)
  expect outcomes(corners, 170) == (:over, :within)
}

test "the foot of a ramp isn't a hollow, but doesn't hide one" {
  expect outcomes([(0.0, 0.0), (80.0, 0.0), (200.0, 10.0)], 80).1 == :across_foot
  expect outcomes([(0.0, 10.0), (120.0, 0.0), (200.0, 0.0)], 120).1 == :across_foot
  expect outcomes([(0.0, 0.0), (72.0, 0.0), (77.0, -0.45), (80.0, 0.0), (200.0, 10.0)], 80).1
    == :over
}

test "a step is neither a steep slope nor a hollow" {
  expect outcomes([(0.0, 0.0), (80.0, 0.0), (81.0, 6.0), (160.0, 6.0)], 75)
    == (:across_face, :across_face)
}

test "a pothole is a hollow, whether its sides are sheer or sloped" {
  side = each(1.0, 7.0)
  corners = [
    (0.0, 0.0),
    (70.0, 0.0),
    (70.0 + side, -1.0),
    (90.0 - side, -1.0),
    (90.0, 0.0),
    (160.0, 0.0),
  ]
  expect outcomes(corners, 80) == (:within, :over)
}

test "the sides of a sag that's too deep to be a dip don't excuse its gap" {
  corners = [(0.0, 0.0), (80.0, 0.0), (120.0, -3.0), (160.0, 0.0), (240.0, 0.0)]
  expect outcomes(corners, 120) == (:within, :over)
}

// The step explains 2.5 in of the gap, and the pothole's bottom is 3 in under the straightedge.
test "a ramp that starts at a step has no foot to hide a pothole" {
  corners = [
    (0.0, 0.0), (80.0, 0.0), (81.0, -2.5), (86.0, -2.1), (87.0, -3.22), (90.0, -2.98), (91.0, -1.7),
    (181.0, 5.5),
  ]
  expect outcomes(corners, 88).1 == :over
}

test "no lip or step excuses a slope that's too steep without it" (seed: u32) {
  var rng = random.new(seed)
  entered = Limits { straightedge: one_of(edit rng, [6, 12, 24, 48, 72, 120]) * inch }
  way = one_of(edit rng, [1.0, -1.0])
  slabs = List.filled_by(11, i => if i % 2 == 0 {
    (F64(rng.between(8, 50)), 0.0)
  } else {
    (1.0, one_of(edit rng, [1.0, -1.0]) * between(edit rng, 0.3, 3.0))
  })

  grade = way * between(edit rng, 0.085, 0.15)
  ground = surface(any_route_of(edit rng, on_grade(slabs, grade)))
  divided = Layout(ground, entered)
  for shown in read_all(ground, entered.straightedge) {
    if F64(shown.slope) * way <= F64(entered.max_ramp_slope) { continue }
    expect judge_slope(
      shown,
      divided,
      Landings(divided, Marks(), entered),
      Marks(),
      entered,
    ).outcome == :over
  }
}
