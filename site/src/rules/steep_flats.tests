// Flats that are only just gentler than a ramp.
import random { Rng }
import ../units { Unit }
import ./answers { described, listed }
import ./geometry { Point, inch }
import ./layout { Layout }
import ./limits { Limits }
import ./lots { any_route_of, between, on_grade, one_of }
import ./profile { Profile }
import ./streets { corner, corner_marks, graded }
import ./surfaces { inches, span, surveyed }

test "a curb ramp's landing is judged for level, right up to the ramp threshold" {
  for tilt in [4.7, 4.8, 5.0] {
    expect listed(corner(tilt: tilt), corner_marks())
      == ["Landing not level, 24.00 to 28.00, {tilt.to_fixed(2)}%, at most 2.08%"]
  }

  expect listed(corner(tilt: 5.2), corner_marks()).is_empty()
  expect described(corner(tilt: 5.2), corner_marks()).starts_with("crossing 17, ramp_up 28'6,")
}

// Two ramps of 30 ft, with a flat of so many inches between them.
fn long_ramps(flat: F64, tilt: F64) -> List<(F64, F64)> {
  graded([(10.0, 0.0), (30.0, 8.0), (flat / 12.0, tilt), (30.0, 8.0), (10.0, 0.0)])
}

test "a steep landing resets the rise, and a steep flat that's too short doesn't" {
  expect listed(long_ramps(60.0, 4.9), [])
    == ["Landing not level, 40.00 to 45.00, 4.90%, at most 2.08%"]
  expect listed(long_ramps(24.0, 4.6), []) == [
    "Ramp rises too far, 10.00 to 72.00, 58.70 in, at most 30 in",
    "Landing too short, 40.00 to 42.00, 24.00 in, at least 60 in",
  ]
}

// A ramp that's plain, or is made of ribs that are each too small to be one.
fn any_ramp(edit rng: Rng, threshold: F64) -> List<(F64, F64)> {
  ribs = List.filled_by(41, i => (3.0, if i % 2 == 0 { 0.48 } else { 0.0 }))
  plain = on_grade([(F64(rng.between(30, 90)), 0.0)], threshold + between(edit rng, 0.01, 0.1))
  if threshold <= 0.05 and rng.below(3) == 0 { ribs } else { plain }
}

fn any_gentle_grade(edit rng: Rng, threshold: F64) -> F64 {
  threshold - one_of(edit rng, [0.0, between(edit rng, 0.0, 0.005), between(edit rng, 0.0, 0.02)])
}

fn to_three_places(ground: Profile) -> Profile {
  points =
    ground.points.map(point => Point { ..point, height: inches(Unit.inches.amount(point.height)) })
  Profile.of(points) else panic("the stations haven't changed")
}

test "on exact heights, 2 ft or more between two ramps that's nowhere steeper is a flat" (
  seed: u32,
) {
  var rng = random.new(seed)
  for _ in 0..20 {
    percent = one_of(edit rng, [5, 5, 3, 8])
    (threshold, length) = (F64(percent) / 100.0, F64(one_of(edit rng, [24, rng.between(24, 240)])))
    (before, after) = (any_ramp(edit rng, threshold), any_ramp(edit rng, threshold))
    grades = List.filled_by(rng.between(1, 2), _ => any_gentle_grade(edit rng, threshold))
    flat = grades.map(grade => (length / F64(grades.size), grade * length / F64(grades.size)))
    way = one_of(edit rng, [1.0, -1.0])
    corners =
      any_route_of(edit rng, (before + flat + after).map(((run, rise)) => (run, way * rise)))
    exact = surveyed(corners, [one_of(edit rng, [0.25, 0.5, 1.0])], :exact)
    ground = one_of(edit rng, [exact, to_three_places(exact)])
    parts = Layout(ground, Limits { ramp_above: 100 * percent, min_landing: 240 * inch }).parts
    expect parts.map(part => part.is_ramp()) == [true, false, true]

    // A height's last digit can tilt the piece at either end. Ribs look like uneven heights, and a
    // bend like a blunt corner, which is then only right to 3 in.
    slack = if before.size + flat.size + after.size > 3 { 3.0 } else { 1.0 }
    (from, to) = (corners[before.size].0, corners[before.size + flat.size].0)
    expect span(from, to).covers(parts[1].span)
    expect parts[1].span.covers(span(from + slack, to - slack))
  }
}
