// Dips in ramps and hills.
import random { Rng }
import ./inspection { inspect }
import ./layout { Layout }
import ./limits { Limits }
import ./lots { any_dip, between, on_grade, one_of, route_of }
import ./profile { Profile }
import ./reading { read_all }
import ./streets { described, graded, listed, street }
import ./surfaces { span, surveyed }
import ./verdicts { judge_gap }

// A slope from 10 to 30 ft, with a V-shaped hollow from 19.5 to 20.5 ft.
fn hollowed(percent: F64, depth: F64) -> List<(F64, F64)> {
  side = 100.0 * depth / 6.0
  graded([
    (10.0, 0.0),
    (9.5, percent),
    (0.5, percent - side),
    (0.5, percent + side),
    (9.5, percent),
    (10.0, 0.0),
  ])
}

test "a hollow in a slope is a hollow, marked or not, and from either end" {
  route = hollowed(each(7.0, -7.0), 0.75)
  expect listed(route, [street(10.0, 30.0, 7.0)])
    == ["Hollow, 19.50 to 20.50, 0.75 in, at most 0.25 in"]
  expect listed(route, []) == ["Hollow, 19.50 to 20.50, 0.75 in, at most 0.25 in"]
  expect described(hollowed(7.0, 0.75), [])
    == "walkway 5, landing 10, ramp_up 30, landing 35, walkway 40"
  expect listed(hollowed(10.0, 1.0), [street(10.0, 30.0, 10.0)])
    == ["Hollow, 19.50 to 20.50, 1.00 in, at most 0.25 in"]
}

test "one that's within the limit has no finding" {
  expect listed(hollowed(7.0, each(0.2, 0.25)), []).is_empty()
}

test "a level spot that doesn't come back to the slope's line is still a short landing" {
  expect listed(graded([(10.0, 0.0), (10.0, 7.0), (1.0, 0.0), (10.0, 7.0), (10.0, 0.0)]), [])
    == ["Landing too short, 20.00 to 21.00, 12.00 in, at least 60 in"]
}

fn any_slope(edit rng: Rng) -> F64 {
  steepness = one_of(edit rng, [between(edit rng, 0.052, 0.083), between(edit rng, 0.052, 0.2)])
  steepness * one_of(edit rng, [1.0, -1.0])
}

// What a slope may end at: the route's end, a step, or a flat that leads on to a ramp.
fn any_end(edit rng: Rng) -> List<(F64, F64)> {
  match rng.below(4) {
    0 => []
    1 => [(1.0, one_of(edit rng, [6.0, -6.0])), (20.0, 0.0)]
    else => [(F64(rng.between(24, 70)), 0.0), (40.0, one_of(edit rng, [3.0, -3.0]))]
  }
}

test "on exact heights, a dip in a slope changes no part, and its sides excuse no gap" (seed: u32) {
  var rng = random.new(seed)
  for _ in 0..10 {
    (slope, spacing) = (any_slope(edit rng), one_of(edit rng, [0.25, 0.5, 1.0]))
    sides = List.filled_by(2, _ => (F64(one_of(edit rng, [12, rng.between(12, 130)])), 0.0))
    (before, after) = (any_end(edit rng).reversed(), any_end(edit rng))
    width = F64(one_of(edit rng, [48, rng.between(4, 48)]))
    dip = any_dip(edit rng, width, one_of(edit rng, [2.0, between(edit rng, 0.05, 2.0)]))
    grounds = [dip, [(width, 0.0)]].map(middle => {
      stretches = before + on_grade([sides[0]] + middle + [sides[1]], slope) + after
      surveyed(route_of(edit rng, stretches), [spacing], :exact)
    })

    divided = Layout(grounds[0], Limits {})
    expect divided.parts == Layout(grounds[1], Limits {}).parts

    from = before.sum(stretch => stretch.0)
    whole_slope = span(from, from + sides[0].0 + width + sides[1].0)
    for shown in read_all(grounds[0], Limits {}.straightedge) {
      if not whole_slope.covers(shown.support) { continue }
      expect judge_gap(shown, grounds[0], divided, Limits {}).outcome != :across_foot
    }
  }
}
