// Dips in ramps and hills.
import random { Rng }
import ./answers { described, listed }
import ./layout { Layout }
import ./limits { Limits }
import ./lots { any_dip, any_route_of, any_survey, between, on_grade, one_of }
import ./reading { read_all }
import ./streets { graded, street }
import ./surfaces { span, surface, surveyed }
import ./verdicts { judge_gap }

// A slope from 10 to 30 ft, with a V-shaped hollow from 19.5 to 20.5 ft.
fn hollowed_slope(percent: F64, depth: F64) -> List<(F64, F64)> {
  side = 100.0 * depth / 6.0
  graded([
    (10.0, 0.0),
    (9.5, percent),
    (0.5, percent - side),
    (0.5, percent + side),
    (9.5, percent),
    (10.0, 0.0),
  ])
}

test "a hollow in a slope is a hollow, marked or not, and from either end" {
  route = hollowed_slope(each(7.0, -7.0), 0.75)
  expect listed(route, [street(10.0, 30.0, 7.0)])
    == ["Hollow, 19.50 to 20.50, 0.75 in, at most 0.25 in"]
  expect listed(route, []) == ["Hollow, 19.50 to 20.50, 0.75 in, at most 0.25 in"]
  expect described(hollowed_slope(7.0, 0.75), [])
    == "walkway 5, landing 10, ramp_up 30, landing 35, walkway 40"
  expect listed(hollowed_slope(10.0, 1.0), [street(10.0, 30.0, 10.0)])
    == ["Hollow, 19.50 to 20.50, 1.00 in, at most 0.25 in"]
}

test "one that's within the limit has no finding" {
  expect listed(hollowed_slope(7.0, each(0.2, 0.25)), []).is_empty()
}

test "a level spot that doesn't come back to the slope's line is still a short landing" {
  expect listed(graded([(10.0, 0.0), (10.0, 7.0), (1.0, 0.0), (10.0, 7.0), (10.0, 0.0)]), [])
    == ["Landing too short, 20.00 to 21.00, 12.00 in, at least 60 in"]
}

fn any_slope(edit rng: Rng) -> F64 {
  steepness = one_of(edit rng, [between(edit rng, 0.052, 0.083), between(edit rng, 0.052, 0.2)])
  steepness * one_of(edit rng, [1.0, -1.0])
}

// What a slope may end at: the route's end, a step, or a flat that leads on to a ramp. A shorter
// flat could itself be in a dip that ends in the one that's drawn.
fn any_end_of_slope(edit rng: Rng) -> List<(F64, F64)> {
  match rng.below(4) {
    0 => []
    1 => [(1.0, one_of(edit rng, [6.0, -6.0])), (20.0, 0.0)]
    else => [(F64(rng.between(40, 70)), 0.0), (40.0, one_of(edit rng, [3.0, -3.0]))]
  }
}

test "on exact heights, a dip in a slope changes no part, and its sides excuse no gap" (seed: u32) {
  var rng = random.new(seed)
  for _ in 0..10 {
    (slope, spacing) = (any_slope(edit rng), one_of(edit rng, [0.25, 0.5, 1.0]))
    sides = List.filled_by(2, _ => (F64(one_of(edit rng, [12, rng.between(12, 130)])), 0.0))
    (before, after) = (any_end_of_slope(edit rng).reversed(), any_end_of_slope(edit rng))
    width = F64(one_of(edit rng, [48, rng.between(4, 48)]))
    dip = any_dip(edit rng, width, one_of(edit rng, [2.0, between(edit rng, 0.05, 2.0)]))
    grounds = [dip, [(width, 0.0)]].map(middle => {
      stretches = before + on_grade([sides[0]] + middle + [sides[1]], slope) + after
      surveyed(any_route_of(edit rng, stretches), [spacing], :exact)
    })

    divided = Layout(grounds[0], Limits {})
    expect divided.parts == Layout(grounds[1], Limits {}).parts

    from = before.sum(stretch => stretch.0)
    whole_slope = span(from, from + sides[0].0 + width + sides[1].0)
    for shown in read_all(grounds[0], Limits {}.straightedge) {
      if not whole_slope.covers(shown.support) { continue }
      expect judge_gap(shown, grounds[0], divided, Limits {}).outcome != :across_foot
    }
  }
}

// The kinds of the parts of a slope of 7% that has these corners, measured from its own line.
fn kinds_along(corners: [(F64, F64)], slope: F64 = 0.07) -> List<Text> {
  ground = surface(corners.map(((station, height)) => (station, height + slope * station)))
  kinds = Layout(ground, Limits {}).parts.map(part => Text(part.kind.name))
  expect Layout(ground.reversed(), Limits {}).parts.size == kinds.size
  kinds
}

fn is_one_ramp(middle: [(F64, F64)], slope: F64 = 0.07) -> Bool {
  kinds_along([(0.0, 0.0), (100.0, 0.0)] + middle, slope: slope) == ["ramp_up"]
}

test "a dip in a slope is at most 48 in wide and 2 in deep" {
  expect is_one_ramp([(124.0, -2.0), (148.0, 0.0), (300.0, 0.0)])
  expect not is_one_ramp([(124.0, -2.0), (149.0, 0.0), (300.0, 0.0)])
  expect not is_one_ramp([(124.0, -2.01), (148.0, 0.0), (300.0, 0.0)])
}

test "it comes back to within 1/4 in, and makes no flat though its rims are then nearly level" {
  (way, width) = (each(1.0, -1.0), each(6.0, 12.0, 30.0))
  for (miss, is_dip) in [(0.25 * way, true), (0.26 * way, false)] {
    dip = [(100.0 + width / 2.0, -1.0), (100.0 + width, miss), (300.0, miss)]
    expect is_one_ramp(dip, slope: 0.055) == is_dip
  }
}

test "it needs a foot of the slope on each side, even at the route's end" {
  dip = [(110.0, -1.0), (120.0, 0.0)]
  expect is_one_ramp(dip[..] + [(132.0, 0.0)]) and not is_one_ramp(dip[..] + [(131.0, 0.0)])
  for (side, count) in [(12.0, 2), (11.0, 4)] {
    corners = [(0.0, 0.0), (100.0, 0.0)][..] + dip + [(120.0 + side, 0.0), (160.0 + side, -2.8)]
    expect kinds_along(corners).size == count
  }
}

test "a lip or a slight bend beside it doesn't stop it from being one" {
  dip = [(106.0, -0.75), (112.0, 0.0), (118.0, 0.0)]
  expect is_one_ramp(dip[..] + [(119.0, each(0.5, -0.5)), (120.0, 0.0), (300.0, 0.0)])
  expect is_one_ramp(dip[..] + [(119.0, 0.5), (300.0, 0.5)])
  expect is_one_ramp(dip[..] + [(218.0, each(1.0, -1.0))])
}

// Most of the rest have little over a foot of the slope on one side.
test "in 98 surveys of 100, a dip in a slope is found on rounded or scattered heights too" {
  set_time_limit(120s)
  var rng = random.new(1), misses = 0
  for _ in 0..1000 {
    slope = between(edit rng, 0.065, 0.12) * one_of(edit rng, [1.0, -1.0])
    sides = List.filled_by(2, _ => (F64(one_of(edit rng, [13, 60, rng.between(13, 130)])), 0.0))
    dip = any_dip(edit rng, between(edit rng, 4.0, 48.0), between(edit rng, 0.2, 1.875))
    hill = on_grade([sides[0]] + dip + [sides[1]], slope)
    corners = any_route_of(edit rng, [(30.0, 0.0)][..] + hill + [(30.0, 0.0)])
    if Layout(any_survey(edit rng, corners), Limits {}).parts.size != 3 { misses += 1 }
  }

  expect misses <= 20
}

test "dips in the ramps beside it never let a flat that's too short reset the rise" (seed: u32) {
  var rng = random.new(seed)
  for _ in 0..5 {
    runs = List.filled_by(2, _ => {
      dip = any_dip(edit rng, F64(rng.between(4, 48)), between(edit rng, 0.05, 2.0))
      side = [(F64(rng.between(12, 30)), 0.0)]
      on_grade(side[..] + dip + side, any_slope(edit rng))
    })

    corners = any_route_of(edit rng, runs[0] + [(59.0, 0.0)] + runs[1])
    expect Layout(surveyed(corners, [one_of(edit rng, [0.5, 1.0])], :exact), Limits {}).ramps.size
      == 1
  }
}
