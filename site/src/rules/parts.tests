import random
import ./faces { find_faces }
import ./geometry { Point, inch }
import ./surfaces { surface }

// Each part that `divide` makes, and how long it is, in inches.
fn lengths(ground: Profile, limits: Limits = Limits {}) -> Text {
  parts = divide(ground, find_faces(ground), limits)
  parts.map(part => "{part.kind.name} {part.span.length() / inch}").join(", ")
}

fn runs_of_1_in_12(flat: F64) -> Profile {
  surface([(0.0, 0.0), (120.0, 10.0), (120.0 + flat, 10.0), (240.0 + flat, 20.0)])
}

test "a route is divided at its corners" {
  ground = surface([
    (0.0, 0.0), (200.0, 2.0), (320.0, 12.0), (390.0, 12.0), (391.0, 6.0), (402.0, 6.0),
    (403.0, 0.0), (600.0, 0.0), (650.0, -4.0),
  ])
  expect lengths(ground)
    == "walkway 140, landing 60, ramp_up 120, landing 70, step 1, "
      + "short_flat 11, step 1, landing 60, walkway 77, landing 60, ramp_down 50"
}

test "a flat is a landing from exactly the entered length" {
  expect lengths(runs_of_1_in_12(60.0)) == "ramp_up 120, landing 60, ramp_up 120"
  expect lengths(runs_of_1_in_12(59.0)) == "ramp_up 120, short_flat 59, ramp_up 120"
  expect lengths(runs_of_1_in_12(59.0), limits: Limits { min_landing: 48 * inch })
    == "ramp_up 120, landing 59, ramp_up 120"
}

test "ground is a ramp only if it's steeper than the threshold" {
  expect lengths(surface([(0.0, 0.0), (100.0, 5.0)])) == "walkway 100"
  expect lengths(surface([(0.0, 0.0), (100.0, 5.1)])) == "ramp_up 100"
}

test "two short flats don't add up to a landing across a gentle ramp" {
  ground =
    surface([(0.0, 0.0), (60.0, 5.0), (95.0, 5.0), (125.0, 6.6), (160.0, 6.6), (220.0, 11.6)])
  expect lengths(ground) == "ramp_up 60, short_flat 35, ramp_up 30, short_flat 35, ramp_up 60"
}

test "a lip doesn't cut a ramp in two" {
  expect lengths(surface([(0.0, 0.0), (50.0, 4.0), (51.0, 3.0), (101.0, 7.0)])) == "ramp_up 101"
}

test "noise of a fifth of a millimeter doesn't move a corner" (seed: u32) {
  var noise = random.new(seed)
  points = runs_of_1_in_12(59.0).points
    .map(point => Point { ..point, height: point.height + noise.below(401) - 200 })
  ground = Profile.of(points) else panic("the stations haven't changed")
  expect lengths(ground) == "ramp_up 120, short_flat 59, ramp_up 120"
}

test "a bevel between a ramp and a short flat doesn't make up the flat's length" {
  ground = surface([(0.0, 0.0), (60.0, 5.0), (117.0, 5.0), (120.0, 6.5), (180.0, 11.5)])
  expect lengths(ground) == "ramp_up 60, short_flat 57, ramp_up 63"
}

test "the entered thresholds decide what's a ramp and what's a step" {
  ground = surface([(0.0, 0.0), (50.0, 2.0), (51.0, 3.0), (101.0, 5.0)])
  expect lengths(ground) == "walkway 101"
  expect lengths(ground, limits: Limits { ramp_above: 300, step_above: inch / 2 })
    == "ramp_up 50, step 1, ramp_up 50"
}

test "less than 2 ft between two landings is part of them" {
  expect lengths(runs_of_1_in_12(143.0)) == "ramp_up 120, landing 143, ramp_up 120"
  expect lengths(runs_of_1_in_12(144.0))
    == "ramp_up 120, landing 60, walkway 24, landing 60, ramp_up 120"
}

test "a face is a step once it's over 2 in" {
  for (height, wanted) in [(2.0, "walkway 61"), (2.01, "short_flat 30, step 1, short_flat 30")] {
    expect lengths(surface([(0.0, 0.0), (30.0, 0.0), (31.0, height), (61.0, height)])) == wanted
  }
}
