// Dips in ramps and hills.
import ./streets { described, graded, listed, street }

// A slope from 10 to 30 ft, with a V-shaped hollow from 19.5 to 20.5 ft.
fn hollowed(percent: F64, depth: F64) -> List<(F64, F64)> {
  side = 100.0 * depth / 6.0
  graded([
    (10.0, 0.0),
    (9.5, percent),
    (0.5, percent - side),
    (0.5, percent + side),
    (9.5, percent),
    (10.0, 0.0),
  ])
}

test "a hollow in a slope is a hollow, marked or not, and from either end" {
  route = hollowed(each(7.0, -7.0), 0.75)
  expect listed(route, [street(10.0, 30.0, 7.0)])
    == ["Hollow, 19.50 to 20.50, 0.75 in, at most 0.25 in"]
  expect listed(route, []) == ["Hollow, 19.50 to 20.50, 0.75 in, at most 0.25 in"]
  expect described(hollowed(7.0, 0.75), [])
    == "walkway 5, landing 10, ramp_up 30, landing 35, walkway 40"
  expect listed(hollowed(10.0, 1.0), [street(10.0, 30.0, 10.0)])
    == ["Hollow, 19.50 to 20.50, 1.00 in, at most 0.25 in"]
}

test "one that's within the limit has no finding" {
  expect listed(hollowed(7.0, each(0.2, 0.25)), []).is_empty()
}

test "a level spot that doesn't come back to the slope's line is still a short landing" {
  expect listed(graded([(10.0, 0.0), (10.0, 7.0), (1.0, 0.0), (10.0, 7.0), (10.0, 0.0)]), [])
    == ["Landing too short, 20.00 to 21.00, 12.00 in, at least 60 in"]
}
