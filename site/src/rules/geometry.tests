fn line(run: Int, rise: Int) -> Line {
  Line { left: Point { station: 0, height: 0 }, right: Point { station: run, height: rise } }
}

test "a slope is rounded to a hundredth of a percent, the same way up as down" {
  expect line(12, 1).slope() == 833 and line(12, -1).slope() == -833
  expect line(15, 1).slope() == 667 and line(15, -1).slope() == -667
}

test "heights and clearances are rounded up" {
  expect line(3, 10).point_at(1).height == 4
  expect line(3, -10).point_at(1).height == -3
  expect line(3, 10).clearance(Point { station: 1, height: 1 }) == 3
}
