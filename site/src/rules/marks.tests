import ./answers { listed }
import ./geometry { inch }
import ./streets { crossing, feet, graded, marks_of, street, stretch }

test "a station belongs to the mark that it's in, ends included, and to the later of two" {
  (first, second) = (crossing(2.0, 4.0), street(4.0, 6.0, 7.0))
  both = marks_of([second, first])
  expect [feet(2.0) - 1, feet(2.0), feet(4.0) - 1, feet(4.0), feet(6.0), feet(6.0) + 1].map(
    station => both.at(station)
  ) == [none, first, first, second, second, none]
}

test "a span is allowed the greatest limit along it, but not one that it only touches" {
  three = marks_of([crossing(2.0, 4.0), street(4.0, 6.0, 7.0), street(8.0, 10.0, 12.0)])
  for (from, to, wanted) in [
    (2.0, 4.0, 500), (1.9, 4.0, 833), (2.0, 4.1, 700), (5.0, 8.0, 833), (5.0, 8.1, 1200),
  ] {
    expect three.steepest_along(stretch(from, to), Limits {}) == wanted
  }
}

fn hill(slope: F64) -> List<(F64, F64)> { graded([(10.0, 0.0), (20.0, slope), (10.0, 0.0)]) }

test "along a street, the limit is the greater of its grade and the ramp threshold" {
  expect listed(hill(10.0), [street(10.0, 30.0, 10.0)]).is_empty()
  expect listed(hill(7.0), [street(10.0, 30.0, 6.0)])
    == ["Steeper than the street, 10.00 to 30.00, 7.00%, at most 6%"]
  expect listed(hill(7.0), [street(10.0, 30.0, 3.0)], entered: Limits { ramp_above: 550 })
    == ["Steeper than the street, 10.00 to 30.00, 7.00%, at most 5.5%"]
}

test "a crossing has its own limit, even where it's no ramp" {
  expect listed(hill(4.0), [crossing(10.0, 30.0)]).is_empty()
  expect listed(hill(4.0), [crossing(10.0, 30.0)], entered: Limits { max_crossing_slope: 300 })
    == ["Crossing too steep, 10.00 to 30.00, 4.00%, at most 3%"]
}

test "a finding along two streets shows the limit at its worst reading, the lower on a tie" {
  (first, second) = each((6.0, 7.0), (7.0, 6.0))
  both = [street(10.0, 20.0, first), street(20.0, 30.0, second)]
  expect listed(hill(7.5), both) == ["Steeper than the street, 10.00 to 30.00, 7.50%, at most 6%"]

  steeper = graded([(10.0, 0.0), (14.0, 7.5), (6.0, 8.0), (10.0, 0.0)])
  expect listed(steeper, both)
    == ["Steeper than the street, 10.00 to 30.00, 8.00%, at most {second.to_fixed(0)}%"]
}

test "a position that's partly on a mark fails as the ground under its middle" {
  expect listed(hill(9.0), [crossing(20.0, 25.0)]) == [
    "Slope too steep, 9.92 to 20.92, 9.00%, at most 8.33%",
    "Crossing too steep, 19.00 to 26.00, 9.00%, at most 5%",
    "Slope too steep, 24.08 to 30.00, 9.00%, at most 8.33%",
  ]
}

test "so does a ramp that's judged from end to end, which has the greatest limit along it" {
  (short, long) =
    (graded([(20.0, 0.0), (4.0, 9.0), (20.0, 0.0)]), Limits { straightedge: 120 * inch })
  expect listed(short, [street(20.0, 24.0, 7.0)], entered: long)
    == ["Steeper than the street, 20.00 to 24.00, 9.00%, at most 7%"]
  expect listed(short, [street(20.0, 22.0, 7.0), crossing(22.0, 24.0)], entered: long)
    == ["Crossing too steep, 20.00 to 24.00, 9.00%, at most 5%"]
  expect listed(short, [street(23.0, 24.0, 9.0)], entered: long).is_empty()
}
