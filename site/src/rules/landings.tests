import ./answers { listed }
import ./geometry { inch }
import ./marks { Mark }
import ./streets { block, crossing, graded, street }

// The findings on the block's landings.
fn of_landings(corners: [(F64, F64)], all: [Mark], entered: Limits = Limits {}) -> List<Text> {
  listed(corners, all, entered: entered).filter(row => row.starts_with("Landing"))
}

const sloped_gutter = "Landing not level, 15.00 to 17.00, 4.00%, at most 2.08%"

test "a curb ramp needs no landing if a crossing begins less than 60 in from it" {
  expect of_landings(block(), [crossing(0.0, each(17.0, 16.0, 12.0 + 1.0 / 12.0))]).is_empty()
  expect of_landings(block(), [crossing(0.0, 12.0)]) == [sloped_gutter]
  expect of_landings(block(), []) == [sloped_gutter]
}

test "nor does one that goes down to the crossing" {
  down = graded([(10.0, 0.0), (7.0, -7.5), (2.0, 4.0), (15.0, 2.0)])
  expect listed(down, [crossing(each(17.0, 22.0 - 1.0 / 12.0), 34.0)]).is_empty()
  expect listed(down, [crossing(22.0, 34.0)])
    == ["Landing not level, 17.00 to 19.00, 4.00%, at most 2.08%"]
}

test "a needed landing is judged even inside a mark" {
  expect of_landings(block(), [street(0.0, 17.0, 7.0)]) == [sloped_gutter]
  expect of_landings(block(flat: 3.0), [crossing(0.0, 17.0), street(each(27.0, 24.0), 127.0, 7.0)])
    == ["Landing too short, 24.00 to 27.00, 36.00 in, at least 48 in"]
}

test "a ramp needs no landing at an end that's marked, but still does at the other" {
  hill = graded([(10.0, 4.0), (20.0, 7.0), (10.0, 3.0)])
  expect listed(hill, [street(10.0, 30.0, 7.0)]).is_empty()
  expect listed(hill, [street(10.0, 29.0, 7.0)])
    == ["Landing not level, 30.00 to 35.00, 3.00%, at most 2.08%"]
  expect listed(hill, [street(11.0, 30.0, 7.0)])
    == ["Landing not level, 5.00 to 10.00, 4.00%, at most 2.08%"]
}

test "a landing that just one side needs is only the required length, with any straightedge" {
  long = Limits { straightedge: each(24, 120) * inch }
  route = graded([(10.0, 7.5), (5.0, 1.0), (4.0, 4.5), (10.0, 7.5)])
  expect of_landings(route, [street(19.0, 29.0, 7.5)], entered: long).is_empty()
  expect of_landings(route, [street(0.0, 10.0, 7.5)], entered: long).size == 1
}

test "a crossing excuses a short flat from its far end, but not from beyond it" {
  route = graded([(10.0, 7.5), (3.0, 0.0), (10.0, 7.5)])
  expect of_landings(route, [each(crossing(13.0, 23.0), crossing(0.0, 10.0))]).is_empty()
  expect of_landings(route, [each(crossing(13.5, 23.0), street(13.0, 23.0, 7.5))])
    == ["Landing too short, 10.00 to 13.00, 36.00 in, at least 60 in"]
}

test "a step needs its landing along a street, but not beside a crossing or in one" {
  curb = [(0.0, 0.0), (120.0, -3.6), (121.0, 2.4), (240.0, 2.4)]
  expect of_landings(curb, [street(0.0, 20.0, 5.0)])
    == ["Landing not level, 5.00 to 10.00, 3.00%, at most 2.08%"]
  expect of_landings(curb, [crossing(0.0, each(10.0, 20.0))]).is_empty()
}

test "a short flat between a step and a marked hill is too short for the step" {
  route = [(0.0, 0.0), (120.0, 9.0), (156.0, 9.0), (157.0, 15.0), (240.0, 15.0)]
  expect of_landings(route, [street(0.0, 10.0, 7.5)])
    == ["Landing too short, 10.00 to 13.00, 36.00 in, at least 60 in"]
}

test "a flat at the route's end is judged for level only if it's long enough to be a landing" {
  expect listed(graded([(10.0, 0.0), (20.0, 8.0), (50.0 / 12.0, 4.5)]), []).is_empty()
  expect listed(graded([(10.0, 0.0), (20.0, 8.0), (5.0, 4.5)]), [])
    == ["Landing not level, 30.00 to 35.00, 4.50%, at most 2.08%"]
}

test "a ramp up that meets a ramp down is cited for a landing only if there's a flat between" {
  expect listed(graded([(10.0, 0.0), (25.0, 8.0), (25.0, -8.0), (10.0, 0.0)]), []).is_empty()
  expect listed(graded([(10.0, 0.0), (25.0, 8.0), (1.0, 0.0), (25.0, -8.0), (10.0, 0.0)]), [])
    == ["Landing too short, 35.00 to 36.00, 12.00 in, at least 60 in"]
}
