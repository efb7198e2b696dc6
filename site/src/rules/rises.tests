import ./answers { listed }
import ./streets { block, block_marks, crossing, graded, street }

const runs_4_ft_apart = graded([(10.0, 0.0), (20.0, 7.5), (4.0, 0.0), (20.0, 7.5), (10.0, 0.0)])

test "the block is cited without its marks, and passes with them" {
  expect listed(block(), []) == [
    "Landing not level, 15.00 to 17.00, 4.00%, at most 2.08%",
    "Ramp rises too far, 30.00 to 130.00, 84.00 in, at most 30 in",
  ]
  expect listed(block(), block_marks()).is_empty()
  expect listed(block(hill: 10.0), block_marks(grade: 10.0)).is_empty()
}

test "a rise is listed from the ramp's first unmarked ground to its last" {
  expect listed(block(), [crossing(0.0, 17.0), street(30.0, 90.0, 7.0)])
    == ["Ramp rises too far, 90.00 to 130.00, 33.60 in, at most 30 in"]
  expect listed(block(), [crossing(0.0, 17.0), street(70.0, 100.0, 7.0), street(100.0, 140.0, 8.0)])
    == ["Ramp rises too far, 30.00 to 70.00, 33.60 in, at most 30 in"]
}

test "a mark doesn't reset the rise, however long it is" {
  expect listed(runs_4_ft_apart, [crossing(30.0, 34.0)])
    == ["Ramp rises too far, 10.00 to 54.00, 36.00 in, at most 30 in"]
  expect listed(block(), [crossing(0.0, 17.0), street(50.0, 110.0, 7.0)])
    == ["Ramp rises too far, 30.00 to 130.00, 33.60 in, at most 30 in"]
}

test "marked ground counts as level" {
  expect listed(runs_4_ft_apart, [street(30.0, 36.0, 7.5)]) == [
    "Ramp rises too far, 10.00 to 54.00, 34.20 in, at most 30 in",
    "Landing too short, 30.00 to 34.00, 48.00 in, at least 60 in",
  ]
}

test "so a marked fall takes nothing off the rise" {
  route = graded([(10.0, 0.0), (20.0, 7.5), (20.0, -7.5), (20.0, 7.5), (10.0, 0.0)])
  expect listed(route, [street(30.0, 50.0, 7.5)]).filter(row => row.starts_with("Ramp"))
    == ["Ramp rises too far, 10.00 to 70.00, 36.00 in, at most 30 in"]
}

test "a flat that's long enough resets it, marked or not" {
  route = graded([(10.0, 0.0), (20.0, 7.5), (5.0, 0.0), (20.0, 7.5), (10.0, 0.0)])
  expect listed(route, [each(crossing(30.0, 35.0), street(30.0, 35.0, 0.0))]).is_empty()
}
