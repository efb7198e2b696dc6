import ./answers { described }
import ./geometry { inch }
import ./layout { Layout }
import ./streets { block, block_marks, crossing, graded, street }
import ./surfaces { rough }

test "marked ground goes by its mark's name, and a landing that isn't needed is walkway" {
  expect described(block(), block_marks())
    == "crossing 17, ramp_up 24, landing 28, walkway 30, street 130, walkway 140"
  expect described(block(), [crossing(0.0, 16.0), street(40.0, 90.0, 7.0)])
    == "crossing 16, walkway 17, ramp_up 24, landing 30, ramp_up 40, street 90, ramp_up 130, "
      + "landing 135, walkway 140"
}

test "marks that touch are two parts" {
  expect described(graded([(30.0, 7.0)]), [street(0.0, 10.0, 7.0), street(10.0, 30.0, 7.0)])
    == "street 10, street 30"
}

test "a needed landing keeps its name inside a mark, even if it's too short" {
  expect described(block(), [street(24.0, 140.0, 7.0)])
    == "walkway 12, landing 17, ramp_up 24, landing 29, street 140"
  expect described(block(flat: 3.0), [crossing(0.0, 17.0), street(24.0, 127.0, 7.0)])
    == "crossing 17, ramp_up 24, short_flat 27, street 127, walkway 137"
}

test "so does a step" {
  curb = [(0.0, 0.0), (120.0, 0.0), (121.0, 6.0), (240.0, 6.0)]
  expect described(curb, [crossing(0.0, 20.0)]) == "crossing 10, step 10'1, crossing 20"
  expect described(curb, [street(0.0, 20.0, 2.0)])
    == "street 5, landing 10, step 10'1, landing 15'1, street 20"
}

test "with no marks, the parts are as they were found" (moves: [(u8, i8)]) {
  entered = Limits { min_landing: each(4, 60) * inch }
  found = Layout(rough(moves), entered).parts
  expect named_parts(found, Marks(), entered) == found
}
