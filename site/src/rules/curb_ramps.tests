// The landings of curb ramps.
import ./answers { described, listed }
import ./geometry { inch }
import ./limits { Limits }
import ./streets { corner, corner_marks, crossing, graded, street }

fn curb_limit(length: Int) -> Limits { Limits { min_curb_landing: length * inch } }

const short_of_60 = "Landing too short, 24.00 to 28.50, 54.00 in, at least 60 in"

test "a curb ramp's landing need only be 48 in, and the rest of its flat is walkway" {
  expect listed(corner(), corner_marks()).is_empty()
  expect described(corner(), corner_marks())
    == "crossing 17, ramp_up 24, landing 28, walkway 28'6, street 128'6, walkway 138'6"
}

test "it's the same from the other end" {
  back = graded([(10.0, 0.0), (100.0, -7.0), (4.5, -1.0), (7.0, -7.5), (2.0, 4.0), (15.0, 2.0)])
  all = [street(10.0, 110.0, 7.0), crossing(121.5, 138.5)]
  expect listed(back, all).is_empty()
  expect described(back, all)
    == "walkway 10, street 110, walkway 110'6, landing 114'6, ramp_down 121'6, crossing 138'6"
  expect listed(back, [all[0], crossing(126.5 - 1.0 / 12.0, 138.5)]).is_empty()
  expect listed(back, [all[0], crossing(126.5, 138.5)])[0]
    == "Landing too short, 110.00 to 114.50, 54.00 in, at least 60 in"
}

test "a flat that's shorter than its limit is cited with that limit" {
  expect listed(corner(flat: 48.0), corner_marks(flat: 48.0)).is_empty()
  (route, all) = (corner(flat: 47.0), corner_marks(flat: 47.0))
  expect listed(route, all) == ["Landing too short, 24.00 to 27.92, 47.00 in, at least 48 in"]
  expect listed(route, all, entered: curb_limit(36)).is_empty()
  expect described(route, all, entered: curb_limit(36)).contains("24, landing 27, walkway 27'11,")
  expect listed(corner(), corner_marks(), entered: curb_limit(60)) == [short_of_60]
}

test "the landing is judged for level, with any straightedge" {
  entered = Limits { straightedge: each(24, 48, 72) * inch }
  expect listed(corner(tilt: 3.0), corner_marks(), entered: entered)
    == ["Landing not level, 24.00 to 28.00, 3.00%, at most 2.08%"]
}

test "the ground beyond it isn't" {
  route = graded([(15.0, -2.0), (2.0, -4.0), (7.0, 7.5), (4.0, 1.0), (100.0, 4.0)])
  all = [crossing(0.0, 17.0)]
  expect listed(route, all).is_empty()
  expect described(route, all) == "crossing 17, ramp_up 24, landing 28, walkway 128"
  expect listed(route, all, entered: curb_limit(60))
    == ["Landing not level, 26.75 to 29.00, 2.50%, at most 2.08%"]
}

test "a curb ramp is at most 15 ft long" {
  expect listed(corner(ramp: 15.0), corner_marks(ramp: 15.0)).is_empty()
  expect listed(corner(ramp: 16.0), corner_marks(ramp: 16.0))
    == ["Landing too short, 33.00 to 37.50, 54.00 in, at least 60 in"]
}

test "a steep street that it runs on from counts toward those 15 ft" {
  rows = [13.0, 13.5].map(ramp => {
    route = graded([(10.0, 0.0), (2.0, 5.5), (ramp, 8.0), (4.5, 1.0), (10.0, 7.0), (10.0, 0.0)])
    listed(route, [crossing(0.0, 12.0), street(16.5 + ramp, 26.5 + ramp, 7.0)])
  })

  // The straightedge already reads 5.04% with 2 in of it on the level.
  steep = "Crossing too steep, 9.83 to 12.00, 5.50%, at most 5%"
  expect rows[0] == [steep]
  expect rows[1] == [steep, "Landing too short, 25.50 to 30.00, 54.00 in, at least 60 in"]
}

test "its crossing covers or touches its end, or is less than 60 in of flat away" {
  hill = street(28.5, 128.5, 7.0)
  near = each(crossing(0.0, 13.0), crossing(0.0, 20.0), crossing(17.0, 20.0))
  expect described(corner(), [near, hill]).contains("24, landing 28, walkway")
  expect listed(corner(), [crossing(18.0, 20.0), hill]).has(short_of_60)
  expect listed(corner(), corner_marks(crossed: 13.0)).is_empty()
  for all in [corner_marks(crossed: 12.0), [hill]] {
    expect listed(corner(), all)
      == ["Landing not level, 15.00 to 17.00, 4.00%, at most 2.08%", short_of_60]
  }

  expect listed(corner(), [street(0.0, 17.0, 5.0), hill]).has(short_of_60)
}

test "a crossing beyond a step or another slope makes no curb ramp, and a step is never one" {
  step = (1.0 / 12.0, 600.0)
  rest = [(7.0, 7.5), (4.5, 1.0), (20.0, 7.0)]
  for (lead, crossed, is_short) in [
    ([(16.0 - step.0, 0.0), step, (1.0, 0.0)][..], 16.0 - step.0, true),
    ([(16.0 - step.0, 0.0), step, (1.0, 0.0)][..], 16.0, false),
    ([(16.0, 0.0), (1.0, -8.0)][..], 16.0, true),
  ] {
    all = [crossing(0.0, crossed), street(28.5, 48.5, 7.0)]
    expect listed(graded(lead + rest), all).has(short_of_60) == is_short
  }

  curb = graded([(24.0 - step.0, 0.0), step, (4.5, 1.0), (20.0, 7.0)])
  expect listed(curb, [crossing(0.0, 24.0), street(28.5, 48.5, 7.0)]).has(short_of_60)
}

// Two ramps of 6 ft, with a flat of so many inches between them.
fn island(flat: F64) -> List<(F64, F64)> {
  graded([(10.0, 0.0), (6.0, 7.5), (flat / 12.0, 0.0), (6.0, -7.5), (10.0, 0.0)])
}

test "a flat that needs a landing at both ends meets the greater of their limits" {
  (first, second) = (crossing(0.0, 10.0), crossing(26.5, 36.5))
  expect listed(island(54.0), [first, second]).is_empty()
  expect described(island(54.0), [first, second])
    == "crossing 10, ramp_up 16, landing 20'6, ramp_down 26'6, crossing 36'6"
  expect listed(island(54.0), [each(first, second)])
    == ["Landing too short, 16.00 to 20.50, 54.00 in, at least 60 in"]
}

test "what's left of a flat is walkway from 2 ft up, between landings or at the route's end" {
  first = crossing(0.0, 10.0)
  expect described(island(119.0), [first, crossing(32.0, 41.0)]).contains("16, landing 25'11, ramp")
  expect described(island(120.0), [first, crossing(32.0, 41.0)])
    .contains("16, landing 20, walkway 22, landing 26, ramp")
  expect described(island(132.0), [first]).contains("16, landing 20, walkway 22, landing 27, ramp")
  for (flat, ending) in [
    (47.0, "short_flat 19'11"),
    (48.0, "landing 20"),
    (71.0, "landing 21'11"),
    (72.0, "landing 20, walkway 22"),
  ] {
    route = graded([(10.0, 0.0), (6.0, 7.5), (flat / 12.0, 0.0)])
    expect described(route, [first]) == "crossing 10, ramp_up 16, {ending}"
    expect listed(route, [first]).is_empty()
  }
}

test "a curb ramp is held to its own limit even if that's the greater" {
  first = crossing(0.0, 10.0)
  expect listed(island(150.0), [first], entered: curb_limit(151))
    == ["Landing too short, 16.00 to 28.50, 150.00 in, at least 151 in"]
  expect described(island(150.0), [first], entered: curb_limit(151))
    .contains("16, short_flat 28'6, ramp")
  expect described(island(240.0), [first], entered: curb_limit(96))
    .contains("16, landing 24, walkway 31, landing 36, ramp")
}

// A curb ramp that rises 9 in, a flat of so many inches, and a ramp that rises 27 in.
fn climb(flat: F64) -> List<(F64, F64)> {
  graded([(10.0, 0.0), (10.0, 7.5), (flat / 12.0, 0.0), (30.0, 7.5), (10.0, 0.0)])
}

test "a landing that only meets a curb ramp's limit doesn't reset the rise" {
  all = [crossing(0.0, 10.0), street(24.5, 25.5, 7.5)]
  expect described(climb(54.0), all).contains("ramp_up 20, landing 24, walkway 24'6")
  expect listed(climb(54.0), all) == ["Ramp rises too far, 10.00 to 54.50, 35.10 in, at most 30 in"]
  expect listed(climb(60.0), [all[0], street(25.0, 26.0, 7.5)]).is_empty()
}

test "nor does a flat that misses a curb ramp's limit, however long it is" {
  all = [crossing(0.0, 10.0)]
  expect listed(climb(72.0), all, entered: curb_limit(72)).is_empty()
  expect listed(climb(66.0), all, entered: curb_limit(72)) == [
    "Ramp rises too far, 10.00 to 55.50, 36.00 in, at most 30 in",
    "Landing too short, 20.00 to 25.50, 66.00 in, at least 72 in",
  ]
  expect listed(climb(150.0), all, entered: curb_limit(151))[0]
    == "Ramp rises too far, 10.00 to 62.50, 36.00 in, at most 30 in"
}
