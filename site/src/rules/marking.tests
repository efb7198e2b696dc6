import ./layout { Layout }
import ./limits { Limits }
import ./streets { block, block_marks, crossing, feet, graded, marks_of, street }
import ./surfaces { inches, surface }

fn entered(
  before: [Mark],
  from: F64,
  to: F64,
  grade: Int? = none,
  replacing: Mark? = none,
) -> List<Mark> {
  ground = surface(block())
  entry = Entry { from: feet(from), to: feet(to), grade }
  enter(marks_of(before), entry, ground, Layout(ground, Limits {}).parts, replacing: replacing).all
}

test "ends that are typed near a ramp's go to them" {
  expect entered(entered([], 30.4, 129.5, grade: 700), 0.0, 16.6) == block_marks()
}

test "an end goes to the nearest end of a ramp within 6 in, or else to the nearest sample" {
  // The ramps run from 120 to 180 in, and from 190 to 250 in.
  ground = surface(graded([(10.0, 0.0), (5.0, 7.5), (10.0 / 12.0, 0.0), (5.0, 7.5), (10.0, 0.0)]))
  divided = Layout(ground, Limits {}).parts
  for (typed, wanted) in [
    (114.0, 120.0), (113.99, 114.0), (126.0, 120.0), (126.01, 126.0), (185.0, 180.0),
    (185.01, 190.0), (60.5, 60.0), (60.51, 61.0), (-1.0, 0.0), (371.0, 370.0),
  ] {
    expect moved(inches(typed), ground, divided) == inches(wanted)
  }
}

test "a mark that overlaps, runs backward, leaves the route or is too steep is refused" {
  expect entered(block_marks(), 15.0, 20.0) fails Refusal.overlaps(Mark { kind: :crossing, .. })
  expect entered(block_marks(), 26.0, 25.0) fails Refusal.backward
  expect entered(block_marks(), 135.0, 141.0) fails Refusal.outside
  expect entered([], -0.09, 5.0) fails Refusal.outside
  expect entered(block_marks(), 132.0, 138.0, grade: each(3100, 3001, -1)) fails Refusal.bad_grade
}

test "it's judged by where its ends have moved to" {
  expect entered([], 16.6, 17.4) fails Refusal.backward
  expect entered(block_marks(), 129.6, 140.08) == block_marks() + [crossing(130.0, 140.0)]
}

test "marks may touch, and a street may have a grade of 0 or 30%" {
  expect entered(block_marks(), 130.0, 140.0) == block_marks() + [crossing(130.0, 140.0)]
  expect entered(block_marks(), 17.0, 30.0, grade: 3000)[1] == street(17.0, 30.0, 30.0)
  expect entered([], 17.0, 30.0, grade: 0) == [street(17.0, 30.0, 0.0)]
}

test "an edited mark takes its own place, but not another's" {
  edited = block_marks()[1]
  expect entered(block_marks(), 30.0, 90.0, grade: 600, replacing: edited)
    == [crossing(0.0, 17.0), street(30.0, 90.0, 6.0)]
  expect entered(block_marks(), 10.0, 90.0, replacing: edited) fails Refusal.overlaps(_)
}

test "an end that wasn't edited stays where it is" {
  edited = crossing(16.75, 24.25)
  expect entered([edited], 16.75, 24.4, replacing: edited) == [crossing(16.75, 24.0)]
  expect entered([edited], 16.6, 24.25, replacing: edited) == [crossing(17.0, 24.25)]
}
