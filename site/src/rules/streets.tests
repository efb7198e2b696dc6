// Routes and marks that the tests of marks share. Lengths are in feet, and slopes in percent.
import ./geometry { Span, inch }
import ./marks { Mark, Marks, StreetGrade }
import ./surfaces { inches, route_of, surface }

pub fn feet(count: F64) -> Int { inches(12.0 * count) }

pub fn stretch(from: F64, to: F64) -> Span { Span { from: feet(from), to: feet(to) } }

// The corners, in inches, of a route that's made of these lengths and slopes.
pub fn graded(stretches: [(F64, F64)]) -> List<(F64, F64)> {
  route_of(stretches.map(((length, slope)) => (12.0 * length, 0.12 * length * slope)))
}

// A street and its gutter, a curb ramp, a flat, a hill, and level ground.
pub fn block(gutter: F64 = -4.0, flat: F64 = 6.0, hill: F64 = 7.0) -> List<(F64, F64)> {
  graded([(15.0, -2.0), (2.0, gutter), (7.0, 7.5), (flat, 1.0), (100.0, hill), (10.0, 0.0)])
}

// A block with a tighter corner. Its flat is in inches.
pub fn corner(ramp: F64 = 7.0, flat: F64 = 54.0, tilt: F64 = 1.0) -> List<(F64, F64)> {
  graded([(15.0, -2.0), (2.0, -4.0), (ramp, 7.5), (flat / 12.0, tilt), (100.0, 7.0), (10.0, 0.0)])
}

pub fn corner_marks(ramp: F64 = 7.0, flat: F64 = 54.0, crossed: F64 = 17.0) -> List<Mark> {
  hill = 17.0 + ramp + flat / 12.0
  [crossing(0.0, crossed), street(hill, hill + 100.0, 7.0)]
}

// The same route, with a lip of so many inches just after each of these stations.
pub fn with_lips(corners: [(F64, F64)], lips: [(F64, F64)]) -> List<(F64, F64)> {
  surface(corners).points.map(point => {
    lifted = lips.filter(lip => feet(lip.0) < point.station).sum(lip => lip.1)
    (F64(point.station) / F64(inch), F64(point.height) / F64(inch) + lifted)
  })
}

pub fn crossing(from: F64, to: F64) -> Mark { Mark { kind: :crossing, span: stretch(from, to) } }

pub fn street(from: F64, to: F64, percent: F64) -> Mark {
  hundredths = (percent * 100.0).round().to_int() else panic("that's a small number")
  grade = StreetGrade.of(hundredths) else panic("a street may have that grade")
  Mark { kind: :street(grade), span: stretch(from, to) }
}

pub fn marks_of(all: [Mark]) -> Marks {
  var made = Marks()
  for mark in all {
    made = made.with_mark(mark) catch _ { panic("they don't overlap") }
  }

  made
}

pub fn block_marks(grade: F64 = 7.0) -> List<Mark> {
  [crossing(0.0, 17.0), street(30.0, 130.0, grade)]
}
