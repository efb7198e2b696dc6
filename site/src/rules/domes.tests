// Warning domes. Lengths are in inches.
import ./findings { Kind }
import ./geometry { Point, Span, inch }
import ./inspection { inspect }
import ./limits { Limits }
import ./marks { Marks }
import ./naming { named_parts }
import ./profile { Profile }
import ./reading { read_all }
import ./streets { corner, corner_marks, marks_of }
import ./surfaces { inches, span, surface, surveyed }

// Adds some heights, in turn and over again, to the samples along a span.
fn raised(ground: Profile, along: Span, in_turn: [F64]) -> Profile {
  var points = copy ground.points, count = 0
  for edit point in points {
    if not along.has(point.station) { continue }
    point.height += inches(in_turn[count % in_turn.size])
    count += 1
  }

  Profile.of(points) else panic("the stations haven't changed")
}

fn found(ground: Profile, entered: Limits = Limits {}) -> List<(Kind, Span, Int)> {
  inspect(ground, read_all(ground, entered.straightedge), entered).findings
    .map(one => (one.kind, one.span, one.worst))
}

fn level_with_domes() -> Profile {
  level = surveyed([(0.0, 0.0), (264.0, 0.0)], [0.5], :exact)
  raised(level, span(120.0, 144.0), [0.0, 0.0, 0.2, 0.1])
}

test "domes that are no taller than the lip limit have no finding" {
  expect found(level_with_domes()).is_empty()
  expect found(level_with_domes(), entered: Limits { max_lip: inches(0.2) }).is_empty()
}

test "taller ones are cited at their height" {
  lips = found(level_with_domes(), entered: Limits { max_lip: inches(0.125) })
  expect not lips.is_empty()
  expect lips.all(one => one.0 == :lip and inches(0.199) < one.2 <= inches(0.2))
}

test "a lip beside them is still cited" {
  expect found(raised(level_with_domes(), span(114.5, 264.0), [0.5]))
    == [(:lip, span(114.0, 114.5), inches(0.5))]
}

test "a sound curb ramp with domes has no finding, and keeps its parts" {
  ground = raised(surface(corner()), span(204.0, 228.0), [0.0, 0.1, 0.2, 0.0, 0.2])
  (all, entered) = (marks_of(corner_marks()), Limits {})
  report = inspect(ground, read_all(ground, entered.straightedge), entered, marks: all)
  expect report.findings.is_empty()
  expect named_parts(report.layout.parts, all, entered)[1..3].map(part => (part.kind, part.span))
    == [(:ramp_up, span(204.0, 288.0)), (:landing, span(288.0, 336.0))]
}
