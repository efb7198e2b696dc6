// The gap at the foot of a ramp that has warning domes. Lengths are in inches.
import ./findings { Finding, Kind }
import ./inspection { inspect }
import ./limits { Limits }
import ./marks { Mark }
import ./profile { Profile }
import ./reading { read_all }
import ./streets { crossing, graded, marks_of }
import ./surfaces { Flaw, flawed, inches, raised, span, surface, surveyed }

const to_the_millimeter = Flaw.rounded(1.0 / 25.4)

fn found(ground: Profile, all: [Mark] = [], entered: Limits = Limits {}) -> List<Finding> {
  inspect(ground, read_all(ground, entered.straightedge), entered, marks: marks_of(all)).findings
}

// Its foot is at 204 in, where the crossing ends.
fn curb_ramp(spacing: F64) -> Profile {
  surveyed(graded([(15.0, -2.0), (2.0, -4.0), (7.0, 7.5), (10.0, 1.0)]), [spacing], :exact)
}

// The heights have to be 1/2 in apart.
fn domed_and_rounded(ground: Profile, from: F64 = 204.0) -> Profile {
  flawed(raised(ground, span(from, from + 24.0), [0.0, 0.0, 0.2, 0.2]), to_the_millimeter)
}

// Cuts a V into the ground.
fn hollowed(ground: Profile, from: F64, to: F64, depth: F64) -> Profile {
  cut = span(from, to)
  ground.moved_by(ground.points.map(point => {
    inside = max(min(point.station - cut.from, cut.to - point.station), 0)
    -2 * inches(depth) * inside / cut.length()
  }))
}

fn from_other_end(ground: Profile) -> Profile {
  var points = copy ground.reversed().points
  for edit point in points { point.station += ground.span().to }
  Profile.of(points) else panic("they're in order")
}

test "a sound curb ramp with domes has no finding on rounded heights, from either end" {
  ground = domed_and_rounded(curb_ramp(0.5))
  expect found(ground, all: [crossing(0.0, 17.0)]) == []
  expect found(from_other_end(ground), all: [crossing(17.0, 34.0)]) == []
}

test "nor on scattered heights, with the domes at its foot or just above" {
  from = each(204.0, 210.0)
  domed = raised(curb_ramp(1.0), span(from, from + 24.0), [0.0, 0.2])
  expect found(flawed(domed, :added([-0.02, 0.0, 0.02])), all: [crossing(0.0, 17.0)]) == []
}

test "a hollow in its gutter is still cited" {
  ground = domed_and_rounded(hollowed(curb_ramp(0.5), 192.0, 202.0, 0.6))
  findings = found(ground, all: [crossing(0.0, 17.0)]).sorted_by(one => one.kind.name)
  expect findings.map(one => one.kind) == [Kind.hollow, :steep_crossing]
  expect findings[0].span.has(inches(197.0))
}

test "a hollow further up is the only finding" {
  ground = domed_and_rounded(hollowed(curb_ramp(0.5), 258.0, 270.0, 0.4))
  findings = found(ground, all: [crossing(0.0, 17.0)])
  expect findings.map(one => one.kind) == [Kind.hollow]
  expect findings[0].span.has(inches(264.0)) and inches(0.425) <= findings[0].worst < inches(0.435)
}

// Two ramps of 21 in, with domes at the foot of the second.
fn two_ramps(flat: F64) -> Profile {
  corners = graded([(10.0, 0.0), (25.0, 7.0), (flat / 12.0, 1.0), (25.0, 7.0), (10.0, 0.0)])
  domed_and_rounded(surveyed(corners, [0.5], :exact), from: 420.0 + flat)
}

test "a short flat below domes still doesn't reset the rise, and a long one does" {
  findings = found(two_ramps(58.0)).sorted_by(one => one.span.from)
  expect findings.map(one => one.kind) == [Kind.tall_ramp, :short_landing]
  expect inches(42.55) <= findings[0].worst < inches(42.65)
  expect found(two_ramps(66.0)) == []
}
