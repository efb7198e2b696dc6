// Whole routes, inspected from heights that are rounded or scattered.
import random
import ./answers { found, inspected, kinds_of_parts }
import ./findings { Kind }
import ./geometry { Span, inch }
import ./inspection { Inspection }
import ./layout { Layout }
import ./limits { Limits }
import ./lots {
  any_flaw, any_route_of, any_run, any_spacings, any_survey, any_two_runs, between, one_of,
}
import ./parts { PartKind }
import ./scatter { is_uneven_near }
import ./surfaces { Flaw, inches, span, surveyed, two_runs }

fn is_near(length: Int, wanted: F64, within: F64) -> Bool {
  (length - inches(wanted)).abs() <= inches(within)
}

fn spans_of(report: Inspection, kind: PartKind) -> List<Span> {
  report.layout.parts.filter(part => part.kind == kind).map(part => part.span)
}

fn expect_short_landing(flat: F64, spacing: F64, flaw: Flaw) {
  findings = found(surveyed(two_runs(flat), [spacing], flaw))
  expect findings.map(finding => finding.kind) == [Kind.tall_ramp, :short_landing]
  expect is_near(findings[0].worst, 36.0, 0.25) and is_near(findings[1].worst, flat, 3.0)
}

test "rounding doesn't hide two runs and the short flat between them" {
  expect_short_landing(48.0, 0.5, :rounded(0.1))
}

test "scatter doesn't hide two runs and the short flat between them" {
  expect_short_landing(48.0, 1.0, :added([0.0, 0.04, 0.0, -0.04]))
}

test "scatter doesn't make ramps of the level ground beside a sound run" {
  corners = [(0.0, 0.0), (100.0, 0.0), (340.0, 18.0), (440.0, 18.0)]
  report = inspected(surveyed(corners, [1.0], :added([0.04, -0.04, 0.04, -0.04, 0.0])))
  expect report.findings.is_empty()
  ramps = spans_of(report, :ramp_up)
  expect ramps.size == 1 and is_near(ramps[0].from, 100.0, 3.0) and is_near(ramps[0].to, 340.0, 3.0)
}

test "on rounded heights, a landing resets the rise" {
  report = inspected(surveyed(two_runs(72.0), [0.5], :rounded(0.1)))
  expect report.findings.is_empty()
  expect kinds_of_parts(report) == "walkway landing ramp_up landing ramp_up landing walkway"
  expect report.layout.ramps.map(ramp => is_near(ramp.rise, 18.0, 0.25)) == [true, true]
}

test "on rounded heights, a lip is still found" {
  corners = [(0.0, 0.0), (50.0, 0.0), (50.5, 0.5), (150.0, 0.5), (390.0, 18.5), (490.0, 18.5)]
  report = inspected(surveyed(corners, [0.5], :rounded(0.1)))
  expect spans_of(report, :ramp_up).size == 1
  expect report.findings.map(one => (one.kind, one.span, one.worst))
    == [(:lip, span(50.0, 50.5), inch / 2)]
}

test "rounding doesn't make a landing of a flat that's 4 in too short" {
  expect_short_landing(56.0, 1.0, :rounded(0.12))
}

test "scatter doesn't make a landing of a flat that's 4 in too short" {
  expect_short_landing(56.0, 1.0, :added([0.04, 0.04, 0.0, -0.04, -0.04, 0.0]))
}

test "on exact heights, a flat is measured to the inch" {
  expect found(surveyed(two_runs(60.0), [1.0], :exact)).is_empty()
  findings = found(surveyed(two_runs(59.0), [1.0], :exact))
  expect findings.map(one => (one.kind, one.worst))
    == [(:tall_ramp, 36 * inch), (:short_landing, 59 * inch)]
}

test "scatter doesn't carry a ramp on past the step at its top" {
  corners = [(0.0, 0.0), (360.0, 27.0), (361.0, 33.0), (440.0, 33.0)]
  findings = found(surveyed(corners, [1.0], :added([0.0, -0.04, 0.04])))
  expect findings.map(finding => finding.kind) == [Kind.step]
}

test "scatter doesn't pass off a hollow as the foot of a ramp" {
  corners = [(0.0, 0.0), (60.0, 0.0), (67.0, -0.5), (74.0, 0.0), (140.0, 0.0)]
  findings = found(surveyed(corners, [1.0], :added([0.04, 0.0, 0.0])))
  expect findings.any(one => one.kind == :hollow and one.span.has(67 * inch))
}

test "rounding and scatter neither lose a ramp, nor make up a ramp or a lip" (seed: u32) {
  var rng = random.new(seed)
  flat = between(edit rng, 8.0, 70.0)
  corners = any_two_runs(edit rng, flat)
  divided = Layout(any_survey(edit rng, corners), Limits {})
  wanted =
    [1, 3].map(i => if corners[i + 1].1 > corners[i].1 { PartKind.ramp_up } else { :ramp_down })
  expect divided.parts.size == 5 and [divided.parts[1].kind, divided.parts[3].kind] == wanted
  expect divided.faces.all(face => face.height.abs() <= Limits {}.max_lip)
}

test "rounding and scatter don't hide a lip, a step or a hollow" (seed: u32) {
  var rng = random.new(seed)
  (sheer, way) = (0.0001, one_of(edit rng, [1.0, -1.0]))
  corners = any_route_of(edit rng, [
    (30.0, 0.0), (sheer, 0.5 * way), (30.0, 0.0), (6.5, -0.4), (1.0, 0.0), (6.5, 0.4), (30.0, 0.0),
    (sheer, 6.0 * way), (70.0, 0.0), (30.0, 2.1), (sheer, -0.5 * way), (30.0, 2.1),
  ])
  findings = found(any_survey(edit rng, corners))
  for (kind, station) in [(Kind.lip, 30.0), (:hollow, 67.0), (:step, 104.0), (:lip, 204.0)] {
    expect findings.any(
      one => one.kind == kind and one.span.overlaps(span(station, station + 0.01))
    )
  }
}

test "a flat that's 4 in too short never resets the rise, and one with 4 in to spare does" (
  seed: u32,
) {
  var rng = random.new(seed)
  for margin in List.filled(20, 4.0) + [between(edit rng, 4.0, 50.0)] {
    for (flat, ramps) in [(60.0 - margin, 1), (60.0 + margin, 2)] {
      corners = any_two_runs(edit rng, flat)
      expect Layout(any_survey(edit rng, corners), Limits {}).ramps.size == ramps
    }
  }
}

fn expect_true_corners(seed: u32) {
  var rng = random.new(seed)
  corners = any_two_runs(edit rng, between(edit rng, 8.0, 70.0))
  ramps = Layout(any_survey(edit rng, corners), Limits {}).parts.filter(part => part.is_ramp())
  ends = ramps.flat_map(part => [part.span.from, part.span.to])
  expect ends.size == 4
  for i, end in ends { expect is_near(end, corners[i + 1].0, 3.0) }
}

test "ramp and level ground are told apart, to within 3 in of where they meet" (seed: u32) {
  expect_true_corners(seed)
}

// These have a drift at a short flat, a jump of 0.081 in beside a corner, and one level piece.
test "the corners are true in the surveys that were hardest to get right" {
  expect_true_corners(each(145, 2_693_841_793, 39_423))
}

// Errors can move each corner by 1.2 in unseen, and it then has to go on a sample. So the rare
// survey in which all of that adds up one way is further out.
test "in 999 surveys of 1,000, a flat is right to 3 in and a rise to 0.25 in" {
  set_time_limit(120s)
  var rng = random.new(1), misses = 0
  for _ in 0..10_000 {
    flat = between(edit rng, 8.0, 70.0)
    corners = any_two_runs(edit rng, flat)
    ramps = Layout(any_survey(edit rng, corners), Limits { min_landing: inch }).ramps
    is_right = is_near(ramps[1].span.from - ramps[0].span.to, flat, 3.0)
      and is_near(ramps[0].rise, (corners[2].1 - corners[1].1).abs(), 0.25)
    if not is_right { misses += 1 }
  }

  expect misses <= 10
}

test "uneven heights leave no sliver where a ramp meets a step or the route's end" (seed: u32) {
  var rng = random.new(seed)
  for _ in 0..20 {
    corners = any_route_of(edit rng, [any_run(edit rng), (0.0001, 6.0), (30.0, 0.0)])
    ground = surveyed(corners, any_spacings(edit rng), any_flaw(edit rng))
    if not corners[..2].all(corner => is_uneven_near(ground, inches(corner.0))) { continue }
    expect Layout(ground, Limits {}).parts.map(part => part.is_ramp()) == [true, false, false]
  }
}

test "on exact heights, a piece is part of a ramp just if it's steeper than the threshold" (
  seed: u32,
) {
  var rng = random.new(seed)
  corners = any_route_of(edit rng, List.filled_by(5, _ => {
    slope = one_of(edit rng, [0.0, 0.02, 0.035, 0.052, 0.065, 0.075, -0.03, -0.06, -0.075])
    length = between(edit rng, 30.0, 70.0)
    (length, length * slope)
  }))

  ground = surveyed(corners, any_spacings(edit rng), :exact)
  divided = Layout(ground, Limits {})
  for i in 0..ground.piece_count() {
    steepness = ground.piece(i).slope().abs()
    if steepness == Limits {}.ramp_above { continue }
    expect divided.parts[divided.index_at(ground.points[i].station)].is_ramp()
      == (steepness > Limits {}.ramp_above)
  }
}

test "on exact heights, a flat is right to within two spacings" (seed: u32) {
  var rng = random.new(seed)
  (flat, spacing) = (between(edit rng, 40.0, 70.0), between(edit rng, 0.25, 8.0))
  ground = surveyed(any_two_runs(edit rng, flat), [spacing], :exact)
  ramps = Layout(ground, Limits { min_landing: 20 * inch }).ramps
  expect is_near(ramps[1].span.from - ramps[0].span.to, flat, 2.0 * spacing)
}

// In the few that are missed, scatter mostly makes a lip of one side, which is listed instead.
test "on uneven heights, 99 hollows of 100 are found, though their sides are nearly ramps" {
  var rng = random.new(1), misses = 0
  for _ in 0..1000 {
    (side, depth) = (between(edit rng, 5.0, 11.0), between(edit rng, 0.4, 0.8))
    corners =
      any_route_of(edit rng, [(30.0, 0.0), (side, -depth), (1.0, 0.0), (side, depth), (30.0, 0.0)])
    ground = surveyed(corners, any_spacings(edit rng), any_flaw(edit rng))
    if not is_uneven_near(ground, inches(corners[2].0)) { continue }
    if not found(ground).any(one => one.kind == :hollow) { misses += 1 }
  }

  expect misses <= 5
}

fn expect_sound_foot(seed: u32) {
  var rng = random.new(seed)
  slope = between(edit rng, 0.065, 0.083) * one_of(edit rng, [1.0, -1.0])
  length = one_of(edit rng, [between(edit rng, 16.0, 24.0), 60.0])
  corners = any_route_of(edit rng, [(30.0, 0.0), (length, length * slope), (30.0, 0.0)])
  expect found(any_survey(edit rng, corners)).all(one => one.kind == :steep_slope)
}

test "the foot of a sound ramp is no hollow, however short the ramp" (seed: u32) {
  expect_sound_foot(seed)
}

// In these, a point just below the ramp's top passes for a rim, whose line meets the route's end.
test "a short ramp and the flat from there to the route's end aren't a dip" {
  expect_sound_foot(each(806, 2050, 2612, 181_569_396, 2_956_289_203))
}

// It's too near a step to be a dip, and scatter makes a ramp of just one side.
test "on uneven heights, a short ramp's foot excuses no more than the tilt that it gives" {
  var rng = random.new(each(30, 186))
  (side, depth) = (between(edit rng, 5.0, 11.0), between(edit rng, 0.4, 0.8))
  corners = any_route_of(edit rng, [
    (30.0, 0.0),
    (side, -depth),
    (1.0, 0.0),
    (side, depth),
    (6.0, 0.0),
    (0.0001, -6.0),
    (12.0, 0.0),
  ])
  expect found(any_survey(edit rng, corners)).any(one => one.kind == :hollow)
}
