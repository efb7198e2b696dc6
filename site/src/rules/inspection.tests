import random { Rng }
import ../report { part_rows }
import ../settings { Field, value_of, with_value }
import ./answers { cited, found, inspected }
import ./findings { Kind }
import ./geometry { Point, Span, inch, meter }
import ./limits { Limits }
import ./lots { any_route_of, between, on_grade, one_of }
import ./marks { Mark, MarkKind }
import ./naming { named_parts }
import ./profile { Profile }
import ./streets { graded, marks_of }
import ./surfaces { inches, raised, rough, route_of, span, sparse, surface, surveyed }

test "a ramp that's built right to the limits has no findings, with any straightedge" {
  corners = [(0.0, 0.0), (100.0, 0.0), (460.0, 30.0), (520.0, 30.0), (880.0, 60.0), (980.0, 60.0)]
  expect cited(surface(corners), entered: Limits { straightedge: each(12, 24, 48, 120) * inch })
    .is_empty()
}

test "a steep ramp is one finding, with its worst slope" {
  corners = [(0.0, 0.0), (100.0, 0.0), (150.0, 4.5), (200.0, 10.0), (300.0, 10.0)]
  expect cited(surface(corners)) == [(:steep_slope, span(99.0, 200.0), 1100)]
}

test "a short flat is reported, and so is the rise that it fails to reset" {
  corners = [(0.0, 0.0), (20.0, 0.0), (260.0, 20.0), (319.0, 20.0), (499.0, 35.0), (520.0, 35.0)]
  expect cited(surface(corners)) == [
    (:tall_ramp, span(20.0, 499.0), inches(35.0)),
    (:short_landing, span(260.0, 319.0), inches(59.0)),
  ]
}

test "a lip is reported once, and only if it's over the limit" {
  expect cited(surface([(0.0, 0.0), (50.0, 0.0), (51.0, 0.25), (99.0, 0.25)])).is_empty()
  expect cited(surface([(0.0, 0.0), (50.0, 0.0), (51.0, -1.5), (99.0, -1.5)]))
    == [(:lip, span(50.0, 51.0), inches(1.5))]
}

test "each riser of a stair is a step, and a tread isn't a short landing" {
  expect cited(surface([
    (0.0, 0.0), (80.0, 0.0), (81.0, 7.0), (92.0, 7.0), (93.0, 13.0), (180.0, 13.0),
  ])) == [(:step, span(80.0, 81.0), inches(7.0)), (:step, span(92.0, 93.0), inches(6.0))]
}

test "a hollow is reported from rim to rim" {
  expect cited(surface([(0.0, 0.0), (50.0, 0.0), (55.0, -0.4), (62.0, 0.0), (120.0, 0.0)]))
    == [(:hollow, span(50.0, 62.0), inches(0.4))]
}

test "two hollows are one finding only if no position between them passes" {
  apart = each(4.0, 40.0)
  corners = [
    (0.0, 0.0),
    (50.0, 0.0),
    (55.0, -0.3),
    (60.0, 0.0),
    (60.0 + apart, 0.0),
    (65.0 + apart, -0.4),
    (70.0 + apart, 0.0),
    (200.0, 0.0),
  ]
  spans = cited(surface(corners)).map(one => one.1)
  if apart == 4.0 {
    expect spans == [span(50.0, 74.0)]
  } else {
    expect spans == [span(50.0, 60.0), span(100.0, 110.0)]
  }
}

test "a long straightedge doesn't hide a short ramp's slope, or a landing's" {
  long = Limits { straightedge: 120 * inch }
  expect cited(surface([(0.0, 0.0), (200.0, 0.0), (220.0, 2.0), (420.0, 2.0)]), entered: long)
    == [(:steep_slope, span(200.0, 220.0), 1000)]
  expect cited(surface([(0.0, 0.0), (200.0, 14.0), (270.0, 16.1), (470.0, 30.1)]), entered: long)
    == [(:sloped_landing, span(200.0, 270.0), 300)]
}

test "the height of the benchmark makes no difference" (moves: [(u8, i8)], benchmark: i32) {
  ground = rough(moves)
  lifted = Profile.of(ground.points.map(point => Point {
    ..point,
    height: point.height + benchmark,
  })) else panic("the stations haven't changed")

  expect inspected(lifted) == inspected(ground)
}

test "a short flat between a ramp and a step is a short landing" {
  corners = [(0.0, 0.0), (120.0, 9.0), (150.0, 9.0), (151.0, 15.0), (220.0, 15.0)]
  expect cited(surface(corners))[0] == (:short_landing, span(120.0, 150.0), inches(30.0))
}

fn any_length(edit rng: Rng, most_digits: Int) -> Int {
  1 + rng.below(10.pow(rng.between(0, most_digits)))
}

// Samples that are a micrometer to 100 m apart, and up to 10 km high, as a file may have them.
fn any_file(edit rng: Rng) -> Profile {
  (run_digits, rise_digits) = (rng.between(3, 8), rng.between(2, 10))
  var last = Point { station: one_of(edit rng, [0, -999_000, 999_000]) * meter, height: 0 }
  var points: List<Point> = [last]
  for _ in 0..rng.between(1, 60) {
    rise = any_length(edit rng, rise_digits) * one_of(edit rng, [1, 0, -1])
    last = Point {
      station: last.station + any_length(edit rng, run_digits),
      height: (last.height + rise).clamp(-10_000 * meter, 10_000 * meter),
    }

    points.push(last)
  }

  Profile.of(points) else panic("they're in order")
}

test "any heights that a file may have are inspected, with the limits at their extremes" (
  seed: u32,
) {
  var rng = random.new(seed), entered = Limits {}
  for field in Field.all {
    entered = with_value(entered, field, one_of(edit rng, [
      field.least,
      value_of(entered, field),
      field.most,
    ]))
  }

  ground = any_file(edit rng)
  report = inspected(ground, entered: entered)
  expect part_rows(ground, report.layout, report.layout.parts, report.ramps).sum(row => row.length)
    == ground.span().length()
  for one in report.findings {
    expect ground.span().covers(one.span) and ground.span().has(one.worst_at)
  }

  // The same goes with a mark between any two samples.
  first = rng.below(ground.piece_count())
  mark = Mark {
    kind: one_of(edit rng, [MarkKind.crossing, :street(0), :street(3000)]),
    span: ground.between(first, rng.between(first + 1, ground.piece_count())),
  }

  marked = inspected(ground, all: [mark], entered: entered)
  named = named_parts(marked.layout.parts, marks_of([mark]), entered)
  expect part_rows(ground, marked.layout, named, marked.ramps).sum(row => row.length)
    == ground.span().length()
  for one in marked.findings {
    expect ground.span().covers(one.span) and ground.span().has(one.worst_at)
  }
}

test "a landing that's only measured at its corners is still judged" {
  ground = sparse([(0.0, 0.0), (100.0, 7.0), (160.0, 9.4), (260.0, 16.4)])
  expect cited(ground) == [(:sloped_landing, span(100.0, 160.0), 400)]
}

test "a steep ramp and a steep landing are found, with any spacing and any straightedge" (
  seed: u32,
) {
  var rng = random.new(seed)
  for _ in 0..10 {
    corners = [(0.0, 0.0), (120.0, 0.0), (180.0, 6.0), (240.0, 8.4), (360.0, 17.4), (480.0, 17.4)]
    ground = surveyed(corners, [one_of(edit rng, [1.0, 4.0, 12.0, 20.0, 30.0, 60.0])], :exact)
    findings = found(ground, entered: Limits { straightedge: rng.between(6, 120) * inch })
    expect findings.any(one => one.kind == :steep_slope and one.worst == 1000)
    expect findings.any(one => one.kind == :sloped_landing and one.worst == 400)
  }
}

test "a lip that drops doesn't excuse a slope that climbs" {
  corners = [(0.0, 0.0), (100.0, 0.0), (160.0, 7.2), (161.0, 6.82), (221.0, 14.02), (321.0, 14.02)]
  steep = cited(surface(corners)).filter(one => one.0 == :steep_slope)
  expect steep == [(:steep_slope, span(93.0, 221.0), 1200)]
}

// Six slabs rise 10% each, and 8.75% together.
test "a ramp of tilted slabs is too steep, even if the straightedge always spans a lip" {
  slabs = List.filled_by(12, i => if i % 2 == 0 { (47.0, 4.7) } else { (1.0, -0.5) })
  corners = route_of([(100.0, 0.0)][..] + slabs + [(100.0, 0.0)])
  steep = cited(surface(corners), entered: Limits { straightedge: 120 * inch })
    .filter(one => one.0 == :steep_slope)
  expect steep.size == 1 and steep[0].1.covers(span(100.0, 387.0))
}

fn kinds_under(straightedge: Int, corners: [(F64, F64)]) -> List<Kind> {
  cited(surface(corners), entered: Limits { straightedge: straightedge * inch }).map(one => one.0)
}

test "a lip doesn't make a short, sound ramp too steep" {
  expect kinds_under(24, [(0.0, 0.0), (100.0, 0.0), (101.0, 0.5), (119.0, 1.85), (219.0, 1.85)])
    == [Kind.lip]
}

test "a lip doesn't tilt a level landing, or make a hollow of its ramp's foot" {
  corners = [(0.0, 0.0), (100.0, 7.0), (130.0, 7.0), (131.0, 8.5), (161.0, 8.5), (261.0, 15.5)]
  expect kinds_under(72, corners) == [Kind.lip]
}

test "a lip doesn't hide the slope of a heaved slab" {
  corners = [(0.0, 0.0), (100.0, 0.0), (136.0, 3.96), (137.0, 2.96), (237.0, 2.96)]
  expect kinds_under(120, corners) == [Kind.steep_slope, :lip]
}

// Two runs with a landing between them, and a lip of either sign on one of the three. Two lips
// could make a true hollow.
fn any_lipped_route(edit rng: Rng, slope: F64) -> List<(F64, F64)> {
  (grade, lipped) = (slope * one_of(edit rng, [1.0, -1.0]), rng.below(3))
  var stretches: List<(F64, F64)> = [(150.0, 0.0)]
  for i, (least, along) in [(20, grade), (60, 0.0), (20, grade)] {
    length = rng.between(least, 100)
    before = F64(rng.between(8, length - 9))
    lip = if i == lipped {
      one_of(edit rng, [1.0, -1.0]) * between(edit rng, 0.3, 1.9)
    } else {
      0.0
    }

    stretches.append(
      on_grade([(before, 0.0), (1.0, lip), (F64(length) - before - 1.0, 0.0)], along)
    )
  }

  any_route_of(edit rng, stretches + [(150.0, 0.0)])
}

test "with any straightedge, a lip neither adds a finding of another kind nor hides a slope" (
  seed: u32,
) {
  var rng = random.new(seed)
  entered = Limits { straightedge: one_of(edit rng, [24, 48, 72, 120]) * inch }
  for (slope, is_steep) in [
    (between(edit rng, 0.065, 0.083), false),
    (between(edit rng, 0.085, 0.12), true),
  ] {
    corners = any_lipped_route(edit rng, slope)
    report = inspected(surface(corners), entered: entered)

    // A run that only undoes the lip is the side of a dip, which has rules of its own.
    if not report.layout.dips.is_empty() { continue }
    expect report.findings.all(one => one.kind == :lip or (is_steep and one.kind == :steep_slope))
    for run in [span(corners[1].0, corners[4].0), span(corners[7].0, corners[10].0)] {
      expect report.findings.any(one => one.kind == :steep_slope and one.span.overlaps(run))
        == is_steep
    }
  }
}

fn valley(landing: F64, dent: F64 = 0.0) -> List<(F64, F64)> {
  [
    (0.0, 7.0),
    (100.0, 0.0),
    (120.0, 0.0),
    (130.0, -dent),
    (140.0, 0.0),
    (100.0 + landing, 0.0),
    (200.0 + landing, 7.0),
  ]
}

test "a landing between a ramp down and a ramp up is no hollow" {
  expect kinds_under(each(72, 120), valley(62.0)).is_empty()
}

test "sound runs and landings have no findings, whichever way each run goes" (seed: u32) {
  var rng = random.new(seed)
  stretches = List.filled_by(7, i => {
    if i % 2 == 0 { return (F64(rng.between(60, 160)), 0.0) }
    length = F64(rng.between(20, 100))
    (length, length * between(edit rng, 0.065, 0.083) * one_of(edit rng, [1.0, -1.0]))
  })

  expect kinds_under(rng.between(6, 240), any_route_of(edit rng, stretches)).is_empty()
}

test "the feet of two ramps excuse no more than their own gap" {
  expect kinds_under(120, valley(62.0, dent: 0.25)).is_empty()
  expect kinds_under(120, valley(62.0, dent: 0.3)) == [Kind.hollow]
}

// Whether there's just one finding of a kind, along a span, that reads a slope to within 0.02%.
fn lists_slope(findings: [(Kind, Span, Int)], kind: Kind, along: Span, slope: Int) -> Bool {
  findings.filter(one => one.0 == kind) is [only]
    and only.1 == along
    and (only.2 - slope).abs() <= 2
}

test "a ramp's worst slope leaves out the step that it ends at" {
  findings =
    cited(surface([(0.0, 0.0), (100.0, 0.0), (200.0, 9.0), (201.0, 15.09), (300.0, 15.09)]))
  expect lists_slope(findings, :steep_slope, span(99.0, 201.0), 900)
  expect findings[1..] == [(:step, span(200.0, 201.0), 6 * inch)]
}

test "a ramp's worst slope leaves out a lip on it" {
  findings = cited(surface([
    (0.0, 0.0), (100.0, 0.0), (150.0, 4.5), (151.0, 5.09), (200.0, 9.5), (300.0, 9.5),
  ]))
  expect lists_slope(findings, :steep_slope, span(99.0, 200.0), 900)
  expect findings[1..] == [(:lip, span(150.0, 151.0), inch / 2)]
}

test "a landing's worst slope leaves out a lip on it" {
  findings = cited(surface([
    (0.0, 0.0), (100.0, 0.0), (200.0, 7.0), (230.0, 7.9), (231.0, 8.43), (266.0, 9.48),
    (366.0, 16.48), (466.0, 16.48),
  ]))
  expect lists_slope(findings, :sloped_landing, span(200.0, 266.0), 300)
  expect findings[1..] == [(:lip, span(230.0, 231.0), inch / 2)]
}

test "whatever lips and steps are on a slope or at its ends, it's cited at its own grade" (
  seed: u32,
) {
  var rng = random.new(seed)
  entered = Limits { straightedge: one_of(edit rng, [6, 12, 24, 48, 72]) * inch }
  (slope, way) = (rng.between(850, 1500), one_of(edit rng, [1.0, -1.0]))
  slabs = List.filled_by(9, i => if i % 2 == 1 {
    (F64(rng.between(8, 80)), 0.0)
  } else {
    sign = if i == 0 or i == 8 { way } else { one_of(edit rng, [1.0, -1.0]) }
    (1.0, sign * one_of(edit rng, [0.0, between(edit rng, 0.3, 1.9), 6.0]))
  })

  run = on_grade(slabs, way * F64(slope) / 10_000.0)
  corners = any_route_of(edit rng, [(100.0, 0.0)][..] + run + [(100.0, 0.0)])
  steep = cited(surface(corners), entered: entered).filter(one => one.0 == :steep_slope)
  expect steep.map(one => one.2).max() is some(worst) and (worst - slope).abs() <= 2
}

// A ramp of 8 ft between level ground, with a lip on it.
fn lipped_ramp(slope: F64, lip: F64 = 0.5, at: F64 = 48.0) -> List<(F64, F64)> {
  run = on_grade([(at, 0.0), (1.0, lip), (95.0 - at, 0.0)], slope)
  route_of([(120.0, 0.0)][..] + run + [(120.0, 0.0)])
}

test "1 in 12 passes with a listed lip" {
  expect cited(surface(lipped_ramp(1.0 / 12.0))).map(one => (one.0, one.1))
    == [(:lip, span(168.0, 169.0))]
  expect kinds_under(24, [(0.0, 0.0), (60.0, 5.0), (61.0, 5.5834), (121.0, 10.5834)]) == [Kind.lip]
}

test "a slope that only just fails across a lip is cited at its own grade" {
  slope = each(834, 835)
  steep = cited(surface(lipped_ramp(F64(slope) / 10_000.0))).filter(one => one.0 == :steep_slope)
  expect steep.map(one => one.2) == [slope]
}

test "1 in 12 passes with any lip and any straightedge, up or down" (seed: u32) {
  var rng = random.new(seed)
  (lip, at) = (between(edit rng, 0.3, 1.9) * one_of(edit rng, [1.0, -1.0]), rng.between(30, 65))
  corners = lipped_ramp(one_of(edit rng, [1.0, -1.0]) / 12.0, lip: lip, at: F64(at))
  expect not kinds_under(one_of(edit rng, [6, 12, 24, 48, 120]), corners).has(:steep_slope)
}

test "a lip that's within its limit isn't allowed for, so it can make a ramp too steep" {
  ramp = surface(graded([(10.0, 0.0), (20.0, 7.0), (10.0, 0.0)]))
  ground = raised(ramp, span(241.0, 480.0), [0.2])
  expect found(ground).map(one => (one.kind, one.worst)) == [(:steep_slope, 867)]
  expect cited(ground, entered: Limits { max_lip: inch / 8 })
    == [(:lip, span(240.0, 241.0), inches(0.2))]
}
