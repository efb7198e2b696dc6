// Warning domes. Lengths are in inches.
import random { Rng }
import ./answers { cited, inspected }
import ./cautions { cautioned_landings }
import ./faces { find_faces }
import ./geometry { inch }
import ./layout { Layout }
import ./limits { Limits }
import ./lots { any_route_of, any_survey, between, one_of, with_domes }
import ./marks { Marks }
import ./naming { named_parts }
import ./profile { Profile }
import ./streets { corner, corner_marks, marks_of }
import ./surfaces { inches, raised, route_of, span, surface, surveyed }

fn level_with_domes() -> Profile {
  level = surveyed([(0.0, 0.0), (264.0, 0.0)], [0.5], :exact)
  raised(level, span(120.0, 144.0), [0.0, 0.0, 0.2, 0.1])
}

test "domes that are no taller than the lip limit have no finding" {
  expect cited(level_with_domes()).is_empty()
  expect cited(level_with_domes(), entered: Limits { max_lip: inches(0.2) }).is_empty()
}

test "taller ones are cited at their height" {
  lips = cited(level_with_domes(), entered: Limits { max_lip: inches(0.125) })
  expect not lips.is_empty()
  expect lips.all(one => one.0 == :lip and inches(0.198) < one.2 <= inches(0.2))
}

test "a lip beside them is still cited" {
  expect cited(raised(level_with_domes(), span(114.5, 264.0), [0.5]))
    == [(:lip, span(114.0, 114.5), inches(0.5))]
}

test "a sound curb ramp with domes has no finding, and keeps its parts" {
  ground = raised(surface(corner()), span(204.0, 228.0), [0.0, 0.1, 0.2, 0.0, 0.2])
  report = inspected(ground, all: corner_marks())
  expect report.findings.is_empty()
  named = named_parts(report.layout.parts, marks_of(corner_marks()), Limits {})
  expect named[1..3].map(part => (part.kind, part.span))
    == [(:ramp_up, span(204.0, 288.0)), (:landing, span(288.0, 336.0))]
}

fn any_spacing(edit rng: Rng) -> F64 { one_of(edit rng, [0.125, 0.25, 0.5, 1.0]) }

// Heights that are 1 in apart can miss the ground between the domes, so they're allowed some doubt.
fn doubt(ground: Profile, most: F64) -> F64 {
  if ground.piece(0).run() > inch / 2 { most } else { 0.0 }
}

fn any_ramp_slope(edit rng: Rng) -> F64 {
  between(edit rng, 0.065, 0.1) * one_of(edit rng, [1.0, -1.0])
}

fn any_flat(edit rng: Rng, length: F64) -> (F64, F64) {
  (length, length * one_of(edit rng, [0.0, between(edit rng, -0.02, 0.02)]))
}

// A ramp from 80 to 152 in, between two flats.
fn any_curb_ramp(edit rng: Rng, spacing: F64) -> Profile {
  stretches = [
    any_flat(edit rng, 80.0),
    (72.0, 72.0 * any_ramp_slope(edit rng)),
    any_flat(edit rng, 80.0),
  ]
  surveyed(any_route_of(edit rng, stretches), [spacing], :exact)
}

// Where 2 ft of domes begin, which is often at a corner of that ramp or across one.
fn any_start(edit rng: Rng) -> F64 {
  one_of(edit rng, [56.0, 80.0, 128.0, 152.0, between(edit rng, 50.0, 160.0)])
}

test "wherever domes are, none is measured as taller than it is" (seed: u32) {
  var rng = random.new(seed)
  for _ in 0..5 {
    spacing = any_spacing(edit rng)
    (plain, from) = (any_curb_ramp(edit rng, spacing), any_start(edit rng))
    height = one_of(edit rng, [0.2, 0.25, between(edit rng, 0.15, 0.5)])
    ground = with_domes(edit rng, plain, from, from + 24.0, height)
    expect find_faces(ground)
      .all(face => face.height.abs() <= inches(height + doubt(ground, 0.125)))
  }
}

// In the rest, the heights miss the ground between the domes for most of a foot, beside a corner.
test "in 99 surveys of 100 that are 1 in apart, none is measured as any taller" {
  var rng = random.new(1), misses = 0
  for _ in 0..1000 {
    (plain, from) = (any_curb_ramp(edit rng, 1.0), any_start(edit rng))
    ground = with_domes(edit rng, plain, from, from + 24.0, 0.2)
    if find_faces(ground).any(face => face.height.abs() > inches(0.2)) { misses += 1 }
  }

  expect misses <= 10
}

test "domes don't cut a ramp in two, and hardly move its ends" (seed: u32) {
  var rng = random.new(seed)
  for _ in 0..5 {
    spacing = any_spacing(edit rng)
    (plain, from) = (any_curb_ramp(edit rng, spacing), any_start(edit rng))
    ground = with_domes(edit rng, plain, from, from + 24.0, between(edit rng, 0.15, 0.25))
    ramps = Layout(ground, Limits {}).parts.filter(part => part.is_ramp())
    expect ramps.size == 1
    slack = 3.0 + doubt(ground, 2.0)
    expect span(80.0 - slack, 152.0 + slack).covers(ramps[0].span)
    expect ramps[0].span.covers(span(83.0, 149.0))
  }
}

test "a lip beside domes is cited at its own height, and makes no ramp" (seed: u32) {
  var rng = random.new(seed)
  for _ in 0..5 {
    (grade, spacing) = (one_of(edit rng, [0.0, 0.02, 0.075]), any_spacing(edit rng))
    plain = surveyed([(0.0, 0.0), (200.0, 200.0 * grade)], [spacing], :exact)
    at = one_of(edit rng, [F64(rng.between(68, 78)), F64(rng.between(105, 116))])
    lip = between(edit rng, 0.3, 1.5) * one_of(edit rng, [1.0, -1.0])
    domed = with_domes(edit rng, plain, 80.0, 104.0, 0.2)
    ground = raised(domed, span(at + spacing, 200.0), [lip])
    lips = cited(ground).filter(one => one.0 == :lip)
    expect lips.size == 1 and lips[0].1.covers(span(at, at + spacing))
    expect (lips[0].2 - inches(lip.abs())).abs() <= inches(0.02 + doubt(ground, 0.1))
    expect Layout(ground, Limits {}).parts.size == 1
  }
}

test "wherever domes are, a flat that's too short never resets the rise" (seed: u32) {
  var rng = random.new(seed)
  for _ in 0..5 {
    runs = List.filled_by(2, _ => (48.0, 48.0 * any_ramp_slope(edit rng)))
    corners = any_route_of(edit rng, [runs[0], any_flat(edit rng, 59.0), runs[1]])
    var ground = surveyed(corners, [any_spacing(edit rng)], :exact)
    for corner in [48.0, 107.0] {
      from = corner - one_of(edit rng, [0.0, 24.0, between(edit rng, -4.0, 36.0)])
      ground = with_domes(edit rng, ground, from, from + 24.0, 0.2)
    }

    divided = Layout(ground, Limits {})

    // Those heights can't settle a length to the inch, with domes or without, and the page says so.
    cautioned = cautioned_landings(ground, divided.parts, Marks(), Limits {})
    expect divided.ramps.size == 1 or (doubt(ground, 1.0) > 0.0 and cautioned.size == 1)
  }
}

test "nor does one that's 4 in too short, on any heights" (seed: u32) {
  var rng = random.new(seed)
  for _ in 0..5 {
    runs = List.filled_by(2, _ => (48.0, 48.0 * any_ramp_slope(edit rng)))
    corners = any_route_of(edit rng, [runs[0], any_flat(edit rng, 56.0), runs[1]])
    (exact, from) = (surveyed(corners, [1.0], :exact), between(edit rng, 12.0, 116.0))
    plain = one_of(edit rng, [exact, any_survey(edit rng, corners)])
    expect Layout(with_domes(edit rng, plain, from, from + 24.0, 0.2), Limits {}).ramps.size == 1
  }
}

test "a gentle ramp under domes doesn't join two short flats into a landing" (seed: u32) {
  var rng = random.new(seed)
  gentle = (24.0, 24.0 * between(edit rng, 0.06, 0.07))
  stretches = [(40.0, 3.0), (30.0, 0.0), gentle, (30.0, 0.0), (40.0, 3.0)]
  plain = surveyed(any_route_of(edit rng, stretches), [any_spacing(edit rng)], :exact)
  expect Layout(with_domes(edit rng, plain, 70.0, 94.0, 0.2), Limits {}).ramps.size == 1
}

test "a landing of just 60 in resets the rise, with domes on it or right beside it" {
  (rise, from) = (each(5.4, -5.4), each(48.0, 72.0, 108.0, 132.0))
  plain = surface([(0.0, 0.0), (72.0, rise), (132.0, rise), (204.0, 2.0 * rise)])
  ground = raised(plain, span(from, from + 24.0), [0.0, 0.1, 0.2, 0.0])
  expect Layout(ground, Limits {}).parts == Layout(plain, Limits {}).parts
}

test "a run of lips up a slope isn't taken for domes, since the ground never falls" {
  lips = List.filled_by(12, i => if i % 2 == 0 { (1.0, 0.3) } else { (3.0, 0.0) })
  ground = surface(route_of([(30.0, 0.0)][..] + lips + [(30.0, 0.0)]))
  expect find_faces(ground).map(face => face.height) == List.filled(6, inches(0.3))
}

test "the lips between tilted pavers are all cited, at no less than they rise" {
  (paver, way) = (each(3.0, 5.0, 6.0, 7.0, 11.0), each(1.0, -1.0))
  pavers = List.filled_by(12, i => if i % 2 == 0 { (1.0, 0.4 * way) } else { (paver, -0.4 * way) })
  ground = surface(route_of([(30.0, 0.0)][..] + pavers + [(30.0, 0.0)]))
  lips = find_faces(ground).filter(face => F64(face.height) * way > F64(inches(0.39)))
  expect lips.size == 6
}
