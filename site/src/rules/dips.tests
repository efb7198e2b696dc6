// Whole routes that have a dip in them.
import random { Rng }
import ../report { part_rows }
import ./answers { found, inspected, kinds_of_parts }
import ./faces { find_faces }
import ./findings { Kind }
import ./geometry { Span, inch }
import ./inspection { Inspection }
import ./layout { Layout }
import ./limits { Limits }
import ./lots { any_dip, any_route_of, any_run, any_survey, between, either_way, on_grade, one_of }
import ./profile { Profile }
import ./reading { read_all }
import ./surfaces { inches, span, surface, surveyed }

// Each finding, with its worst reading in hundredths of an inch.
fn in_hundredths(report: Inspection) -> List<(Kind, Int)> {
  report.findings.map(one => (one.kind, (100 * one.worst + inch / 2) / inch))
}

// A walkway of 240 in, with a dip that begins at 100 in.
fn walkway(grade: F64, depth: F64, fall: F64, climb: F64) -> List<(F64, F64)> {
  corners = [(0.0, 0.0), (100.0, 0.0), (100.0 + fall, -depth), (100.0 + fall + climb, 0.0)]
  (corners[..] + [(240.0, 0.0)]).map(((station, height)) => (station, height + station * grade))
}

// Two runs of 18 in, with a dip of 0.6 in on the flat between them.
fn dip_between_runs(flat: F64, dip_at: F64) -> Profile {
  surface([
    (0.0, 0.0), (100.0, 0.0), (340.0, 18.0), (dip_at, 18.0), (dip_at + 4.0, 17.4),
    (dip_at + 12.0, 18.0), (340.0 + flat, 18.0), (580.0 + flat, 36.0), (680.0 + flat, 36.0),
  ])
}

test "a dip in a level walkway is one hollow, from rim to rim" {
  (depth, fall, climb) = each((60, 8.0, 12.0), (75, 4.0, 16.0), (75, 16.0, 4.0))
  report = inspected(surface(walkway(0.0, F64(depth) / 100.0, fall, climb)))
  expect kinds_of_parts(report) == "walkway" and in_hundredths(report) == [(:hollow, depth)]
  expect report.findings[0].span == span(100.0, 120.0)
}

test "the steep side of a dip doesn't excuse its gap" {
  report = inspected(surface(walkway(0.02, 0.48, 27.0, 9.0)))
  expect kinds_of_parts(report) == "walkway" and in_hundredths(report) == [(:hollow, 40)]
}

test "a dip on a grade calls for no landing, on exact heights or rounded ones" {
  corners = walkway(0.03, 0.5, 8.0, 4.0)
  (ground, gap) = each((surface(corners), 50), (surveyed(corners, [0.5], :rounded(0.1)), 59))
  report = inspected(ground)
  expect kinds_of_parts(report) == "walkway" and in_hundredths(report) == [(:hollow, gap)]
}

test "a dip doesn't cut a landing in two" {
  report = inspected(dip_between_runs(72.0, 370.0))
  expect kinds_of_parts(report) == "walkway landing ramp_up landing ramp_up landing walkway"
  expect report.layout.ramps.size == 2 and report.layout.parts[3].span == span(340.0, 412.0)
  expect in_hundredths(report) == [(:hollow, 60)] and report.findings[0].span == span(370.0, 382.0)
}

test "a short flat with a dip in it is one short flat, and doesn't reset the rise" {
  report = inspected(dip_between_runs(48.0, 358.0))
  expect in_hundredths(report) == [(:tall_ramp, 3600), (:short_landing, 4800), (:hollow, 60)]
  expect report.findings[2].span == span(358.0, 370.0)
}

test "a short ramp to a new level is still a ramp" {
  report = inspected(surface([(0.0, 0.0), (100.0, 0.0), (112.0, 0.96), (240.0, 0.96)]))
  expect kinds_of_parts(report) == "walkway landing ramp_up landing walkway"
  expect report.findings.is_empty()
}

test "a lip at one side of a dip explains its gap" {
  expect in_hundredths(inspected(surface(walkway(0.0, 0.75, 1.0, 40.0)))) == [(:lip, 75)]
}

fn any_width(edit rng: Rng) -> F64 { F64(one_of(edit rng, [48, rng.between(4, 48)])) }

fn any_side(edit rng: Rng) -> F64 { F64(one_of(edit rng, [12, rng.between(12, 40), 130])) }

// What a flat may end at: the route's end, a step, or a ramp that goes up or down.
fn any_end_of_flat(edit rng: Rng) -> List<(F64, F64)> {
  match rng.below(4) {
    0 => []
    1 => [(1.0, one_of(edit rng, [6.0, -6.0]))]
    else => [(40.0, one_of(edit rng, [2.6, -2.6, 3.3, -3.3]))]
  }
}

test "on exact heights, a route has the same parts with a dip as without it" (seed: u32) {
  var rng = random.new(seed)
  for _ in 0..20 {
    (width, grade) = (any_width(edit rng), one_of(edit rng, [0.0, between(edit rng, -0.04, 0.04)]))
    before = any_end_of_flat(edit rng) + on_grade([(any_side(edit rng), 0.0)], grade)
    after = on_grade([(any_side(edit rng), 0.0)], grade) + any_end_of_flat(edit rng)
    dip = any_dip(edit rng, width, one_of(edit rng, [2.0, between(edit rng, 0.05, 2.0)]))
    parts = [dip, [(width, 0.0)]].map(middle => {
      corners = any_route_of(edit rng, before + on_grade(middle, grade) + after)
      Layout(surveyed(corners, [0.5], :exact), Limits {}).parts
    })

    expect parts[0] == parts[1]
  }
}

fn expect_gaps_listed(ground: Profile) {
  findings = found(ground)
  for shown in read_all(ground, Limits {}.straightedge) {
    expect shown.gap <= Limits {}.max_gap or findings.any(one => match one.kind {
      :hollow => one.span.covers(shown.hollow) and one.worst >= shown.gap
      :lip | :step => one.span.overlaps(shown.support)
      else => false
    })
  }
}

test "a gap over the limit in a dip is a hollow, unless a lip or a step is listed there" (
  seed: u32,
) {
  var rng = random.new(seed)
  dip = any_dip(edit rng, any_width(edit rng), between(edit rng, 0.2, 2.0))
  stretches = [(any_side(edit rng), 0.0)] + dip + [(any_side(edit rng), 0.0)]
  corners = any_route_of(edit rng, on_grade(stretches, between(edit rng, -0.04, 0.04)))
  expect_gaps_listed(surveyed(corners, [1.0], :exact))
}

// On uneven heights a dip can read 1/8 in too deep, so one of nearly 2 in may go either way.
const surely_shallow = 1.875

// In the rest, errors hide a gentle side or a shoulder, so it looks like a ramp to a new level.
test "in 998 surveys of 1,000, a walkway with a dip is one walkway, and its gaps are listed" {
  set_time_limit(120s)
  var rng = random.new(1), misses = 0
  for _ in 0..2000 {
    dip = any_dip(edit rng, between(edit rng, 4.0, 48.0), between(edit rng, 0.2, surely_shallow))
    stretches = [(any_side(edit rng) + 1.0, 0.0)] + dip + [(any_side(edit rng) + 1.0, 0.0)]
    grade = one_of(edit rng, [0.0, between(edit rng, -0.03, 0.03)])
    ground = any_survey(edit rng, any_route_of(edit rng, on_grade(stretches, grade)))
    if Layout(ground, Limits {}).parts.size > 1 { misses += 1 } else { expect_gaps_listed(ground) }
  }

  expect misses <= 4
}

// Two runs, with a dip somewhere on the flat between them.
fn any_dipped_flat(edit rng: Rng, flat: F64, deepest: F64) -> Layout {
  width = between(edit rng, 4.0, min(flat - 24.0, 48.0))
  before = between(edit rng, 12.0, flat - width - 12.0)
  stretches = [(30.0, 0.0), any_run(edit rng), (before, 0.0)]
    + any_dip(edit rng, width, between(edit rng, 0.2, deepest))
    + [(flat - width - before, 0.0), any_run(edit rng), (30.0, 0.0)]
  Layout(any_survey(edit rng, any_route_of(edit rng, stretches)), Limits {})
}

test "with a dip in it, a flat that's 4 in too short never resets the rise" (seed: u32) {
  var rng = random.new(seed)
  for flat in List.filled(5, 56.0) + [between(edit rng, 28.0, 56.0)] {
    expect any_dipped_flat(edit rng, flat, 2.0).ramps.size == 1
  }
}

test "in 998 surveys of 1,000, a landing with a dip is one landing, and resets the rise" {
  set_time_limit(120s)
  var rng = random.new(1), misses = 0
  for _ in 0..4000 {
    flat = one_of(edit rng, [64.0, between(edit rng, 64.0, 100.0)])
    divided = any_dipped_flat(edit rng, flat, surely_shallow)
    if divided.parts.size != 5 or divided.ramps.size != 2 { misses += 1 }
  }

  expect misses <= 8
}

fn parts_with(middle: [(F64, F64)], entered: Limits = Limits {}) -> Text {
  kinds_of_parts(inspected(surface([(0.0, 0.0), (100.0, 0.0)] + middle), entered: entered))
}

const ramps_down_and_up = "walkway landing ramp_down ramp_up landing walkway"

test "a dip is at most 48 in wide and 2 in deep" {
  expect parts_with([(124.0, -2.0), (148.0, 0.0), (300.0, 0.0)]) == "walkway"
  expect parts_with([(124.0, -2.0), (149.0, 0.0), (300.0, 0.0)]) == ramps_down_and_up
  expect parts_with([(124.0, -2.01), (148.0, 0.0), (300.0, 0.0)]) == ramps_down_and_up
}

test "the ground has come back if it's within 1/4 in of its line" {
  way = each(1.0, -1.0)
  expect parts_with([(115.0, -1.5), (130.0, 0.25 * way), (300.0, 0.25 * way)]) == "walkway"
  expect parts_with([(115.0, -1.5), (130.0, 0.26 * way), (300.0, 0.26 * way)]) == ramps_down_and_up
}

test "a dip needs a foot of flat before a ramp, but not before the route's end" {
  dip = [(110.0, -1.0), (120.0, 0.0)]
  expect parts_with(dip[..] + [(132.0, 0.0)]) == "walkway"
  expect parts_with(dip[..] + [(131.0, 0.0)]) == "walkway"
  expect parts_with(dip[..] + [(132.0, 0.0), (172.0, 3.0)]) == "walkway landing ramp_up"
  expect parts_with(dip[..] + [(131.0, 0.0), (171.0, 3.0)])
    == "walkway landing ramp_down ramp_up short_flat ramp_up"
}

test "a lip beside a dip doesn't stop it from being one" {
  lip = each(1.0, -1.0)
  report = inspected(surface([
    (0.0, 0.0),
    (100.0, 0.0),
    (108.0, -0.6),
    (120.0, 0.0),
    (128.0, 0.0),
    (129.0, lip),
    (240.0, lip),
  ]))
  expect kinds_of_parts(report) == "walkway"
  expect report.findings.map(one => one.kind) == [Kind.lip, :hollow]
}

test "a step in a dip is listed, but doesn't cut the flat that it's in" {
  report = inspected(surface(walkway(0.0, 1.5, 1.0, 20.0)), entered: Limits { step_above: inch })
  expect kinds_of_parts(report) == "walkway" and in_hundredths(report) == [(:step, 150)]
}

test "a dip is found on a walkway that's nearly a ramp, however shallow it is" {
  report = inspected(surface(walkway(each(0.048, -0.048), each(0.1, 1.0), 12.0, 12.0)))
  expect kinds_of_parts(report) == "walkway"
}

test "wider and deeper sags, humps and changes of level aren't dips, in a flat or a slope" (
  seed: u32,
) {
  var rng = random.new(seed)
  (width, depth) = (between(edit rng, 8.0, 48.0), between(edit rng, 0.6, 2.0))
  (share, way) = (between(edit rng, 0.1, 0.9), one_of(edit rng, [1.0, -1.0]))
  (wider, change) = (between(edit rng, 51.0, 90.0), way * between(edit rng, 0.5, 2.0))
  (walk, slope) = (between(edit rng, -0.04, 0.04), between(edit rng, 0.055, 0.1))
  grade = each(walk, slope, -slope)
  for middle in [
    v_of(wider, share, depth, depth),
    v_of(width, share, depth + 2.0, depth + 2.0),
    any_dip(edit rng, width, -depth),
    v_of(width, share, depth, depth + change),
    on_grade([(width / 4.0, change)], 0.0),
  ] {
    // At the route's end, one slope's line alone could make a dip of the ground beyond it.
    riser = [(1.0, 6.0), (12.0, 0.0)]
    stretches =
      riser.reversed() + [(any_side(edit rng), 0.0)] + middle + [(any_side(edit rng), 0.0)] + riser
    ground = surveyed(any_route_of(edit rng, on_grade(stretches, grade)), [1.0], :exact)
    expect find_dips(ground, find_faces(ground), Limits {}).is_empty()
  }
}

fn v_of(width: F64, share: F64, fall: F64, climb: F64) -> List<(F64, F64)> {
  [(width * share, -fall), (width * (1.0 - share), climb)]
}

test "scatter doesn't make a dip of a short ramp, so two short flats don't add up to a landing" {
  set_time_limit(120s)
  var rng = random.new(1)
  for _ in 0..2000 {
    (rise, slope) = (between(edit rng, 1.5, 2.0), between(edit rng, 0.065, 0.2))
    flats = List.filled_by(2, _ => (between(edit rng, 12.0, 56.0), 0.0))
    short = (rise / slope, rise * one_of(edit rng, [1.0, -1.0]))
    corners =
      any_route_of(edit rng, [any_run(edit rng), flats[0], short, flats[1], any_run(edit rng)])
    expect Layout(any_survey(edit rng, corners), Limits {}).ramps.size == 1
  }
}

// The 60 in of landing before the ramp begin at the bottom of the dip.
fn dip_at_a_landings_edge() -> Profile {
  surface([
    (0.0, 0.0), (135.0, 0.0), (140.0, -1.5), (145.0, 0.0), (200.0, 0.0),
    (400.0, 15.0), (600.0, 15.0),
  ])
}

test "a landing that begins in a dip doesn't take its slope from the dip's side" {
  report = inspected(dip_at_a_landings_edge(), entered: Limits { straightedge: 72 * inch })
  expect report.layout.parts[1].span == span(140.0, 200.0)
  expect report.findings.map(one => one.kind) == [Kind.hollow]
}

test "a landing that begins in a dip doesn't make a hollow of its ramp's foot" {
  report = inspected(dip_at_a_landings_edge(), entered: Limits { straightedge: 48 * inch })
  expect report.findings.map(one => (one.kind, one.span)) == [(:hollow, span(135.0, 145.0))]
}

test "wherever a dip is, it changes no part's row in the list of parts" (seed: u32) {
  var rng = random.new(seed)
  (width, grade) = (any_width(edit rng), between(edit rng, -0.02, 0.02))
  after = F64(rng.between(12, 80))
  rows = [any_dip(edit rng, width, between(edit rng, 0.25, 2.0)), [(width, 0.0)]].map(middle => {
    stretches = on_grade([(130.0, 0.0)] + middle + [(after, 0.0)], grade) + [(40.0, 3.0)]
    ground = surveyed(any_route_of(edit rng, stretches), [1.0], :exact)
    divided = Layout(ground, Limits {})
    part_rows(ground, divided, divided.parts, divided.ramps)
  })

  expect rows[0].size == rows[1].size
  for i, row in rows[0] {
    expect row.kind == rows[1][i].kind and (row.rise - rows[1][i].rise).abs() <= inch / 100
  }
}

test "on exact heights, the walkway may change its grade a few inches from a dip" (seed: u32) {
  var rng = random.new(seed)
  dip = any_dip(edit rng, any_width(edit rng), between(edit rng, 0.3, 2.0))
  onward = [(F64(rng.between(2, 20)), 0.0), (80.0, 80.0 * between(edit rng, -0.02, 0.02))]
  ground = surveyed(any_route_of(edit rng, [(100.0, 0.0)] + dip + onward), [1.0], :exact)
  expect Layout(either_way(edit rng, ground), Limits {}).parts.size == 1
}

test "a sag with a lip in both its sides isn't a dip, since neither gives a line" {
  for (lip, count) in [(0.0, 1), (-0.5, 0)] {
    ground = surface([
      (0.0, lip), (92.0, lip), (93.0, 0.0), (100.0, 0.0), (110.0, -1.0), (120.0, 0.0), (127.0, 0.0),
      (128.0, -0.5), (240.0, -0.5),
    ])
    expect find_dips(ground, find_faces(ground), Limits {}).size == count
  }
}

// The walkway then rises about as steeply as the dip's long side.
test "a dip is found though the grade beyond it lines up with its side" {
  ground =
    surface([(0.0, 0.0), (100.0, 0.0), (105.0, -0.55), (148.0, 0.0), (152.0, 0.0), (232.0, 1.4)])
  expect kinds_of_parts(inspected(ground)) == "walkway"
  expect kinds_of_parts(inspected(ground.reversed())) == "walkway"
}

// In these surveys, scatter gives a crest to the flat that runs on from the foot of the short ramp.
test "a short ramp isn't a dip, though the flat below it rises again" {
  var rng = random.new(each(618, 1483, 1641))
  (rise, slope) = (between(edit rng, 0.6, 2.0), between(edit rng, 0.065, 0.2))
  flats = List.filled_by(2, _ => {
    length = between(edit rng, 12.0, 56.0)
    (length, length * one_of(edit rng, [0.0, between(edit rng, -0.02, 0.02)]))
  })

  short = (rise / slope, rise * one_of(edit rng, [1.0, -1.0]))
  corners =
    any_route_of(edit rng, [any_run(edit rng), flats[0], short, flats[1], any_run(edit rng)])
  ground = any_survey(edit rng, corners)
  expect Layout(ground, Limits {}).dips.is_empty()
  expect Layout(ground.reversed(), Limits {}).dips.is_empty()
}

test "a dip that ends near the route's end, or at it, is a hollow" {
  dip = [(0.0, 0.0), (100.0, 0.0), (130.0, -0.6), (138.0, 0.0)]
  ground = surface(each(dip[..] + [(144.0, 0.0)], dip[..] + []))
  (forward, backward) = (inspected(ground), inspected(ground.reversed()))
  for report in [forward, backward] {
    expect kinds_of_parts(report) == "walkway" and in_hundredths(report) == [(:hollow, 51)]
  }

  expect forward.findings[0].span.to == 138 * inch
}

test "a route that ends on a short ramp doesn't end in a dip" {
  report = inspected(surface([(0.0, 0.0), (100.0, 0.0), (118.0, 1.35)]))
  expect kinds_of_parts(report) == "walkway landing ramp_up" and report.findings.is_empty()
}

// Less than a foot of flat, or nothing at all. It rises no faster than `most`.
fn any_stub(edit rng: Rng, most: F64) -> List<(F64, F64)> {
  length = F64(one_of(edit rng, [0, rng.between(1, 11), rng.between(1, 11)]))
  grade = one_of(edit rng, [most, between(edit rng, -0.04, most)])
  if length == 0.0 { [] } else { [(length, length * grade)] }
}

test "on exact heights, a dip near either end is walkway, and its gaps are listed" (seed: u32) {
  var rng = random.new(seed)
  dip = any_dip(edit rng, any_width(edit rng), between(edit rng, 0.2, 2.0))
  grade = one_of(edit rng, [0.0, between(edit rng, -0.04, 0.04)])
  stretches = on_grade([(any_side(edit rng), 0.0)] + dip, grade) + any_stub(edit rng, grade)
  ground = either_way(edit rng, surveyed(any_route_of(edit rng, stretches), [0.5], :exact))
  expect Layout(ground, Limits {}).parts.size == 1
  expect_gaps_listed(ground)
}

// In the rest, errors drift so smoothly that the one side which could give a line seems to bend.
test "in 97 surveys of 100, so is one on rounded or scattered heights" {
  set_time_limit(120s)
  var rng = random.new(1), misses = 0
  for _ in 0..2000 {
    dip = any_dip(edit rng, between(edit rng, 4.0, 48.0), between(edit rng, 0.2, surely_shallow))
    stretches = [(any_side(edit rng) + 1.0, 0.0)] + dip + [(between(edit rng, 1.0, 12.0), 0.0)]
    grade = one_of(edit rng, [0.0, between(edit rng, -0.03, 0.03)])
    corners = any_route_of(edit rng, on_grade(stretches, grade))
    ground = any_survey(edit rng, corners)
    turned = either_way(edit rng, ground)
    if Layout(turned, Limits {}).parts.size > 1 { misses += 1 } else { expect_gaps_listed(turned) }
  }

  expect misses <= 60
}

test "a ramp near either end stays a ramp, however its heights are measured" (seed: u32) {
  var rng = random.new(seed)
  for _ in 0..10 {
    (rise, slope) = (between(edit rng, 1.5, 2.5), between(edit rng, 0.065, 0.2))
    short = (rise / slope, rise * one_of(edit rng, [1.0, -1.0]))
    stretches = [(any_side(edit rng), 0.0), short][..] + any_stub(edit rng, 0.0)
    corners = any_route_of(edit rng, stretches)
    ground = any_survey(edit rng, corners)
    expect Layout(either_way(edit rng, ground), Limits {}).ramps.size == 1
  }
}

fn dips_of(corners: [(F64, F64)]) -> List<Span> {
  ground = surface(corners)
  dips = Layout(ground, Limits {}).dips
  expect Layout(ground.reversed(), Limits {}).dips
    == dips.map(dip => Span { from: -dip.to, to: -dip.from })
  dips
}

test "near the route's end, the other side's line alone decides whether the ground comes back" {
  (start, way) = (each(88.0, 0.0), each(1.0, -1.0))
  for (miss, count) in [(0.25, 1), (0.26, 0)] {
    dip = [(0.0, 0.0), (100.0 - start, 0.0), (115.0 - start, -1.5), (130.0 - start, miss * way)]
    expect dips_of(dip).size == count
    expect dips_of(dip[..] + [(141.0 - start, (miss + 0.44) * way)]).size == count
  }
}

test "the ground between a dip and the route's end has to be flat" {
  dip = [(0.0, 0.0), (100.0, 0.0), (110.0, -1.0), (120.0, 0.0)]
  expect dips_of(dip[..] + [(130.0, 0.5)]) == [span(100.0, 120.0)]
  expect dips_of(dip[..] + [(130.0, each(0.6, -0.6))]).is_empty()
  expect dips_of(dip[..] + [(121.0, -6.0), (126.0, -6.0)]).is_empty()
  expect dips_of(dip[..] + [(125.0, 0.0), (126.0, 0.5), (130.0, 0.5)]) == [span(100.0, 120.0)]
}

test "a dip near the route's end needs a foot on its other side, with no lip in it" {
  expect dips_of([(0.0, 0.0), (12.0, 0.0), (22.0, -1.0), (32.0, 0.0)]) == [span(12.0, 32.0)]
  expect dips_of([(0.0, 0.0), (11.0, 0.0), (21.0, -1.0), (31.0, 0.0)]).is_empty()
  expect dips_of([(0.0, 0.5), (40.0, 0.5), (41.0, 0.0), (48.0, 0.0), (58.0, -1.0), (68.0, 0.0)])
    .is_empty()
}

test "a dip with a foot on each side isn't lost to a route's end that's a little higher" {
  expect dips_of([
    (0.0, 0.0), (100.0, 0.0), (110.0, -2.0), (120.0, 0.0), (132.0, 0.0), (140.0, 0.2),
  ]) == [span(100.0, 120.0)]
}

test "the ground between a hump and the route's end isn't a dip" {
  expect dips_of([(0.0, 0.0), (22.0, 0.0), (30.0, 0.75), (31.0, 0.0), (90.0, 0.0)]).is_empty()
  crown = List.filled_by(49, i => (12.0 + F64(i), 1.8 * F64(i * (48 - i)) / 576.0))
  expect dips_of([(0.0, 0.0)][..] + crown + [(160.0, 0.0)]).is_empty()
}

test "a dip near the route's end is taken whole, though its middle nearly comes back" {
  corners = [(0.0, 0.0), (100.0, 0.0), (121.0, -0.57), (124.0, -0.19), (144.0, -0.51), (148.0, 0.0)]
  expect dips_of(corners) == [span(100.0, 148.0)]
}
