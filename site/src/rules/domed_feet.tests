// The gap at the foot of a ramp that has warning domes. Lengths are in inches.
import random { Rng }
import ./answers { found }
import ./findings { Finding, Kind }
import ./geometry { inch }
import ./limits { Limits }
import ./lots { any_route_of, any_spacings, between, one_of, with_domes }
import ./profile { Profile }
import ./streets { crossing, graded }
import ./surfaces { Flaw, flawed, inches, raised, rough, span, surveyed }

const to_the_millimeter = Flaw.rounded(1.0 / 25.4)

fn hollows(ground: Profile, entered: Limits = Limits {}) -> List<Finding> {
  found(ground, entered: entered).filter(one => one.kind == :hollow)
}

// Its foot is at 204 in, where the crossing ends.
fn curb_ramp(spacing: F64) -> Profile {
  surveyed(graded([(15.0, -2.0), (2.0, -4.0), (7.0, 7.5), (10.0, 1.0)]), [spacing], :exact)
}

// The heights have to be 1/2 in apart.
fn domed_and_rounded(ground: Profile, from: F64 = 204.0) -> Profile {
  flawed(raised(ground, span(from, from + 24.0), [0.0, 0.0, 0.2, 0.2]), to_the_millimeter)
}

// Cuts a V into the ground.
fn hollowed(ground: Profile, from: F64, to: F64, depth: F64) -> Profile {
  cut = span(from, to)
  ground.moved_by(ground.points.map(point => {
    inside = max(min(point.station - cut.from, cut.to - point.station), 0)
    -2 * inches(depth) * inside / cut.length()
  }))
}

fn from_other_end(ground: Profile) -> Profile {
  var points = copy ground.reversed().points
  for edit point in points { point.station += ground.span().to }
  Profile.of(points) else panic("they're in order")
}

test "a sound curb ramp with domes has no finding on rounded heights, from either end" {
  ground = domed_and_rounded(curb_ramp(0.5))
  expect found(ground, all: [crossing(0.0, 17.0)]) == []
  expect found(from_other_end(ground), all: [crossing(17.0, 34.0)]) == []
}

test "nor on scattered heights, with the domes at its foot or just above" {
  from = each(204.0, 210.0)
  domed = raised(curb_ramp(1.0), span(from, from + 24.0), [0.0, 0.2])
  expect found(flawed(domed, :added([-0.02, 0.0, 0.02])), all: [crossing(0.0, 17.0)]) == []
}

test "nor under a longer straightedge, but its domes and errors are a hollow under a lower limit" {
  (ground, all) = (domed_and_rounded(curb_ramp(0.5)), [crossing(0.0, 17.0)])
  expect found(ground, all: all, entered: Limits { straightedge: 48 * inch }) == []

  findings = found(ground, all: all, entered: Limits { max_gap: inches(0.2) })
  expect findings.map(one => one.kind) == [Kind.hollow]
  expect findings[0].span.has(inches(204.0)) and inches(0.795) <= findings[0].worst < inches(0.805)
}

test "a hollow in its gutter is still cited" {
  ground = domed_and_rounded(hollowed(curb_ramp(0.5), 192.0, 202.0, 0.6))
  findings = found(ground, all: [crossing(0.0, 17.0)]).sorted_by(one => one.kind.name)
  expect findings.map(one => one.kind) == [Kind.hollow, :steep_crossing]
  expect findings[0].span.has(inches(197.0))
}

test "a hollow further up is the only finding" {
  ground = domed_and_rounded(hollowed(curb_ramp(0.5), 258.0, 270.0, 0.4))
  findings = found(ground, all: [crossing(0.0, 17.0)])
  expect findings.map(one => one.kind) == [Kind.hollow]
  expect findings[0].span.has(inches(264.0)) and inches(0.425) <= findings[0].worst < inches(0.435)
}

// Two ramps of 21 in, with domes at the foot of the second.
fn two_ramps(flat: F64) -> Profile {
  corners = graded([(10.0, 0.0), (25.0, 7.0), (flat / 12.0, 1.0), (25.0, 7.0), (10.0, 0.0)])
  domed_and_rounded(surveyed(corners, [0.5], :exact), from: 420.0 + flat)
}

test "a short flat below domes still doesn't reset the rise, and a long one does" {
  findings = found(two_ramps(58.0)).sorted_by(one => one.span.from)
  expect findings.map(one => one.kind) == [Kind.tall_ramp, :short_landing]
  expect inches(42.55) <= findings[0].worst < inches(42.65)
  expect found(two_ramps(66.0)) == []
}

test "a wide hollow under the domes is cited, though its bottom looks like a foot" {
  ground = domed_and_rounded(hollowed(curb_ramp(0.5), 204.0, 228.0, each(0.5, 0.75)))
  expect hollows(ground).any(one => one.span.has(inches(216.0)))
}

test "a ramp that's shorter than its domes has no hollow" {
  corners = graded([(15.0, -2.0), (2.0, -4.0), (1.5, 8.0), (10.0, 1.0)])
  ground = domed_and_rounded(surveyed(corners, [0.5], :exact))
  expect hollows(ground) == [] and hollows(from_other_end(ground)) == []
}

test "domes don't excuse the gap between two ramps that face each other" {
  corners = graded([(15.0, -2.0), (2.0, -7.0), (7.0, 7.5), (10.0, 1.0)])
  ground = domed_and_rounded(surveyed(corners, [0.5], :exact))
  expect hollows(ground).any(one => one.span.has(inches(204.0)))
}

test "two lips that scatter makes look like domes excuse no gap" {
  lips = [(0.0, 0.0), (84.0, 0.0), (84.5, 0.35), (87.5, 0.35), (88.0, 0.7), (90.0, 0.7)]
  ground = surveyed(lips + [(150.0, 5.2), (220.0, 5.2)], [1.0], :added([-0.04, 0.04]))
  expect hollows(ground).map(one => one.span) == [span(73.0, 101.0)]
}

test "samples fit a band just if none is further than that from the line of two around it" (
  moves: [(u8, i8)],
  height: u16,
) {
  points = rough(moves[..min(moves.size, 8)]).points
  var furthest = 0
  for last in 2..points.size {
    for first in 0..last - 1 {
      line = Line { left: points[first], right: points[last] }
      for between_them in points[first + 1..last] {
        furthest = max(furthest, line.scaled_clearance(between_them).abs().ceil_div(line.run()))
      }
    }
  }

  expect fits_band(points, height) == (furthest <= height)
  expect fits_band(points, furthest) and (furthest == 0 or not fits_band(points, furthest - 1))
}

// A street, a gutter, a ramp with its foot at 96 in, and a landing.
fn any_ramp_from_gutter(edit rng: Rng, spacings: [F64]) -> Profile {
  (gutter, ramp) = (between(edit rng, 24.0, 36.0), between(edit rng, 36.0, 84.0))
  stretches = [
    (96.0 - gutter, -0.02 * (96.0 - gutter)),
    (gutter, gutter * between(edit rng, -0.045, -0.02)),
    (ramp, ramp * between(edit rng, 0.065, 0.12)),
    (66.0, 0.66),
  ]

  surveyed(any_route_of(edit rng, stretches), spacings, :exact)
}

// Errors that put two heights out from each other by up to `spread`.
fn any_errors(edit rng: Rng, spread: F64) -> Flaw {
  most = spread / 2.0
  match rng.below(4) {
    0 => :rounded(spread)
    1 => :added(List.filled_by(997, _ => between(edit rng, -most, most)))
    2 => :added(List.filled_by(997, _ => one_of(edit rng, [-most, most])))
    else => :added(List.filled_by(rng.between(2, 7), _ => one_of(edit rng, [-most, 0.0, most])))
  }
}

// Adds 2 ft of domes, and errors. Together they're under the `deepest` hollow.
fn any_domed_survey(edit rng: Rng, plain: Profile, from: F64, deepest: F64 = 0.25) -> Profile {
  spread = one_of(edit rng, [0.04, between(edit rng, 0.001, 0.08)])
  tallest = deepest - 0.001 - spread
  height = one_of(edit rng, [min(0.2, tallest), between(edit rng, 0.15, tallest)])
  flawed(with_domes(edit rng, plain, from, from + 24.0, height), any_errors(edit rng, spread))
}

test "no sound ramp has a hollow, if its domes and errors are within the limit" (seed: u32) {
  var rng = random.new(seed)
  deepest = one_of(edit rng, [0.25, 0.25, between(edit rng, 0.25, 0.5)])
  entered = Limits { max_gap: inches(deepest) }
  plain =
    any_ramp_from_gutter(edit rng, [one_of(edit rng, [0.25, 0.5, between(edit rng, 0.25, 0.5)])])
  from = one_of(edit rng, [96.0, between(edit rng, 96.0, 104.0), between(edit rng, 96.0, 120.0)])
  ground = any_domed_survey(edit rng, plain, from, deepest: deepest)
  expect hollows(ground, entered: entered) == []
  expect hollows(from_other_end(ground), entered: entered) == []
}

// In the rest, the heights miss nearly all of the domes, or domes make a ramp of the gutter.
test "nor do 998 of 1,000 with heights up to 1 in apart, and domes that may be in the gutter" {
  set_time_limit(120s)
  var rng = random.new(1), misses = 0
  for _ in 0..1000 {
    spacings: List<F64> = if rng.below(2) == 0 { [1.0] } else { any_spacings(edit rng) }
    plain = any_ramp_from_gutter(edit rng, spacings)
    from = one_of(edit rng, [96.0, between(edit rng, 76.0, 120.0)])
    if not hollows(any_domed_survey(edit rng, plain, from)).is_empty() { misses += 1 }
  }

  expect misses <= 2
}

// Now and then a lip is read in its side, and is listed in its place.
test "a real hollow is cited, anywhere from the gutter to the foot itself" (seed: u32) {
  var rng = random.new(seed)
  (bottom, half) = (between(edit rng, 80.0, 96.0), between(edit rng, 7.0, 12.0))
  plain = any_ramp_from_gutter(edit rng, any_spacings(edit rng))
  cut = hollowed(plain, bottom - half, bottom + half, between(edit rng, 0.5, 0.65))
  ground = any_domed_survey(edit rng, cut, one_of(edit rng, [96.0, between(edit rng, 96.0, 104.0)]))
  expect found(ground).any(one => match one.kind {
    :hollow => one.span.has(inches(bottom))
    :lip => one.span.overlaps(span(bottom - half, bottom + half))
    else => false
  })
}
