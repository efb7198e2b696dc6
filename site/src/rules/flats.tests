// Ramps that are broken into rises, each too small to be a ramp by itself.
import random { Rng }
import ./answers { found, starts }
import ./findings { Kind }
import ./layout { Layout }
import ./limits { Limits }
import ./lots {
  any_dip, any_route_of, any_run, any_spacings, any_survey, between, either_way, on_grade, one_of,
}
import ./surfaces { inches, route_of, span, surface, surveyed }

// Each rib is a rise and then a level tread.
fn ribs(count: Int, run: F64, rise: F64, tread: F64) -> List<(F64, F64)> {
  List.filled_by(2 * count - 1, i => if i % 2 == 0 { (run, rise) } else { (tread, 0.0) })
}

fn ground_of(stretches: [(F64, F64)]) -> Profile {
  surface(route_of([(30.0, 0.0)] + stretches + [(30.0, 0.0)]))
}

test "a ramp of 7% that's measured to 1/4 in is still a ramp, and rises too far" {
  (rise, (spacing, rounding)) = (each(42.0, -42.0), each((1.0, 0.25), (0.5, 0.2)))
  corners = [(0.0, 0.0), (100.0, 0.0), (700.0, rise), (800.0, rise)]
  ground = surveyed(corners, [spacing], :rounded(rounding))
  findings = found(ground)
  expect findings.map(one => (one.kind, one.worst)) == [(Kind.tall_ramp, 42 * inch)]
  expect span(97.0, 703.0).covers(findings[0].span)
}

test "a ribbed ramp is one ramp, from its first rib to its last" {
  expect starts(ground_of(ribs(100, 3.0, 0.48, 3.0))) == "short_flat 0, ramp_up 30, short_flat 627"
  expect starts(ground_of(ribs(100, 4.0, -0.49, 3.0)))
    == "short_flat 0, ramp_down 30, short_flat 727"
}

test "so is a run of small lips" {
  expect starts(ground_of(ribs(100, 1.0, 0.25, 3.0))) == "short_flat 0, ramp_up 30, short_flat 427"
}

test "a ribbed stretch between two runs isn't a landing" {
  ground =
    ground_of([(240.0, 18.0), (5.0, 0.0)] + ribs(11, 3.0, 0.48, 3.0) + [(5.0, 0.0), (240.0, 18.0)])
  expect Layout(ground, Limits {}).ramps.map(ramp => ramp.rise) == [inches(41.28)]
}

test "a landing between two ribbed runs resets the rise, and a short flat doesn't" {
  (flat, wanted) = each((60.0, "landing 147, ramp_up 207"), (59.0, "short_flat 147, ramp_up 206"))
  run = ribs(20, 3.0, 0.48, 3.0)
  expect starts(ground_of(run + [(flat, 0.0)] + run)).contains("ramp_up 30, {wanted},")
}

// Ten ribs take 57 in, along which the threshold slope rises 2.85 in.
test "gentle ribs are a ramp only once they've gained over an inch on the threshold slope" {
  expect starts(ground_of(ribs(10, 3.0, 0.385, 3.0))) == "walkway 0"
  expect starts(ground_of(ribs(10, 3.0, 0.386, 3.0))) == "short_flat 0, ramp_up 30, short_flat 87"
}

test "steeper ribs are a ramp once they rise over 1.7 in within 2 ft" {
  expect starts(ground_of(ribs(4, 3.0, 0.425, 4.0))) == "walkway 0"
  expect starts(ground_of(ribs(4, 3.0, 0.426, 4.0))) == "short_flat 0, ramp_up 30, short_flat 54"
  expect starts(ground_of(ribs(4, 3.0, -0.426, 4.0))) == "short_flat 0, ramp_down 30, short_flat 54"
  expect starts(ground_of(ribs(4, 3.0, 0.426, 5.0))) == "walkway 0"
  expect starts(ground_of(ribs(5, 3.0, 0.47, 3.0))) == "short_flat 0, ramp_up 30, short_flat 57"
}

test "a lip among such ribs neither adds to their rise nor takes from it" {
  for (rise, wanted) in [(0.425, "walkway 0"), (0.426, "short_flat 0, ramp_up 30, short_flat 53")] {
    pair = ribs(2, 3.0, rise, 3.0)
    lip = [(2.0, 0.0), (1.0, each(0.6, -0.6)), (2.0, 0.0)]
    expect starts(ground_of(pair + lip + pair)) == wanted
  }
}

test "such a ramp takes nothing from the landings beside it, though they slope the same way" {
  landing = [(60.0, 1.2)]
  ground =
    ground_of([(40.0, 3.0)][..] + landing + ribs(4, 3.0, 0.43, 3.0) + landing + [(40.0, 3.0)])
  expect starts(ground).contains("landing 70, ramp_up 130, landing 151, ramp_up 211")
}

test "lips of over half an inch don't add up to a ramp" {
  expect starts(ground_of(ribs(5, 1.0, 0.51, 3.0))) == "walkway 0"
  expect starts(ground_of(ribs(5, 1.0, 0.5, 3.0))) == "short_flat 0, ramp_up 30, short_flat 47"
}

test "however coarsely it's rounded, a ramp that's too tall is found, and no more than it" (
  seed: u32,
) {
  var rng = random.new(seed)
  (slope, rise) = (between(edit rng, 0.07, 0.12), one_of(edit rng, [42.0, -42.0]))
  corners = any_route_of(edit rng, [(100.0, 0.0), (42.0 / slope, rise), (100.0, 0.0)])
  rounding = between(edit rng, 0.125, 0.5)
  ground = surveyed(corners, [between(edit rng, 0.25, 2.0)], :rounded(rounding))
  ramps = Layout(ground, Limits {}).ramps
  expect ramps.size == 1 and ramps[0].rise > 30 * inch
  expect span(90.0, corners[2].0 + 10.0).covers(ramps[0].span)
}

test "the foot of a ribbed ramp isn't a dip, with a rib for its rim" {
  ground = ground_of([(27.0, -0.68)] + ribs(20, 3.0, 0.48, 3.0))
  expect Layout(ground, Limits {}).dips.is_empty()
  expect starts(ground) == "short_flat 0, ramp_up 57, short_flat 174"
}

test "a ribbed ramp goes on over a flat until it has lost an inch on the threshold slope" {
  run = ribs(20, 3.0, 0.48, 3.0)
  expect starts(ground_of(run + [(20.0, 0.0)] + run)) == "short_flat 0, ramp_up 30, short_flat 284"
  expect starts(ground_of(run + [(21.0, 0.0)] + run)).contains("short_flat 147, ramp_up 168")
}

// Two feet of warning domes, which are 0.2 in tall, on a slope of 7.5%.
const domes = List.filled_by(24, i => (1.0, if i % 2 == 0 { 0.275 } else { -0.125 }))

test "domes at the end of a ramp don't make a landing of a short flat" {
  (run, flat) = ([(216.0, 16.2)], [(40.0, 0.0)])
  for middle in [domes + flat + [(24.0, 1.8)], [(24.0, 1.8)][..] + flat + domes] {
    ground = ground_of(run[..] + middle + run)
    findings = found(ground)
    expect findings.any(one => one.kind == :tall_ramp and one.worst == 36 * inch)
    expect findings.any(one => one.kind == :short_landing and one.worst <= 43 * inch)
  }
}

// Up to 4 ft of domes or cleats on level ground.
fn any_ribs(edit rng: Rng) -> List<(F64, F64)> {
  height = one_of(edit rng, [0.2, between(edit rng, 0.1, 0.4)])
  pitch = one_of(edit rng, [2.35, between(edit rng, 1.6, 6.0)])
  rib = [(0.3, height), (0.6, 0.0), (0.3, -height), (pitch - 1.2, 0.0)]
  count = (between(edit rng, 6.0, 48.0) / pitch).to_int() else panic("that's a small number")
  List.filled_by(4 * count, i => rib[i % 4])
}

test "in 2,000 surveys, ribs on a ramp never let a flat that's a foot short reset the rise" {
  var rng = random.new(1), misses = 0
  for _ in 0..2000 {
    slope = one_of(edit rng, [0.065, 0.075, 0.083, between(edit rng, 0.065, 0.12)])
      * one_of(edit rng, [1.0, -1.0])
    run = on_grade([(between(edit rng, 40.0, 41.0), 0.0)], slope)
    corners =
      any_route_of(edit rng, run + on_grade(any_ribs(edit rng), slope) + [(48.0, 0.0)] + run)
    exact = surveyed(corners, any_spacings(edit rng), :exact)
    ground = one_of(edit rng, [exact, any_survey(edit rng, corners)])
    if Layout(either_way(edit rng, ground), Limits {}).ramps.size > 1 { misses += 1 }
  }

  expect misses == 0
}

test "domes in the middle of a ramp aren't a flat" {
  expect starts(ground_of([(40.0, 3.0)][..] + domes + [(40.0, 3.0)]))
    == "short_flat 0, ramp_up 30, short_flat 134"
}

// The threshold slope rises 0.2 in along each rib.
test "two ribs go with the ramp before them, if they're steeper than the threshold" {
  for (count, rise, corner) in [(2, 0.21, 78), (2, 0.2, 70), (1, 0.45, 70)] {
    ground = ground_of([(40.0, 3.0), (3.0, 0.0)] + ribs(count, 1.0, rise, 3.0))
    expect starts(ground) == "short_flat 0, ramp_up 30, short_flat {corner}"
  }
}

test "ribs that are over a foot from a ramp don't go with it" {
  for (flat, corner) in [(11.0, 86), (12.0, 70)] {
    ground = ground_of([(40.0, 3.0), (flat, flat * 0.03)] + ribs(2, 1.0, 0.35, 3.0))
    expect starts(ground) == "short_flat 0, ramp_up 30, short_flat {corner}"
  }
}

test "domes on a landing aren't more of the ramp" {
  dome = [(0.3, 0.2), (0.6, 0.0), (0.3, -0.2), (0.8, 0.0)]
  pad = List.filled_by(48, i => dome[i % 4])
  corners = route_of([(40.1, 3.0)][..] + pad + [(20.0, 0.0)] + pad + [(40.0, 3.0)])
  parts = Layout(surveyed(corners, [0.75], :exact), Limits {}).parts
  expect parts.map(part => part.kind.name) == ["ramp_up", "landing", "ramp_up"]
}

test "in 2,000 surveys, a landing with a foot to spare always resets the rise, though it has ribs" {
  var rng = random.new(1), misses = 0
  for _ in 0..2000 {
    (run, pad) = ([any_run(edit rng)], any_ribs(edit rng))
    corners = any_route_of(edit rng, run[..] + pad + [(72.0 - pad.sum(side => side.0), 0.0)] + run)
    exact = surveyed(corners, any_spacings(edit rng), :exact)
    ground = one_of(edit rng, [exact, any_survey(edit rng, corners)])
    if Layout(either_way(edit rng, ground), Limits {}).ramps.size < 2 { misses += 1 }
  }

  expect misses == 0
}

// A sample on the side of a gap can leave a sliver that's truly not steep, but no more than that.
fn expect_whole_boardwalk(seed: u32) {
  var rng = random.new(seed)
  (width, depth) = (one_of(edit rng, [3.5, 5.5]), between(edit rng, 0.15, 1.0))
  board = [(width, 0.0), (0.01, -depth), (0.25, 0.0), (0.01, depth)]
  slope = between(edit rng, 0.065, 0.083) * one_of(edit rng, [1.0, -1.0])
  boards = on_grade(List.filled_by(4 * rng.between(5, 12), i => board[i % 4]), slope)
  corners =
    any_route_of(edit rng, [(between(edit rng, 40.0, 41.0), 0.0)][..] + boards + [(40.0, 0.0)])
  parts = Layout(surveyed(corners, any_spacings(edit rng), :exact), Limits {}).parts
  expect parts.size >= 3 and not parts[0].is_ramp() and not parts[parts.size - 1].is_ramp()
  expect parts[1..parts.size - 1].all(part => part.is_ramp() or part.span.length() <= inch)
}

test "on exact heights, the gaps between its boards don't break up a short ramp" (seed: u32) {
  expect_whole_boardwalk(seed)
}

// In the first, every fourth sample is in a gap, and the second has a sliver. In the last two, some
// boards are nearly narrow enough to be domes.
test "a ramp of boards is whole in the surveys that were hardest to get right" {
  expect_whole_boardwalk(each(28_624, 654_152_339, 427, 9540))
}

// Two runs of 18 in, and 84 in between them. The middle 24 of those have domes, and rise by `rise`.
fn domes_between_runs(rise: F64) -> Profile {
  shape = surface([
    (0.0, 0.0), (100.0, 0.0), (340.0, 18.0), (370.0, 18.0), (394.0, 18.0 + rise),
    (424.0, 18.0 + rise), (664.0, 36.0 + rise), (764.0, 36.0 + rise),
  ])
  points = shape.points.map(point => {
    is_dome = span(371.0, 393.0).has(point.station) and point.station / inch % 2 == 1
    Point { ..point, height: point.height + if is_dome { inches(0.2) } else { 0 } }
  })

  Profile.of(points) else panic("the stations haven't changed")
}

test "2 ft of domed ramp doesn't join two short flats into a landing" {
  ground = domes_between_runs(1.8)
  findings = found(ground)
  expect findings.filter(one => one.kind == :tall_ramp).map(one => (one.span, one.worst))
    == [(span(100.0, 664.0), inches(37.8))]
  expect findings.filter(one => one.kind == :short_landing).map(one => one.span)
    == [span(340.0, 370.0), span(394.0, 424.0)]
}

test "the same domes on level ground leave a landing, and no finding" {
  ground = domes_between_runs(0.0)
  expect found(ground).is_empty()
}

// Up to 3 ft of ribs on a slope, perhaps with a lip or a dip in the middle.
fn any_short_climb(edit rng: Rng) -> List<(F64, F64)> {
  slope = between(edit rng, 0.03, 0.16) * one_of(edit rng, [1.0, -1.0])
  halves = List.filled_by(2, _ => {
    (pad, most) = (any_ribs(edit rng), 4 * rng.between(1, 7))
    on_grade(pad[..min(pad.size, most)], slope)
  })

  middle = match rng.below(4) {
    0 => [(0.01, between(edit rng, -1.9, 1.9))]
    1 => any_dip(edit rng, between(edit rng, 4.0, 20.0), between(edit rng, 0.2, 2.0))
    else => List<(F64, F64)>()
  }

  halves[0] + middle + halves[1]
}

// Tries every pair of samples in a flat, as README.md words the rule.
fn expect_no_sharp_rise(ground: Profile, entered: Limits) {
  divided = Layout(ground, entered)
  filled = ground.bridged(divided.dips)
  lips = divided.faces.filter(face => {
    (filled.point_at(face.span.to).height - filled.point_at(face.span.from).height).abs() > inch / 2
      and not divided.dips.any(dip => dip.overlaps(face.span))
  })

  for first, start in filled.points {
    var rise = 0
    for i in first..filled.piece_count() {
      piece = filled.between(i, i + 1)
      kind = divided.parts[divided.index_at(piece.from)].kind
      if piece.to - start.station > 24 * inch or kind is :ramp_up | :ramp_down | :step { break }
      if not lips.any(lip => lip.span.covers(piece)) { rise += filled.piece(i).rise() }
      expect rise.abs() <= inch / 2 + 24 * inch * entered.ramp_above / 10_000
    }
  }
}

test "no flat rises in 2 ft by over 1/2 in more than the threshold slope does" (seed: u32) {
  var rng = random.new(seed)
  for _ in 0..10 {
    middle = any_short_climb(edit rng)
    corners = any_route_of(edit rng, [(30.0, 0.0)][..] + middle + [(30.0, 0.0)])
    exact = surveyed(corners, any_spacings(edit rng), :exact)
    ground = one_of(edit rng, [exact, any_survey(edit rng, corners)])
    expect_no_sharp_rise(ground, Limits { ramp_above: one_of(edit rng, [500, 500, 300, 800]) })
  }
}

test "ribs that rise 1.8 in along 2 ft never join two short flats into a landing" (seed: u32) {
  var rng = random.new(seed)
  for _ in 0..10 {
    (count, way) = (one_of(edit rng, [4, 6, 8, 12]), one_of(edit rng, [1.0, -1.0]))
    (pitch, rise) = (24.0 / F64(count), 1.8 / F64(count))

    // A rib of over 1/2 in would be a lip, which is left out.
    dome = between(edit rng, 0.0, min(0.2, 0.5 - rise))
    rib = [(1.0, way * rise + dome), (pitch - 1.0, -dome)]
    flats = List.filled_by(2, _ => (F64(rng.between(18, 52)), 0.0))
    run = (40.0, 3.0 * way)
    stretches = [run, flats[0]][..] + List.filled_by(2 * count, i => rib[i % 2]) + [flats[1], run]
    ground = surveyed(any_route_of(edit rng, stretches), [one_of(edit rng, [0.5, 1.0])], :exact)
    expect Layout(either_way(edit rng, ground), Limits {}).ramps.size == 1
  }
}
