// A route, and the same route walked from its other end.
import random { Rng }
import ../examples { Example }
import ./answers { citation, cited, found }
import ./findings { Finding }
import ./geometry { Span, inch }
import ./limits { Limits }
import ./lots {
  any_dip, any_route_of, any_run, any_spacings, any_survey, between, on_grade, one_of,
}
import ./profile { Profile }
import ./reading { read_all }
import ./straightedge { Straightedge }
import ./surfaces { rough, surveyed }

fn turned(stretch: Span) -> Span { Span { from: -stretch.to, to: -stretch.from } }

// What's found from the other end, put back at the route's own stations.
fn found_backward(ground: Profile, entered: Limits) -> List<Finding> {
  found(ground.reversed(), entered: entered)
    .map(one => Finding { ..one, span: turned(one.span), worst_at: -one.worst_at })
    .sorted_by(one => (Int(one.kind), one.span.from))
}

fn expect_same_findings(ground: Profile, entered: Limits = Limits {}) {
  expect cited(ground, entered: entered) == found_backward(ground, entered).map(citation)
}

// Flats of any length and grade, with ramps, lips, steps and perhaps dips between them.
fn any_flats_and_runs(edit rng: Rng, has_dips: Bool) -> List<(F64, F64)> {
  var stretches = List<(F64, F64)>()
  for _ in 0..rng.between(2, 6) {
    grade = one_of(edit rng, [0.0, between(edit rng, -0.04, 0.04)])
    stretches.append(on_grade([(F64(rng.between(13, 140)), 0.0)], grade))
    stretches.append(match rng.below(if has_dips { 5 } else { 3 }) {
      0 | 1 => [any_run(edit rng)]
      2 => [(1.0, one_of(edit rng, [6.0, -6.0, between(edit rng, -1.0, 1.0)]))]
      else => {
        dip = any_dip(edit rng, F64(rng.between(4, 48)), between(edit rng, 0.1, 1.9))
        on_grade(dip + [(13.0, 0.0)], grade)
      }
    })
  }

  any_route_of(edit rng, stretches + [(30.0, 0.0)])
}

fn any_limits(edit rng: Rng) -> Limits {
  Limits {
    straightedge: one_of(edit rng, [12, 24, 24, 48, 120]) * inch,
    max_rise: one_of(edit rng, [6, 30]) * inch,
    min_landing: one_of(edit rng, [36, 60]) * inch,
  }
}

test "each example has the same findings from either end" {
  expect_same_findings(each(Example.library, :sidewalk, :rebuilt).profile())
}

// Only on a peak whose sides are exactly as steep does it have nothing to choose by.
fn is_tied(one: Straightedge, other: Straightedge) -> Bool {
  [one, other].all(edge => edge.underside.left.station == edge.span.middle())
    and not one.underside.is_steeper(other.underside)
    and not other.underside.is_steeper(one.underside)
}

test "on rough ground, it reads the same from either end" (moves: [(u8, i8)], length: u8) {
  (ground, reach) = (rough(moves), (Int(length) + 1) * 2002)
  readings = read_all(ground.reversed(), reach).reversed()
  for i, forward in read_all(ground, reach) {
    backward = readings[i]
    expect forward.edge.span == turned(backward.edge.span)
    if is_tied(forward.edge, backward.edge) { continue }
    expect forward.slope == -backward.slope and forward.support == turned(backward.support)
    expect forward.gap == backward.gap and forward.overhang == backward.overhang
  }
}

test "on exact heights, ramps, flats, lips and steps have the same findings from either end" (
  seed: u32,
) {
  var rng = random.new(seed)
  corners = any_flats_and_runs(edit rng, false)
  expect_same_findings(
    surveyed(corners, any_spacings(edit rng), :exact),
    entered: any_limits(edit rng),
  )
}

// In the rest, a dip's rim is taken on a different sample, which tilts a landing that ends there.
test "on exact heights, 999 of 1,000 routes with dips have the same findings from either end" {
  set_time_limit(120s)
  var rng = random.new(1), misses = 0
  for _ in 0..1000 {
    corners = any_flats_and_runs(edit rng, true)
    (ground, entered) = (surveyed(corners, any_spacings(edit rng), :exact), any_limits(edit rng))
    (forward, backward) = (found(ground, entered: entered), found_backward(ground, entered))
    expect are_alike(forward, backward, 0)
    if forward.map(citation) != backward.map(citation) { misses += 1 }
  }

  expect misses <= 1
}

// The rest mostly have a dip near a change of grade, which is found from one end only.
test "on rounded or scattered heights, 99 routes of 100 have the same findings, to within 3 in" {
  set_time_limit(120s)
  var rng = random.new(1), misses = 0
  entered = Limits { max_rise: 6 * inch }
  for _ in 0..1000 {
    corners = any_flats_and_runs(edit rng, true)
    ground = any_survey(edit rng, corners)
    if not are_alike(found(ground, entered: entered), found_backward(ground, entered), 3 * inch) {
      misses += 1
    }
  }

  expect misses <= 10
}

// Whether they're of the same kinds, and start and end within `slack` of each other.
fn are_alike(these: [Finding], those: [Finding], slack: Int) -> Bool {
  if these.size != those.size { return false }
  for i, one in these {
    (from, to) = (those[i].span.from - one.span.from, those[i].span.to - one.span.to)
    if those[i].kind != one.kind or from.abs() > slack or to.abs() > slack { return false }
  }

  true
}
