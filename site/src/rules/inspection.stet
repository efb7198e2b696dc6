import ./findings { Finding, Kind, are_apart, merge }
import ./geometry { Span }
import ./layout { Layout }
import ./limits { Limits }
import ./parts { Part }
import ./profile { Profile }
import ./reading { Reading }
import ./rise_rule
import ./verdicts { judge_gap, judge_slope }

pub data Inspection { layout: Layout, findings: List<Finding> }

// `readings` has one for each sample, in order.
pub fn inspect(profile: Profile, readings: [Reading], limits: Limits) -> Inspection {
  claim are_apart(result.findings)

  // However many short flats break up a climb, it's reported if it rises too far.
  claim rise_rule.reports_every_climb(result.findings, profile, result.layout.parts, limits)

  layout = Layout(profile, limits)
  failures = rise_failures(layout, limits)
    + face_failures(layout, limits)
    + short_landings(layout.parts)
    + short_part_failures(profile, layout, limits)
    + reading_failures(profile, readings, layout, limits)
  findings = merge(failures)
  proof rise_rule.follows_from_ramps(findings, profile, layout.parts, layout.ramps, limits)
  Inspection { layout, findings }
}

fn failure_along(span: Span, kind: Kind, reading: Int) -> Finding {
  Finding { kind, span, worst: reading, worst_at: span.middle() }
}

fn rise_failures(layout: Layout, limits: Limits) -> List<Finding> {
  tall = layout.ramps.filter(ramp => ramp.rise > limits.max_rise)
  tall.map(ramp => failure_along(ramp.span, :tall_ramp, ramp.rise))
}

fn face_failures(layout: Layout, limits: Limits) -> List<Finding> {
  layout.faces.filter(face => face.height.abs() > limits.max_lip).map(face => {
    height = face.height.abs()
    failure_along(face.span, if height > limits.step_above { :step } else { :lip }, height)
  })
}

// A flat at either end of the route is left out, since it may go on beyond the measurements.
fn short_landings(parts: [Part]) -> List<Finding> {
  var failures = List<Finding>()
  for i in 1..parts.size - 1 {
    if parts[i].kind == :short_flat and (parts[i - 1].is_ramp() or parts[i + 1].is_ramp()) {
      failures.push(failure_along(parts[i].span, :short_landing, parts[i].span.length()))
    }
  }

  failures
}

// The straightedge can't lie on a part that's shorter than itself, so those are measured from end
// to end. Otherwise a longer straightedge would pass a short, steep ramp.
fn short_part_failures(profile: Profile, layout: Layout, limits: Limits) -> List<Finding> {
  var failures = List<Finding>()
  for part in layout.parts {
    if part.span.length() > limits.straightedge { continue }
    slope = layout.line_of(part, profile).slope().abs()
    if part.is_ramp() and slope > limits.max_ramp_slope {
      failures.push(failure_along(part.span, :steep_slope, slope))
    } else if part.kind == :landing and slope > limits.max_landing_slope {
      failures.push(failure_along(part.span, :sloped_landing, slope))
    }
  }

  failures
}

fn reading_failures(
  profile: Profile,
  readings: [Reading],
  layout: Layout,
  limits: Limits,
) -> List<Finding> {
  slopes = readings.map(reading => slope_failure(reading, layout, limits))
  gaps = readings.map(reading => gap_failure(reading, profile, layout, limits))
  joined_to_neighbors(slopes) + joined_to_neighbors(gaps)
}

fn slope_failure(reading: Reading, layout: Layout, limits: Limits) -> Finding? {
  verdict = judge_slope(reading, layout, limits)
  if verdict.outcome != :over { return none }
  worst_at = reading.edge.span.middle()
  Finding { kind: verdict.kind, span: reading.support, worst: reading.slope.abs(), worst_at }
}

fn gap_failure(reading: Reading, profile: Profile, layout: Layout, limits: Limits) -> Finding? {
  if judge_gap(reading, profile, layout, limits).outcome != :over { return none }
  worst_at = reading.edge.span.middle()
  Finding { kind: :hollow, span: reading.hollow, worst: reading.gap, worst_at }
}

// Failures in neighboring positions adjoin, even if the straightedge rested on different ground.
fn joined_to_neighbors(by_position: [Finding?]) -> List<Finding> {
  var failures = List<Finding>()
  for i, found in by_position {
    var failure = found else continue
    if i > 0 and by_position[i - 1] is some(previous) and previous.kind == failure.kind {
      failure.span.from = min(failure.span.from, previous.span.to)
      failure.span.to = max(failure.span.to, previous.span.from)
    }

    failures.push(failure)
  }

  failures
}
