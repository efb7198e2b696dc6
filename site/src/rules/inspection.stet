import ./failure_proofs { adds_nothing, are_joined_from, has_all_joined }
import ./failure_rule {
  Evidence, gives_limit_missed, has_position_on, is_hollow_reading, is_short_landing,
  is_steep_along, is_steep_part, is_steep_reading, is_tall_face, is_tall_ramp,
}
import ./findings { Finding, Kind, are_apart, merge }
import ./geometry { Span }
import ./landing_rule
import ./landings { Landings, flats_along, held_parts }
import ./layout { Layout }
import ./limits { Limits }
import ./marks { Marks }
import ./parts { Part, has_true_landings, has_whole_flats }
import ./profile { Profile }
import ./ramps { Ramp, find_ramps }
import ./reading { Reading }
import ./rise_rule
import ./rises { counted_ramps, leveled }
import ./verdicts { cited_slope, judge_gap, judge_ground, judge_slope }

// `ramps` are the layout's, with marked ground counted as level, and joined across any flat that
// misses a curb ramp's limit.
pub data Inspection {
  layout: Layout,
  landings: Landings,
  ramps: List<Ramp>,
  findings: List<Finding>,
}

// `readings` has one for each sample, in order.
pub fn inspect(
  profile: Profile,
  readings: [Reading],
  limits: Limits,
  marks: Marks = Marks(),
) -> Inspection {
  require readings.size == profile.points.size
  require limits.min_landing > 0 and limits.min_curb_landing > 0 and limits.max_rise >= 0
  spec evidence = Evidence {
    profile,
    readings,
    layout: result.layout,
    landings: result.landings,
    ramps: result.ramps,
    marks,
    limits,
  }

  spec counted = leveled(profile, marks)
  spec held = held_parts(result.layout.parts, marks, limits)
  claim result.layout == Layout(profile, limits)
  claim result.landings == Landings(result.layout, marks, limits)
  claim result.ramps
    == counted_ramps(held_ramps(profile, result.layout, marks, limits), counted, marks)

  // Every failure is inside a finding, and those that touch or are neighbors are inside the same.
  claim evidence.is_all_listed(result.findings)
  claim are_apart(result.findings) and evidence.has_neighbors_joined(result.findings)

  // A finding's start, end, worst reading and ground all come from its failures.
  claim every finding in result.findings {
    evidence.gives_ends_of(finding)
      and evidence.gives_worst_of(finding)
      and evidence.gives_ground_of(finding)
  }

  // A landing that's too short gives the limit of its flat, and falls short of that.
  claim every finding in result.findings {
    finding.kind != :short_landing
      or gives_limit_missed(finding, result.layout.parts, marks, limits)
  }

  // Where no mark bears on a flat, its landings are the ones that the heights gave it.
  claim landing_rule.keeps_unmarked_landings(
    result.landings.all, result.layout.parts, marks, limits,
  )

  // However many short flats and marks break up a climb, it's reported if it rises too far.
  claim rise_rule.reports_every_climb(result.findings, counted, marks, result.layout.parts, limits)
  claim rise_rule.reports_every_climb(result.findings, counted, marks, held, limits)
  claim rise_rule.reports_every_rise(
    result.findings, profile, counted, marks, result.layout.faces, result.layout.dips, limits,
  )

  layout = Layout(profile, limits)
  landings = Landings(layout, marks, limits)
  proof landing_rule.needs_the_unmarked_landings(
    landings.all,
    layout.parts,
    profile.span(),
    marks,
    limits,
  )
  uncounted = held_ramps(profile, layout, marks, limits)
  ramps = counted_ramps(uncounted, leveled(profile, marks), marks)
  failures = all_failures(profile, readings, layout, landings, ramps, marks, limits)
  findings = merge(failures)
  spec found = Evidence { profile, readings, layout, landings, ramps, marks, limits }
  proof failure_proofs.follows_from_merging(found, failures, findings)
  prove every finding in findings { found.gives_ends_of(finding) } by {
    failure_proofs.ends_follow(found, findings, finding)
  }

  proof rise_rule.follows_from_ramps(
    findings, profile, counted, marks, layout.parts, uncounted, ramps, limits,
  )
  proof rise_rule.follows_from_ramps(
    findings,
    profile,
    counted,
    marks,
    held_parts(layout.parts, marks, limits),
    uncounted,
    ramps,
    limits,
  )
  proof rise_rule.follows_from_slopes(findings, profile, counted, marks, layout, limits)
  Inspection { layout, landings, ramps, findings }
}

// A flat that's too short to be a landing never resets a rise, whichever limit it misses.
fn held_ramps(profile: Profile, layout: Layout, marks: Marks, limits: Limits) -> List<Ramp> {
  proved require has_true_landings(layout.parts, limits.min_landing)
    and has_whole_flats(layout.parts)
  proved require rise_rule.covers_every_climb(layout.ramps, layout.parts, limits.min_landing)
  claim if limits.min_curb_landing <= limits.min_landing { result == layout.ramps }
  claim rise_rule.covers_every_climb(result, layout.parts, limits.min_landing)
  claim rise_rule.covers_every_climb(
    result,
    held_parts(layout.parts, marks, limits),
    limits.min_landing,
  )

  held = held_parts(layout.parts, marks, limits)
  if held == layout.parts { return layout.ramps }

  ramps = find_ramps(profile, held)
  proof rise_rule.follows_from_landings(ramps, held, limits.min_landing)
  ramps
}

fn all_failures(
  profile: Profile,
  readings: [Reading],
  layout: Layout,
  landings: Landings,
  ramps: [Ramp],
  marks: Marks,
  limits: Limits,
) -> List<Finding> {
  require limits.min_landing > 0
  spec evidence = Evidence { profile, readings, layout, landings, ramps, marks, limits }
  claim evidence.is_all_listed(result)
  claim has_all_joined(evidence, result)
  claim adds_nothing(evidence, result)
  claim rise_rule.reports_tall_ramps(result, ramps, limits.max_rise)

  of_layout = rise_failures(ramps, limits)
    + face_failures(layout, limits)
    + short_landings(layout.parts, marks, limits)
    + end_to_end_failures(profile, layout, landings, marks, limits)
  prove every failure: Finding {
    of_layout.has(failure) == evidence.has_layout_failure(failure)
  }

  prove every failure in of_layout { evidence.has_failure(failure) }
  prove adds_nothing(evidence, of_layout)
  of_layout + reading_failures(profile, readings, layout, landings, ramps, marks, limits)
}

fn failure_along(span: Span, kind: Kind, reading: Int) -> Finding {
  Finding { kind, span, worst: reading, worst_at: span.middle() }
}

fn rise_failures(ramps: [Ramp], limits: Limits) -> List<Finding> {
  claim every failure: Finding { result.has(failure) == is_tall_ramp(failure, ramps, limits) }
  claim rise_rule.reports_tall_ramps(result, ramps, limits.max_rise)

  tall = ramps.filter(ramp => ramp.rise > limits.max_rise)
  tall.map(ramp => failure_along(ramp.span, :tall_ramp, ramp.rise))
}

fn face_failures(layout: Layout, limits: Limits) -> List<Finding> {
  claim every failure: Finding { result.has(failure) == is_tall_face(failure, layout, limits) }

  layout.faces.filter(face => face.is_listed(limits)).map(face => {
    failure_along(face.span, if face.is_step(limits) { :step } else { :lip }, face.height.abs())
  })
}

// A flat at either end of the route is left out, since it may go on beyond the measurements.
fn short_landings(parts: [Part], marks: Marks, limits: Limits) -> List<Finding> {
  claim every failure: Finding {
    result.has(failure) == is_short_landing(failure, parts, marks, limits)
  }

  flats_along(parts, 0, parts.size, marks, limits).filter_map(flat => {
    (before, after) = (try parts.get(flat.first - 1), try parts.get(flat.last + 1))
    if not flat.is_short() or not (before.is_ramp() or after.is_ramp()) { return none }
    failure = failure_along(flat.span, :short_landing, flat.span.length())
    Finding { ..failure, own_limit: flat.limit() }
  })
}

// The straightedge never lies on a part that's shorter than itself, or has no sample near its
// middle, so those are measured from end to end. Otherwise they'd pass, however steep.
fn end_to_end_failures(
  profile: Profile,
  layout: Layout,
  landings: Landings,
  marks: Marks,
  limits: Limits,
) -> List<Finding> {
  require limits.min_landing > 0
  claim every failure: Finding {
    result.has(failure) == is_steep_part(failure, profile, layout, landings, marks, limits)
  }

  judged = layout.parts.filter(part => part.is_ramp()) + landings.all
  var failures = List<Finding>()
  for at, part in judged {
    invariant every earlier in 0..at {
      every failure: Finding {
        if failure.kind.is_slope()
            and is_steep_along(failure, judged[earlier], profile, layout, marks, limits) {
          failures.has(failure)
        }
      }
    }

    invariant every failure in failures {
      is_steep_part(failure, profile, layout, landings, marks, limits)
    }

    if fits_on(part, profile, limits.straightedge) { continue }
    slope = layout.slope_of(part, profile, limits).abs()
    if part.is_ramp() {
      verdict = judge_ground(part.span, slope, marks, limits)
      if verdict.outcome != :over { continue }
      failures.push(with_street_limit(failure_along(part.span, verdict.kind, slope), marks, limits))
    } else if part.kind == :landing and slope > limits.max_landing_slope {
      failures.push(failure_along(part.span, :sloped_landing, slope))
    }
  }

  failures
}

fn fits_on(part: Part, profile: Profile, length: Int) -> Bool {
  claim result == has_position_on(part, profile, length)

  points = profile.points
  first = points.partition_point(point => 2 * (point.station - part.span.from) <= length)
  if first == points.size { return false }
  2 * (part.span.to - points[first].station) > length
}

fn reading_failures(
  profile: Profile,
  readings: [Reading],
  layout: Layout,
  landings: Landings,
  ramps: [Ramp],
  marks: Marks,
  limits: Limits,
) -> List<Finding> {
  require limits.min_landing > 0
  spec evidence = Evidence { profile, readings, layout, landings, ramps, marks, limits }
  claim every position in 0..readings.size {
    every failure: Finding {
      if evidence.fails_at(position, failure) {
        any joined in result { joined.accounts_for(failure) }
      }
    }
  }

  claim has_all_joined(evidence, result)
  claim adds_nothing(evidence, result)

  slopes = readings.map(reading => slope_failure(reading, layout, landings, marks, limits))
  gaps = readings.map(reading => gap_failure(reading, profile, layout, limits))
  (steep, hollow) = (joined_to_neighbors(slopes), joined_to_neighbors(gaps))
  proof failure_proofs.joining_adds_nothing(evidence, slopes, steep)
  proof failure_proofs.joining_adds_nothing(evidence, gaps, hollow)
  steep + hollow
}

fn slope_failure(
  reading: Reading,
  layout: Layout,
  landings: Landings,
  marks: Marks,
  limits: Limits,
) -> Finding? {
  claim every failure: Finding {
    (result == failure) == is_steep_reading(failure, reading, layout, landings, marks, limits)
  }

  // What's cited is still over the limit, and is never more than the level shows.
  claim if result is some(failure) {
    judge_slope(reading, layout, landings, marks, limits).limit
      < failure.worst
      <= reading.slope.abs()
  }

  worst = try cited_slope(reading, layout, landings, marks, limits)
  (kind, worst_at) =
    (judge_slope(reading, layout, landings, marks, limits).kind, reading.edge.span.middle())
  with_street_limit(Finding { kind, span: reading.support, worst, worst_at }, marks, limits)
}

fn with_street_limit(failure: Finding, marks: Marks, limits: Limits) -> Finding {
  if failure.kind != :steep_street { return failure }
  street = marks.at(failure.worst_at) else panic("its middle is along a street")
  Finding { ..failure, own_limit: street.limit(limits) }
}

fn gap_failure(reading: Reading, profile: Profile, layout: Layout, limits: Limits) -> Finding? {
  claim every failure: Finding {
    (result == failure) == is_hollow_reading(failure, reading, profile, layout, limits)
  }

  if judge_gap(reading, profile, layout, limits).outcome != :over { return none }
  worst_at = reading.edge.span.middle()
  Finding { kind: :hollow, span: reading.hollow, worst: reading.gap, worst_at }
}

// Failures in neighboring positions adjoin, even if the straightedge rested on different ground.
fn joined_to_neighbors(by_position: [Finding?]) -> List<Finding> {
  claim are_joined_from(result, by_position)

  var failures = List<Finding>()
  for i, found in by_position {
    var failure = found else continue
    if i > 0 and by_position[i - 1] is some(previous) and previous.kind == failure.kind {
      failure.span.from = min(failure.span.from, previous.span.to)
      failure.span.to = max(failure.span.to, previous.span.from)
    }

    failures.push(failure)
  }

  failures
}
