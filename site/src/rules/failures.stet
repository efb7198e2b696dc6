// Works out every failure of every kind, ready to be merged into findings.
import ./failure_proofs { adds_nothing, are_joined_from, has_all_joined }
import ./failure_rule {
  fails_at, has_failure, has_layout_failure, has_position_on, is_all_listed, is_hollow_reading,
  is_short_landing, is_steep_along, is_steep_part, is_steep_reading, is_tall_face, is_tall_ramp,
}
import ./findings { Finding, Kind }
import ./geometry { Span }
import ./landings { Landings, flats_along }
import ./layout { Layout }
import ./limits { Limits }
import ./marks { Marks }
import ./parts { Part }
import ./profile { Profile }
import ./ramps { Ramp }
import ./reading { Reading }
import ./rise_rule
import ./verdicts { cited_slope, judge_gap, judge_ground, judge_slope }

// All that an inspection has to go on. `readings` has one for each sample, in order.
pub data Evidence {
  profile: read Profile,
  readings: [Reading],
  layout: read Layout,
  landings: read Landings,
  ramps: [Ramp],
  marks: read Marks,
  limits: Limits,
} where limits.min_landing > 0

pub fn Evidence.failures(self) -> List<Finding> {
  claim is_all_listed(self, result)
  claim has_all_joined(self, result)
  claim adds_nothing(self, result)
  claim rise_rule.reports_tall_ramps(result, @ramps, @limits.max_rise)

  of_layout = @rise_failures() + @face_failures() + @short_landings() + @end_to_end_failures()
  prove every failure: Finding { of_layout.has(failure) == has_layout_failure(self, failure) }

  prove every failure in of_layout { has_failure(self, failure) }
  prove adds_nothing(self, of_layout)
  of_layout + @reading_failures()
}

fn failure_along(span: Span, kind: Kind, reading: Int) -> Finding {
  Finding { kind, span, worst: reading, worst_at: span.middle() }
}

fn Evidence.rise_failures(self) -> List<Finding> {
  claim every failure: Finding {
    result.has(failure) == is_tall_ramp(failure, @ramps, @limits)
  }

  claim rise_rule.reports_tall_ramps(result, @ramps, @limits.max_rise)

  tall = @ramps.filter(ramp => ramp.rise > @limits.max_rise)
  tall.map(ramp => failure_along(ramp.span, :tall_ramp, ramp.rise))
}

fn Evidence.face_failures(self) -> List<Finding> {
  claim every failure: Finding {
    result.has(failure) == is_tall_face(failure, @layout, @limits)
  }

  @layout.faces.filter(face => face.is_listed(@limits)).map(face => {
    failure_along(face.span, if face.is_step(@limits) { :step } else { :lip }, face.height.abs())
  })
}

// A flat at either end of the route is left out, since it may go on beyond the measurements.
fn Evidence.short_landings(self) -> List<Finding> {
  claim every failure: Finding {
    result.has(failure) == is_short_landing(failure, @layout.parts, @marks, @limits)
  }

  parts = @layout.parts
  flats_along(parts, 0, parts.size, @marks, @limits).filter_map(flat => {
    (before, after) = (try parts.get(flat.first - 1), try parts.get(flat.last + 1))
    if not flat.is_short() or not (before.is_ramp() or after.is_ramp()) { return none }
    failure = failure_along(flat.span, :short_landing, flat.span.length())
    Finding { ..failure, own_limit: flat.limit() }
  })
}

// The straightedge never lies on a part that's shorter than itself, or has no sample near its
// middle, so those are measured from end to end. Otherwise they'd pass, however steep.
fn Evidence.end_to_end_failures(self) -> List<Finding> {
  claim every failure: Finding { result.has(failure) == is_steep_part(self, failure) }

  judged = @layout.parts.filter(part => part.is_ramp()) + @landings.all
  var failures = List<Finding>()
  for at, part in judged {
    invariant every earlier in 0..at {
      every failure: Finding {
        if failure.kind.is_slope() and is_steep_along(self, failure, judged[earlier]) {
          failures.has(failure)
        }
      }
    }

    invariant every failure in failures { is_steep_part(self, failure) }

    if fits_on(part, @profile, @limits.straightedge) { continue }
    slope = @layout.slope_of(part, @profile, @limits).abs()
    if part.is_ramp() {
      verdict = judge_ground(part.span, slope, @marks, @limits)
      if verdict.outcome != :over { continue }
      failures.push(@with_street_limit(failure_along(part.span, verdict.kind, slope)))
    } else if part.kind == :landing and slope > @limits.max_landing_slope {
      failures.push(failure_along(part.span, :sloped_landing, slope))
    }
  }

  failures
}

fn fits_on(part: Part, profile: Profile, length: Int) -> Bool {
  claim result == has_position_on(part, profile, length)

  points = profile.points
  first = points.partition_point(point => 2 * (point.station - part.span.from) <= length)
  if first == points.size { return false }
  2 * (part.span.to - points[first].station) > length
}

fn Evidence.reading_failures(self) -> List<Finding> {
  claim every position in 0..@readings.size {
    every failure: Finding {
      if fails_at(self, position, failure) {
        any joined in result { joined.accounts_for(failure) }
      }
    }
  }

  claim has_all_joined(self, result)
  claim adds_nothing(self, result)

  slopes = @readings.map(reading => @slope_failure(reading))
  gaps = @readings.map(reading => @gap_failure(reading))
  (steep, hollow) = (joined_to_neighbors(slopes), joined_to_neighbors(gaps))
  proof failure_proofs.joining_adds_nothing(self, slopes, steep)
  proof failure_proofs.joining_adds_nothing(self, gaps, hollow)
  steep + hollow
}

fn Evidence.slope_failure(self, reading: Reading) -> Finding? {
  claim every failure: Finding {
    (result == failure) == is_steep_reading(self, failure, reading)
  }

  // What's cited is still over the limit, and is never more than the level shows.
  claim if result is some(failure) {
    judge_slope(reading, @layout, @landings, @marks, @limits).limit
      < failure.worst
      <= reading.slope.abs()
  }

  worst = try cited_slope(reading, @layout, @landings, @marks, @limits)
  kind = judge_slope(reading, @layout, @landings, @marks, @limits).kind
  worst_at = reading.edge.span.middle()
  @with_street_limit(Finding { kind, span: reading.support, worst, worst_at })
}

fn Evidence.with_street_limit(self, failure: Finding) -> Finding {
  if failure.kind != :steep_street { return failure }
  street = @marks.at(failure.worst_at) else panic("its middle is along a street")
  Finding { ..failure, own_limit: street.limit(@limits) }
}

fn Evidence.gap_failure(self, reading: Reading) -> Finding? {
  claim every failure: Finding {
    (result == failure) == is_hollow_reading(self, failure, reading)
  }

  if judge_gap(reading, @profile, @layout, @limits).outcome != :over { return none }
  worst_at = reading.edge.span.middle()
  Finding { kind: :hollow, span: reading.hollow, worst: reading.gap, worst_at }
}

// Failures in neighboring positions adjoin, even if the straightedge rested on different ground.
fn joined_to_neighbors(by_position: [Finding?]) -> List<Finding> {
  claim are_joined_from(result, by_position)

  var failures = List<Finding>()
  for i, found in by_position {
    var failure = found else continue
    if i > 0 and by_position[i - 1] is some(previous) and previous.kind == failure.kind {
      failure.span.from = min(failure.span.from, previous.span.to)
      failure.span.to = max(failure.span.to, previous.span.from)
    }

    failures.push(failure)
  }

  failures
}
