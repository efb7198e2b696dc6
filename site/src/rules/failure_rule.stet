// What a failure is, and how the findings have to follow from the failures. None of this runs.
import ./failures { Evidence }
import ./findings { Finding, Kind }
import ./geometry { Span }
import ./landing_rule { is_flat_of }
import ./landings { Flat }
import ./layout { Layout }
import ./limits { Limits }
import ./marks { Marks }
import ./parts { Part }
import ./profile { Profile }
import ./ramps { Ramp }
import ./reading { Reading }
import ./verdicts { is_own_slope, judge_gap, judge_slope, steep_rule }

spec fn middle_of(span: Span) -> Int { span.from + (span.to - span.from) / 2 }

// The limit of the street that a failure is steeper than.
spec fn street_limit_of(failure: Finding, marks: Marks, limits: Limits) -> Int {
  if failure.kind == :steep_street and marks.at(failure.worst_at)?.kind is some(:street(grade)) {
    max(grade, limits.ramp_above)
  } else {
    0
  }
}

spec fn lies_along(failure: Finding, span: Span, kind: Kind, worst: Int) -> Bool {
  failure.kind == kind
    and (kind is :steep_street | :short_landing or failure.own_limit == 0)
    and failure.span == span
    and failure.worst == worst
    and failure.worst_at == middle_of(span)
}

pub spec fn is_tall_ramp(failure: Finding, ramps: [Ramp], limits: Limits) -> Bool {
  any ramp in ramps {
    ramp.rise > limits.max_rise and lies_along(failure, ramp.span, :tall_ramp, ramp.rise)
  }
}

pub spec fn is_tall_face(failure: Finding, layout: Layout, limits: Limits) -> Bool {
  any face in layout.faces {
    height = face.height.abs()
    kind = if height > limits.step_above { Kind.step } else { Kind.lip }
    height > limits.max_lip and lies_along(failure, face.span, kind, height)
  }
}

pub spec fn is_short_landing(
  failure: Finding,
  parts: [Part],
  marks: Marks,
  limits: Limits,
) -> Bool {
  any flat: Flat {
    length = flat.span.to - flat.span.from
    is_flat_of(flat, parts, marks, limits)
      and (length < flat.at_start or length < flat.at_end)
      and flat.first > 0
      and flat.last < parts.size - 1
      and (parts[flat.first - 1].is_ramp() or parts[flat.last + 1].is_ramp())
      and lies_along(failure, flat.span, :short_landing, length)
      and failure.own_limit == max(flat.at_start, flat.at_end)
  }
}

pub spec fn gives_limit_missed(
  finding: Finding,
  parts: [Part],
  marks: Marks,
  limits: Limits,
) -> Bool {
  any flat: Flat {
    is_flat_of(flat, parts, marks, limits)
      and finding.span.covers(flat.span)
      and finding.worst == flat.span.to - flat.span.from
      and finding.worst < finding.own_limit
      and finding.own_limit == max(flat.at_start, flat.at_end)
  }
}

// Whether a straightedge with its middle over some sample lies on a part, with room to spare.
pub spec fn has_position_on(part: Part, profile: Profile, length: Int) -> Bool {
  any point in profile.points {
    2 * (point.station - part.span.from) > length and 2 * (part.span.to - point.station) > length
  }
}

// A ramp or a needed landing that the straightedge never lies on is measured from end to end.
pub spec fn is_steep_along(evidence: Evidence, failure: Finding, part: Part) -> Bool {
  Evidence { profile, layout, marks, limits, .. } = evidence
  (kind, limit) = if part.is_ramp() {
    steep_rule(part.span, marks, limits)
  } else {
    (Kind.sloped_landing, limits.max_landing_slope)
  }

  (part.is_ramp() or part.kind == :landing)
    and not has_position_on(part, profile, limits.straightedge)
    and failure.worst > limit
    and lies_along(failure, part.span, kind, layout.slope_of(part, profile, limits).abs())
    and failure.own_limit == street_limit_of(failure, marks, limits)
}

pub spec fn is_steep_part(evidence: Evidence, failure: Finding) -> Bool {
  failure.kind.is_slope() and any part: Part {
    ((part.is_ramp() and evidence.layout.parts.has(part)) or evidence.landings.all.has(part))
      and is_steep_along(evidence, failure, part)
  }
}

pub spec fn is_steep_reading(evidence: Evidence, failure: Finding, reading: Reading) -> Bool {
  if not failure.kind.is_slope() { return false }
  Evidence { layout, landings, marks, limits, .. } = evidence
  verdict = judge_slope(reading, layout, landings, marks, limits)
  verdict.outcome == :over
    and failure.kind == verdict.kind
    and failure.span == reading.support
    and is_own_slope(failure.worst, reading, layout, limits)
    and failure.own_limit == street_limit_of(failure, marks, limits)
    and failure.worst_at == middle_of(reading.edge.span)
}

pub spec fn is_hollow_reading(evidence: Evidence, failure: Finding, reading: Reading) -> Bool {
  judge_gap(reading, evidence.profile, evidence.layout, evidence.limits).outcome == :over
    and failure.kind == :hollow
    and failure.span == reading.hollow
    and failure.worst == reading.gap
    and failure.own_limit == 0
    and failure.worst_at == middle_of(reading.edge.span)
}

pub spec fn fails_at(evidence: Evidence, position: Int, failure: Finding) -> Bool {
  0 <= position < evidence.readings.size
    and (is_steep_reading(evidence, failure, evidence.readings[position])
      or is_hollow_reading(evidence, failure, evidence.readings[position]))
}

pub spec fn has_layout_failure(evidence: Evidence, failure: Finding) -> Bool {
  is_tall_ramp(failure, evidence.ramps, evidence.limits)
    or is_tall_face(failure, evidence.layout, evidence.limits)
    or is_short_landing(failure, evidence.layout.parts, evidence.marks, evidence.limits)
    or is_steep_part(evidence, failure)
}

pub spec fn has_failure(evidence: Evidence, failure: Finding) -> Bool {
  has_layout_failure(evidence, failure)
    or any position in 0..evidence.readings.size { fails_at(evidence, position, failure) }
}

// Whether two failures are of the same kind, and the second is in the position after the first.
pub spec fn has_neighbors(evidence: Evidence, one: Finding, next: Finding) -> Bool {
  one.kind == next.kind and any position in 1..evidence.readings.size {
    fails_at(evidence, position - 1, one) and fails_at(evidence, position, next)
  }
}

pub spec fn is_all_listed(evidence: Evidence, findings: [Finding]) -> Bool {
  every failure: Finding {
    if has_failure(evidence, failure) {
      any finding in findings { finding.accounts_for(failure) }
    }
  }
}

pub spec fn has_neighbors_joined(evidence: Evidence, findings: [Finding]) -> Bool {
  every one: Finding {
    every next: Finding {
      if has_neighbors(evidence, one, next) {
        any finding in findings { finding.accounts_for(one) and finding.accounts_for(next) }
      }
    }
  }
}

// Whether a finding's worst reading, and its place and limit, are those of a failure inside it.
pub spec fn gives_worst_of(evidence: Evidence, finding: Finding) -> Bool {
  any failure: Finding {
    has_failure(evidence, failure)
      and finding.accounts_for(failure)
      and failure.worst == finding.worst
      and failure.worst_at == finding.worst_at
      and failure.own_limit == finding.own_limit
  }
}

// Whether a finding starts where one of its failures does, and ends where one does.
pub spec fn gives_ends_of(evidence: Evidence, finding: Finding) -> Bool {
  (any first: Finding {
    has_failure(evidence, first)
      and finding.accounts_for(first)
      and first.span.from == finding.span.from
  })
    and (any last: Finding {
      has_failure(evidence, last) and finding.accounts_for(last) and last.span.to == finding.span.to
    })
}

// Whether all of a finding's ground is under its failures, or between two that are neighbors.
pub spec fn gives_ground_of(evidence: Evidence, finding: Finding) -> Bool {
  every station in finding.span.from..=finding.span.to {
    is_under_failure(evidence, finding.kind, station)
      or is_between_neighbors(evidence, finding.kind, station)
  }
}

pub spec fn is_under_failure(evidence: Evidence, kind: Kind, station: Int) -> Bool {
  any failure: Finding {
    has_failure(evidence, failure) and failure.kind == kind and failure.span.has(station)
  }
}

pub spec fn is_between_neighbors(evidence: Evidence, kind: Kind, station: Int) -> Bool {
  any one: Finding {
    any next: Finding {
      has_neighbors(evidence, one, next)
        and one.kind == kind
        and (one.span.to < station < next.span.from or next.span.to < station < one.span.from)
    }
  }
}
