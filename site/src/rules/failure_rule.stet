// What a failure is, and how the findings have to follow from the failures. None of this runs.
import ./findings { Finding, Kind }
import ./geometry { Span }
import ./landing_rule { is_flat_of }
import ./landings { Flat, Landings }
import ./layout { Layout }
import ./limits { Limits }
import ./marks { Marks }
import ./parts { Part }
import ./profile { Profile }
import ./ramps { Ramp }
import ./reading { Reading }
import ./verdicts { is_own_slope, judge_gap, judge_slope, steep_rule }

// All that an inspection has to go on.
pub spec data Evidence {
  profile: Profile,
  readings: [Reading],
  layout: Layout,
  landings: Landings,
  ramps: [Ramp],
  marks: Marks,
  limits: Limits,
} where limits.min_landing > 0

spec fn middle_of(span: Span) -> Int { span.from + (span.to - span.from) / 2 }

// The limit of the street that a failure is steeper than.
spec fn street_limit_of(failure: Finding, marks: Marks, limits: Limits) -> Int {
  if failure.kind == :steep_street and marks.at(failure.worst_at)?.kind is some(:street(grade)) {
    max(grade, limits.ramp_above)
  } else {
    0
  }
}

spec fn lies_along(failure: Finding, span: Span, kind: Kind, worst: Int) -> Bool {
  failure.kind == kind
    and (kind is :steep_street | :short_landing or failure.own_limit == 0)
    and failure.span == span
    and failure.worst == worst
    and failure.worst_at == middle_of(span)
}

pub spec fn is_tall_ramp(failure: Finding, ramps: [Ramp], limits: Limits) -> Bool {
  any ramp in ramps {
    ramp.rise > limits.max_rise and lies_along(failure, ramp.span, :tall_ramp, ramp.rise)
  }
}

pub spec fn is_tall_face(failure: Finding, layout: Layout, limits: Limits) -> Bool {
  any face in layout.faces {
    height = face.height.abs()
    kind = if height > limits.step_above { Kind.step } else { Kind.lip }
    height > limits.max_lip and lies_along(failure, face.span, kind, height)
  }
}

pub spec fn is_short_landing(
  failure: Finding,
  parts: [Part],
  marks: Marks,
  limits: Limits,
) -> Bool {
  any flat: Flat {
    length = flat.span.to - flat.span.from
    is_flat_of(flat, parts, marks, limits)
      and (length < flat.at_start or length < flat.at_end)
      and flat.first > 0
      and flat.last < parts.size - 1
      and (parts[flat.first - 1].is_ramp() or parts[flat.last + 1].is_ramp())
      and lies_along(failure, flat.span, :short_landing, length)
      and failure.own_limit == max(flat.at_start, flat.at_end)
  }
}

pub spec fn gives_limit_missed(
  finding: Finding,
  parts: [Part],
  marks: Marks,
  limits: Limits,
) -> Bool {
  any flat: Flat {
    is_flat_of(flat, parts, marks, limits)
      and finding.span.covers(flat.span)
      and finding.worst == flat.span.to - flat.span.from
      and finding.worst < finding.own_limit
      and finding.own_limit == max(flat.at_start, flat.at_end)
  }
}

// Whether a straightedge with its middle over some sample lies on a part, with room to spare.
pub spec fn has_position_on(part: Part, profile: Profile, length: Int) -> Bool {
  any point in profile.points {
    2 * (point.station - part.span.from) > length and 2 * (part.span.to - point.station) > length
  }
}

// A ramp or a needed landing that the straightedge never lies on is measured from end to end.
pub spec fn is_steep_along(
  failure: Finding,
  part: Part,
  profile: Profile,
  layout: Layout,
  marks: Marks,
  limits: Limits,
) -> Bool {
  (kind, limit) = if part.is_ramp() {
    steep_rule(part.span, marks, limits)
  } else {
    (Kind.sloped_landing, limits.max_landing_slope)
  }

  (part.is_ramp() or part.kind == :landing)
    and not has_position_on(part, profile, limits.straightedge)
    and failure.worst > limit
    and lies_along(failure, part.span, kind, layout.slope_of(part, profile, limits).abs())
    and failure.own_limit == street_limit_of(failure, marks, limits)
}

pub spec fn is_steep_part(
  failure: Finding,
  profile: Profile,
  layout: Layout,
  landings: Landings,
  marks: Marks,
  limits: Limits,
) -> Bool {
  failure.kind.is_slope() and any part: Part {
    ((part.is_ramp() and layout.parts.has(part)) or landings.all.has(part))
      and is_steep_along(failure, part, profile, layout, marks, limits)
  }
}

pub spec fn is_steep_reading(
  failure: Finding,
  reading: Reading,
  layout: Layout,
  landings: Landings,
  marks: Marks,
  limits: Limits,
) -> Bool {
  if not failure.kind.is_slope() { return false }
  verdict = judge_slope(reading, layout, landings, marks, limits)
  verdict.outcome == :over
    and failure.kind == verdict.kind
    and failure.span == reading.support
    and is_own_slope(failure.worst, reading, layout, limits)
    and failure.own_limit == street_limit_of(failure, marks, limits)
    and failure.worst_at == middle_of(reading.edge.span)
}

pub spec fn is_hollow_reading(
  failure: Finding,
  reading: Reading,
  profile: Profile,
  layout: Layout,
  limits: Limits,
) -> Bool {
  judge_gap(reading, profile, layout, limits).outcome == :over
    and failure.kind == :hollow
    and failure.span == reading.hollow
    and failure.worst == reading.gap
    and failure.own_limit == 0
    and failure.worst_at == middle_of(reading.edge.span)
}

pub spec fn Evidence.fails_at(self, position: Int, failure: Finding) -> Bool {
  0 <= position < @readings.size
    and (is_steep_reading(failure, @readings[position], @layout, @landings, @marks, @limits)
      or is_hollow_reading(failure, @readings[position], @profile, @layout, @limits))
}

pub spec fn Evidence.has_layout_failure(self, failure: Finding) -> Bool {
  is_tall_ramp(failure, @ramps, @limits)
    or is_tall_face(failure, @layout, @limits)
    or is_short_landing(failure, @layout.parts, @marks, @limits)
    or is_steep_part(failure, @profile, @layout, @landings, @marks, @limits)
}

pub spec fn Evidence.has_failure(self, failure: Finding) -> Bool {
  @has_layout_failure(failure) or any position in 0..@readings.size { @fails_at(position, failure) }
}

// Whether two failures are of the same kind, and the second is in the position after the first.
pub spec fn Evidence.has_neighbors(self, one: Finding, next: Finding) -> Bool {
  one.kind == next.kind and any position in 1..@readings.size {
    @fails_at(position - 1, one) and @fails_at(position, next)
  }
}

pub spec fn Evidence.is_all_listed(self, findings: [Finding]) -> Bool {
  every failure: Finding {
    if @has_failure(failure) {
      any finding in findings { finding.accounts_for(failure) }
    }
  }
}

pub spec fn Evidence.has_neighbors_joined(self, findings: [Finding]) -> Bool {
  every one: Finding {
    every next: Finding {
      if @has_neighbors(one, next) {
        any finding in findings { finding.accounts_for(one) and finding.accounts_for(next) }
      }
    }
  }
}

// Whether a finding's worst reading, and its place and limit, are those of a failure inside it.
pub spec fn Evidence.gives_worst_of(self, finding: Finding) -> Bool {
  any failure: Finding {
    @has_failure(failure)
      and finding.accounts_for(failure)
      and failure.worst == finding.worst
      and failure.worst_at == finding.worst_at
      and failure.own_limit == finding.own_limit
  }
}

// Whether a finding starts where one of its failures does, and ends where one does.
pub spec fn Evidence.gives_ends_of(self, finding: Finding) -> Bool {
  (any first: Finding {
    @has_failure(first) and finding.accounts_for(first) and first.span.from == finding.span.from
  })
    and (any last: Finding {
      @has_failure(last) and finding.accounts_for(last) and last.span.to == finding.span.to
    })
}

// Whether all of a finding's ground is under its failures, or between two that are neighbors.
pub spec fn Evidence.gives_ground_of(self, finding: Finding) -> Bool {
  every station in finding.span.from..=finding.span.to {
    @is_under_failure(finding.kind, station) or @is_between_neighbors(finding.kind, station)
  }
}

pub spec fn Evidence.is_under_failure(self, kind: Kind, station: Int) -> Bool {
  any failure: Finding {
    @has_failure(failure) and failure.kind == kind and failure.span.has(station)
  }
}

pub spec fn Evidence.is_between_neighbors(self, kind: Kind, station: Int) -> Bool {
  any one: Finding {
    any next: Finding {
      @has_neighbors(one, next)
        and one.kind == kind
        and (one.span.to < station < next.span.from or next.span.to < station < one.span.from)
    }
  }
}
