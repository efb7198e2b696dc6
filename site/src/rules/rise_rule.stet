// The rule that neither a short flat nor a mark resets a ramp's rise, stated of the samples and the
// findings. `counted` is the surface with its marked ground made level. None of this runs.
import ./faces { Face }
import ./findings { Finding }
import ./geometry { Point, Span, are_in_order }
import ./layout { Layout }
import ./limits { Limits }
import ./marks { Marks }
import ./parts { Part, tiles }
import ./profile { Profile }
import ./ramps { Ramp, ends_only_at_landings }
import ./rises { is_counted, is_leveled }
import ./slope_rule { finds_every_climb, finds_every_slope, holds_climb, is_in_ramp, is_sloped }

// Whether two sloped parts have no flat between them that's long enough for a landing.
spec fn is_one_climb(parts: [Part], first: Int, last: Int, min_landing: Int) -> Bool {
  parts[first].is_ramp() and parts[last].is_ramp() and every i in first..=last {
    parts[i].is_ramp()
      or parts[i].kind is :step | :short_flat
      or parts[i].span.to - parts[i].span.from < min_landing
  }
}

pub spec fn covers_every_climb(ramps: [Ramp], parts: [Part], min_landing: Int) -> Bool {
  every first in 0..parts.size {
    every last in first..parts.size {
      if is_one_climb(parts, first, last, min_landing) {
        any ramp in ramps {
          ramp.span.from <= parts[first].span.from and parts[last].span.to <= ramp.span.to
        }
      }
    }
  }
}

spec fn reports_rise(findings: [Finding], from: Int, to: Int, rise: Int) -> Bool {
  any finding in findings {
    finding.kind == :tall_ramp
      and finding.span.from <= from
      and to <= finding.span.to
      and finding.worst >= rise
  }
}

pub spec fn reports_tall_ramps(findings: [Finding], ramps: [Ramp], max_rise: Int) -> Bool {
  every ramp in ramps {
    if ramp.rise > max_rise {
      reports_rise(findings, ramp.span.from, ramp.span.to, ramp.rise)
    }
  }
}

// Whether one finding has all of a stretch's unmarked ground, and reports at least this rise.
spec fn reports_unmarked(findings: [Finding], marks: Marks, from: Int, to: Int, rise: Int) -> Bool {
  any finding in findings {
    finding.kind == :tall_ramp and finding.worst >= rise and every station in from..to {
      marks.has_ground(station) or finding.span.from <= station < finding.span.to
    }
  }
}

// If any two samples of a stretch differ in height by more than the limit, it's in one finding.
spec fn reports_stretch(
  findings: [Finding],
  counted: Profile,
  marks: Marks,
  from: Int,
  to: Int,
  max_rise: Int,
) -> Bool {
  every high in counted.points {
    every low in counted.points {
      rise = high.height - low.height
      if from <= high.station <= to and from <= low.station <= to and rise > max_rise {
        reports_unmarked(findings, marks, from, to, rise)
      }
    }
  }
}

pub spec fn reports_every_climb(
  findings: [Finding],
  counted: Profile,
  marks: Marks,
  parts: [Part],
  limits: Limits,
) -> Bool {
  every first in 0..parts.size {
    every last in first..parts.size {
      if is_one_climb(parts, first, last, limits.min_landing) {
        reports_stretch(
          findings,
          counted,
          marks,
          parts[first].span.from,
          parts[last].span.to,
          limits.max_rise,
        )
      }
    }
  }
}

// Whether a stretch begins and ends on plain slopes, and has no break between them that's as long
// as a landing and has no climb in it.
spec fn has_only_short_flats(
  points: [Point],
  first: Int,
  last: Int,
  faces: [Face],
  dips: [Span],
  limits: Limits,
) -> Bool {
  is_sloped(points, first, faces, dips, limits)
    and is_sloped(points, last - 1, faces, dips, limits)
    and every from in points[first].station..=points[last].station - limits.min_landing {
      holds_climb(from, from + limits.min_landing, points, faces, dips, limits)
        or any i in first..last {
          from < points[i + 1].station
            and points[i].station < from + limits.min_landing
            and is_sloped(points, i, faces, dips, limits)
        }
    }
}

// The same rule again, but starting from the heights, whatever parts were found.
pub spec fn reports_every_rise(
  findings: [Finding],
  profile: Profile,
  counted: Profile,
  marks: Marks,
  faces: [Face],
  dips: [Span],
  limits: Limits,
) -> Bool {
  points = profile.points
  every last in 0..points.size {
    every first in 0..last {
      if has_only_short_flats(points, first, last, faces, dips, limits) {
        reports_stretch(
          findings,
          counted,
          marks,
          points[first].station,
          points[last].station,
          limits.max_rise,
        )
      }
    }
  }
}

// The simplest case of that: two runs, and anything between them that's shorter than a landing.
pub proof fn covers_two_runs(
  points: [Point],
  first: Int,
  flat: (Int, Int),
  last: Int,
  faces: [Face],
  dips: [Span],
  limits: Limits,
) {
  require are_in_order(points) and limits.min_landing > 0
  require 0 <= first < flat.0 <= flat.1 < last < points.size
  require every i in first..last {
    flat.0 <= i < flat.1 or is_sloped(points, i, faces, dips, limits)
  }

  require points[flat.1].station - points[flat.0].station < limits.min_landing
  claim has_only_short_flats(points, first, last, faces, dips, limits)
}

pub proof fn follows_from_landings(ramps: [Ramp], parts: [Part], min_landing: Int) {
  require parts.size > 0 and tiles(parts, parts[0].span.from, parts[parts.size - 1].span.to)
  require every part in parts {
    part.kind != :landing or part.span.to - part.span.from >= min_landing
  }

  require ends_only_at_landings(ramps, parts)
  require every ramp in ramps {
    0 <= ramp.first <= ramp.last < parts.size
      and ramp.span.from == parts[ramp.first].span.from
      and ramp.span.to == parts[ramp.last].span.to
  }

  claim covers_every_climb(ramps, parts, min_landing)
}

pub proof fn follows_from_ramps(
  findings: [Finding],
  profile: Profile,
  counted: Profile,
  marks: Marks,
  parts: [Part],
  ramps: [Ramp],
  kept_ramps: [Ramp],
  limits: Limits,
) {
  require covers_every_climb(ramps, parts, limits.min_landing)
  require is_leveled(counted, profile, marks) and limits.max_rise >= 0
  require every ramp in ramps {
    marks.unmarked(ramp.span) is none
      or any kept in kept_ramps { is_counted(kept, ramp, counted, marks) }
  }

  require reports_tall_ramps(findings, kept_ramps, limits.max_rise)
  claim reports_every_climb(findings, counted, marks, parts, limits)
}

pub proof fn follows_from_slopes(
  findings: [Finding],
  profile: Profile,
  counted: Profile,
  marks: Marks,
  layout: Layout,
  limits: Limits,
) {
  require limits.min_landing > 0
  require finds_every_slope(layout.parts, profile.points, layout.faces, layout.dips, limits)
  require finds_every_climb(layout.parts, profile.points, layout.faces, layout.dips, limits)
  require reports_every_climb(findings, counted, marks, layout.parts, limits)
  claim reports_every_rise(findings, profile, counted, marks, layout.faces, layout.dips, limits)

  (points, parts) = (profile.points, layout.parts)
  prove every last in 0..points.size {
    every first in 0..last {
      if has_only_short_flats(points, first, last, layout.faces, layout.dips, limits) {
        reports_stretch(
          findings,
          counted,
          marks,
          points[first].station,
          points[last].station,
          limits.max_rise,
        )
      }
    }
  } by {
    prove is_in_ramp(parts, points[first], points[first + 1])
      and is_in_ramp(parts, points[last - 1], points[last])
    foot = parts.find_where(part => holds_piece(part, points, first)) else 0
    top = parts.find_where(part => holds_piece(part, points, last - 1)) else 0
    prove every k in foot + 1..top {
      parts[k].is_ramp() or parts[k].span.to - parts[k].span.from < limits.min_landing
    } by {
      from = parts[k].span.from
      prove parts[k].is_ramp()
        or not holds_climb(from, parts[k].span.to, points, layout.faces, layout.dips, limits)
      prove every i in first..last {
        if is_sloped(points, i, layout.faces, layout.dips, limits) and not parts[k].is_ramp() {
          points[i + 1].station <= from or parts[k].span.to <= points[i].station
        }
      }
    }

    prove is_one_climb(parts, foot, top, limits.min_landing)
    prove reports_stretch(
      findings,
      counted,
      marks,
      parts[foot].span.from,
      parts[top].span.to,
      limits.max_rise,
    )
  }
}

spec fn holds_piece(part: Part, points: [Point], piece: Int) -> Bool {
  0 <= piece < points.size - 1
    and part.is_ramp()
    and part.span.from <= points[piece].station
    and points[piece + 1].station <= part.span.to
}
