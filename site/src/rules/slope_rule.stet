// Ground that has to be taken for a ramp, stated of the heights. None of this runs. `first` and
// `last` are the positions of two samples.
import ./dip_rule { is_in_dip }
import ./faces { Face }
import ./geometry { Point, Span, are_in_order, inch, one_in_one }
import ./grades { Grade }
import ./limits { Limits }
import ./parts { Part }

// How much more the ground rises than the threshold slope would, multiplied by `one_in_one`.
// Here and below, `grade` is up or down.
pub spec fn lead(from: Point, to: Point, grade: Grade, threshold: Int) -> Int {
  rise = if grade == :up { to.height - from.height } else { from.height - to.height }
  rise * one_in_one - threshold * (to.station - from.station)
}

pub spec fn gains_an_inch(from: Point, to: Point, grade: Grade, threshold: Int) -> Bool {
  lead(from, to, grade, threshold) > inch * one_in_one
}

pub spec fn is_gentle(from: Point, to: Point, threshold: Int) -> Bool {
  lead(from, to, :up, threshold) <= 0 and lead(from, to, :down, threshold) <= 0
}

// Whether two samples within 24 in differ by over 1/2 in more than the threshold rises in 24 in.
pub spec fn rises_sharply(from: Point, to: Point, grade: Grade, threshold: Int) -> Bool {
  to.station - from.station <= 24 * inch
    and lead(from, to, grade, 0) > inch / 2 * one_in_one + threshold * 24 * inch
}

// Whether every piece from one sample to another is steeper than the threshold, the same way.
pub spec fn is_steep(points: [Point], first: Int, last: Int, grade: Grade, threshold: Int) -> Bool {
  0 <= first <= last < points.size
    and every i in first..last { lead(points[i], points[i + 1], grade, threshold) > 0 }
}

// Such a stretch is a plain slope if it's 2 in long, rises over 1/2 in, and gains 1/8 in.
pub spec fn is_slope(points: [Point], first: Int, last: Int, grade: Grade, threshold: Int) -> Bool {
  is_steep(points, first, last, grade, threshold)
    and points[last].station - points[first].station >= 2 * inch
    and lead(points[first], points[last], grade, 0) > inch / 2 * one_in_one
    and lead(points[first], points[last], grade, threshold) >= inch / 8 * one_in_one
}

pub spec fn reaches_between(span: Span, from: Point, to: Point) -> Bool {
  span.from < to.station and from.station < span.to
}

pub spec fn is_plain_slope(
  points: [Point],
  first: Int,
  last: Int,
  faces: [Face],
  limits: Limits,
) -> Bool {
  (is_slope(points, first, last, :up, limits.ramp_above)
      or is_slope(points, first, last, :down, limits.ramp_above))
    and every face in faces { not reaches_between(face.span, points[first], points[last]) }
}

// Whether a piece is part of a plain slope that's clear of the dips.
pub spec fn is_sloped(
  points: [Point],
  piece: Int,
  faces: [Face],
  dips: [Span],
  limits: Limits,
) -> Bool {
  0 <= piece and any last in piece + 1..points.size {
    any first in 0..=piece {
      is_plain_slope(points, first, last, faces, limits)
        and every dip in dips { not reaches_between(dip, points[first], points[last]) }
    }
  }
}

pub spec fn finds_every_slope(
  parts: [Part],
  points: [Point],
  faces: [Face],
  dips: [Span],
  limits: Limits,
) -> Bool {
  every i in 0..points.size - 1 {
    if is_sloped(points, i, faces, dips, limits) { is_in_ramp(parts, points[i], points[i + 1]) }
  }
}

pub spec fn is_in_ramp(parts: [Part], from: Point, to: Point) -> Bool {
  any part in parts {
    part.is_ramp() and part.span.from <= from.station and to.station <= part.span.to
  }
}

// A lip that changes the level by no more than 1/2 in.
pub spec fn is_rib(face: Face, points: [Point], limits: Limits) -> Bool {
  face.height.abs() <= limits.step_above and changes_level_little(face, points)
}

pub spec fn changes_level_little(face: Face, points: [Point]) -> Bool {
  any left in points {
    any right in points {
      left.station == face.span.from
        and right.station == face.span.to
        and (right.height - left.height).abs() <= inch / 2
    }
  }
}

// Ground of any shape that gains over an inch on the threshold slope or rises sharply, with no face
// but ribs.
pub spec fn is_climb(
  points: [Point],
  first: Int,
  last: Int,
  faces: [Face],
  limits: Limits,
) -> Bool {
  0 <= first < last < points.size
    and (gains_an_inch(points[first], points[last], :up, limits.ramp_above)
      or gains_an_inch(points[first], points[last], :down, limits.ramp_above)
      or rises_sharply(points[first], points[last], :up, limits.ramp_above)
      or rises_sharply(points[first], points[last], :down, limits.ramp_above))
    and every face in faces {
      if reaches_between(face.span, points[first], points[last]) { is_rib(face, points, limits) }
    }
}

pub spec fn has_ramp_between(parts: [Part], from: Point, to: Point) -> Bool {
  any part in parts { part.is_ramp() and reaches_between(part.span, from, to) }
}

// Whether a span holds the whole of a climb that has neither end inside a dip.
pub spec fn holds_climb(
  from: Int,
  to: Int,
  points: [Point],
  faces: [Face],
  dips: [Span],
  limits: Limits,
) -> Bool {
  any last, top in points {
    any first, foot in points {
      from <= foot.station
        and top.station <= to
        and is_climb(points, first, last, faces, limits)
        and not is_in_dip(foot.station, dips)
        and not is_in_dip(top.station, dips)
    }
  }
}

// Whether there's a ramp in every climb that has neither end inside a dip.
pub spec fn finds_every_climb(
  parts: [Part],
  points: [Point],
  faces: [Face],
  dips: [Span],
  limits: Limits,
) -> Bool {
  every last, top in points {
    every first, foot in points {
      if is_climb(points, first, last, faces, limits)
          and not is_in_dip(foot.station, dips)
          and not is_in_dip(top.station, dips) {
        has_ramp_between(parts, foot, top)
      }
    }
  }
}

// Whether two lists of samples differ only inside the dips.
pub spec fn differ_in_dips(points: [Point], filled: [Point], dips: [Span]) -> Bool {
  filled.size == points.size and every i, point in points {
    filled[i].station == point.station and (filled[i] == point or is_in_dip(point.station, dips))
  }
}

pub proof fn filling_hides_no_climb(
  parts: [Part],
  points: [Point],
  filled: [Point],
  faces: [Face],
  outside: [Face],
  dips: [Span],
  limits: Limits,
) {
  require differ_in_dips(points, filled, dips)
  require every face in outside {
    faces.has(face) and not is_in_dip(face.span.from, dips) and not is_in_dip(face.span.to, dips)
  }

  require finds_every_climb(parts, filled, outside, [], limits)
  claim finds_every_climb(parts, points, faces, dips, limits)
}

pub proof fn filling_hides_no_slope(
  parts: [Part],
  points: [Point],
  filled: [Point],
  faces: [Face],
  outside: [Face],
  dips: [Span],
  limits: Limits,
) {
  require are_in_order(points) and differ_in_dips(points, filled, dips)
  require every face in outside { faces.has(face) }
  require finds_every_slope(parts, filled, outside, [], limits)
  claim finds_every_slope(parts, points, faces, dips, limits)

  prove every last in 0..points.size {
    every first in 0..last {
      if is_plain_slope(points, first, last, faces, limits)
          and every dip in dips { not reaches_between(dip, points[first], points[last]) } {
        is_plain_slope(filled, first, last, outside, limits)
      }
    }
  }
}
