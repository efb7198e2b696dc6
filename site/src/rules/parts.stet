import ./faces { Face }
import ./geometry { Span, foot }
import ./grades { Grade, grade_pieces }
import ./limits { Limits }
import ./profile { Profile }
import ./slope_rule { finds_every_climb, finds_every_slope }

// If less than this is left over beside a landing, it's part of that landing.
pub const shortest_walkway = 2 * foot

// The last two come from the inspector's marks, and never from the heights.
pub table PartKind | title: Str {
  walkway          | "Walkway"
  landing          | "Landing"
  short_flat       | "Short flat"
  ramp_up          | "Ramp up"
  ramp_down        | "Ramp down"
  step             | "Step"
  crossing         | "Crossing"
  street           | "Along a street"
}

pub data Part { kind: PartKind, span: Span }

pub fn Part.is_ramp(self) -> Bool { @kind is :ramp_up | :ramp_down }
pub fn Part.is_flat(self) -> Bool { @kind is :walkway | :landing | :short_flat }

// Whether two parts meet at the low end of a ramp. One that starts at a step has no foot.
pub fn meet_at_foot(before: Part, after: Part) -> Bool {
  (before.kind == :ramp_down or after.kind == :ramp_up)
    and before.kind != :step
    and after.kind != :step
}

// Whether the parts follow one another along the whole span, with no hole and no overlap.
pub spec fn tiles(parts: [Part], from: Int, to: Int) -> Bool {
  parts.size > 0
    and parts[0].span.from == from
    and parts[parts.size - 1].span.to == to
    and (every part in parts { part.span.from < part.span.to })
    and (every i in 1..parts.size { parts[i - 1].span.to == parts[i].span.from })
    and (every j in 0..parts.size {
      every i in 0..j { parts[i].span.to <= parts[j].span.from }
    })
}

pub spec fn has_true_landings(parts: [Part], min_landing: Int) -> Bool {
  every part in parts {
    (if part.kind == :landing { part.span.to - part.span.from >= min_landing })
      and (if part.kind == :short_flat { part.span.to - part.span.from < min_landing })
  }
}

// Whether a flat that meets a ramp or a step is a landing there, or else is a short flat as a
// whole.
pub spec fn has_whole_flats(parts: [Part]) -> Bool {
  every i in 1..parts.size {
    may_meet(parts[i - 1], parts[i]) and may_meet(parts[i], parts[i - 1])
  }
}

spec fn may_meet(part: Part, other: Part) -> Bool {
  (if part.kind == :walkway { other.kind == :landing })
    and (if part.kind == :short_flat { not other.is_flat() })
}

// Whether a flat has a walkway just if 2 ft is left beside its landings, which are then no longer
// than they have to be. A route that's all flat has no landing.
pub spec fn has_trim_landings(parts: [Part], route: Span, min_landing: Int) -> Bool {
  every i in 0..parts.size { is_trim(parts, i, route, min_landing) }
}

spec fn is_trim(parts: [Part], index: Int, route: Span, min_landing: Int) -> Bool {
  span = parts[index].span
  length = span.to - span.from
  at_start = if span.from == route.from { 0 } else { min_landing }
  at_end = if span.to == route.to { 0 } else { min_landing }
  flat_before = index > 0 and parts[index - 1].is_flat()
  flat_after = index + 1 < parts.size and parts[index + 1].is_flat()
  match parts[index].kind {
    :walkway => span == route or length >= 2 * foot
    :short_flat => span != route
    :landing if flat_before => {
      parts[index - 1].kind == :walkway and not flat_after and length == at_end
    }
    :landing if flat_after => parts[index + 1].kind == :walkway and length == at_start
    :landing => span != route and length - at_start - at_end < 2 * foot
    :ramp_up | :ramp_down | :step => true
    :crossing | :street => false
  }
}

// The `dips` have been filled in.
pub fn divide(profile: Profile, faces: [Face], limits: Limits, dips: [Span] = []) -> List<Part> {
  require limits.min_landing > 0
  claim tiles(result, profile.span().from, profile.span().to)
  claim has_true_landings(result, limits.min_landing) and has_whole_flats(result)
  claim has_trim_landings(result, profile.span(), limits.min_landing)
  claim finds_every_slope(result, profile.points, faces, [], limits)
  claim finds_every_climb(result, profile.points, faces, [], limits)

  grades = grade_pieces(profile, faces, limits, dips: dips)
  var parts = List<Part>(), first = 0
  for i, grade in grades {
    invariant 0 <= first <= i and (i < grades.size or first == i)
    invariant if first == 0 {
      parts.is_empty()
    } else {
      tiles(parts, profile.points[0].station, profile.points[first].station)
    }

    invariant every k in first..=min(i, grades.size - 1) { grades[k] == grades[first] }
    invariant if first > 0 and first < grades.size {
      last = parts[parts.size - 1]
      grades[first] != grades[first - 1]
        and last.kind != :walkway
        and last.is_flat() == (grades[first - 1] == :level)
    }

    invariant every k in 0..first {
      if grades[k] is :up | :down {
        any part in parts {
          part.is_ramp() and part.span.covers(profile.between(k, k + 1))
        }
      }
    }

    if grades.get(i + 1) == grade { continue }
    parts.append(parts_of(grade, profile.between(first, i + 1), profile.span(), limits.min_landing))
    first = i + 1
  }

  parts
}

fn parts_of(grade: Grade, span: Span, route: Span, min_landing: Int) -> List<Part> {
  require span.from < span.to and min_landing > 0
  claim tiles(result, span.from, span.to) and has_true_landings(result, min_landing)
  claim has_whole_flats(result) and every part in result { part.is_flat() == (grade == :level) }
  claim has_trim_landings(result, route, min_landing)
  claim if result[0].kind == :walkway { span.from == route.from }
  claim if result[result.size - 1].kind == :walkway { span.to == route.to }
  claim if grade is :up | :down { result.size == 1 and result[0].is_ramp() }

  match grade {
    :up => [Part { kind: :ramp_up, span }]
    :down => [Part { kind: :ramp_down, span }]
    :step => [Part { kind: :step, span }]
    :level if span == route => [Part { kind: :walkway, span }]
    :level if span.length() < min_landing => [Part { kind: :short_flat, span }]
    :level => with_landings(span, route, min_landing)
  }
}

// A long level stretch is a walkway, with a landing wherever it meets a ramp or a step.
fn with_landings(span: Span, route: Span, min_landing: Int) -> List<Part> {
  walkway = Span {
    from: if span.from == route.from { span.from } else { span.from + min_landing },
    to: if span.to == route.to { span.to } else { span.to - min_landing },
  }

  if walkway.length() < shortest_walkway { return [Part { kind: :landing, span }] }

  var parts = List<Part>()
  if span.from < walkway.from {
    parts.push(Part { kind: :landing, span: Span { ..span, to: walkway.from } })
  }

  parts.push(Part { kind: :walkway, span: walkway })
  if walkway.to < span.to {
    parts.push(Part { kind: :landing, span: Span { ..span, from: walkway.to } })
  }

  parts
}
