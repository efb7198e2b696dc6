// Which ends of a flat need a landing, how long that is and where it lies. None of this runs.
import ./geometry { Span, foot }
import ./landings { Flat }
import ./limits { Limits }
import ./marks { Marks }
import ./parts { Part, PartKind, has_trim_landings, has_true_landings, has_whole_flats, tiles }

// Whether a flat is one of the route's, from end to end, and has the needs that the marks leave it.
pub spec fn is_flat_of(flat: Flat, parts: [Part], marks: Marks, limits: Limits) -> Bool {
  (before, after) = (flat.first - 1, flat.last + 1)
  at_start = needs_at_start(flat.span, parts, before, marks, limits)
  at_end = needs_at_end(flat.span, parts, after, marks, limits)
  0 <= flat.first <= flat.last < parts.size
    and (every i in flat.first..after { parts[i].is_flat() })
    and not has_flat(parts, before)
    and not has_flat(parts, after)
    and flat.span.from == parts[flat.first].span.from
    and flat.span.to == parts[flat.last].span.to
    and flat.at_start
      == (if at_start { limit_beside(parts, before, before - 1, marks, limits) } else { 0 })
    and flat.at_end
      == (if at_end { limit_beside(parts, after, after + 1, marks, limits) } else { 0 })
    and flat.is_excused
      == ((has_rise(parts, before) and not at_start) or (has_rise(parts, after) and not at_end))
}

spec fn has_flat(parts: [Part], index: Int) -> Bool {
  0 <= index < parts.size and parts[index].is_flat()
}

spec fn has_rise(parts: [Part], index: Int) -> Bool {
  0 <= index < parts.size and parts[index].kind is :ramp_up | :ramp_down | :step
}

// Whether a flat starts at a step or a ramp's unmarked ground, and no crossing begins after less
// than a landing's length of it.
spec fn needs_at_start(
  flat: Span,
  parts: [Part],
  before: Int,
  marks: Marks,
  limits: Limits,
) -> Bool {
  has_rise(parts, before) and every mark in marks.all {
    (parts[before].kind == :step or not (mark.span.from < flat.from <= mark.span.to))
      and not (mark.kind == :crossing
        and mark.span.to > flat.from
        and mark.span.from <= flat.to
        and mark.span.from - flat.from < limits.min_landing)
  }
}

spec fn needs_at_end(flat: Span, parts: [Part], after: Int, marks: Marks, limits: Limits) -> Bool {
  has_rise(parts, after) and every mark in marks.all {
    (parts[after].kind == :step or not (mark.span.from <= flat.to < mark.span.to))
      and not (mark.kind == :crossing
        and mark.span.from < flat.to
        and mark.span.to >= flat.from
        and flat.to - mark.span.to < limits.min_landing)
  }
}

// The limit for a landing beside a part, whose other end is toward `beyond`.
pub spec fn limit_beside(
  parts: [Part],
  index: Int,
  beyond: Int,
  marks: Marks,
  limits: Limits,
) -> Int {
  if is_curb_ramp(parts, index, beyond, marks, limits) {
    limits.min_curb_landing
  } else {
    limits.min_landing
  }
}

// Whether a part is a ramp of at most 15 ft, and a crossing covers or touches its end toward
// `beyond`, or lies beyond that after less than a landing's length of flat.
spec fn is_curb_ramp(parts: [Part], index: Int, beyond: Int, marks: Marks, limits: Limits) -> Bool {
  if not (0 <= index < parts.size and parts[index].is_ramp()) { return false }
  ramp = parts[index].span
  end = if beyond < index { ramp.from } else { ramp.to }
  ramp.to - ramp.from <= 15 * foot and any mark in marks.all {
    between = if beyond < index { end - mark.span.to } else { mark.span.from - end }
    mark.kind == :crossing
      and (mark.span.has(end)
        or (0 < between < limits.min_landing
          and has_flat(parts, beyond)
          and between <= parts[beyond].span.to - parts[beyond].span.from))
  }
}

// Whether a part is a landing that a flat needs, or is all of a flat that's too short for one.
pub spec fn is_needed_on(part: Part, flat: Flat) -> Bool {
  (from, to) = (flat.span.from, flat.span.to)
  if flat.at_start == 0 and flat.at_end == 0 { return false }
  if to - from < flat.at_start or to - from < flat.at_end {
    return part.kind == :short_flat and part.span == flat.span
  }

  if part.kind != :landing { return false }
  if not flat.is_excused and to - from - flat.at_start - flat.at_end < 2 * foot {
    return part.span == flat.span
  }

  (flat.at_start > 0 and part.span.from == from and part.span.to == from + flat.at_start)
    or (flat.at_end > 0 and part.span.to == to and part.span.from == to - flat.at_end)
}

pub spec fn is_needed(part: Part, parts: [Part], marks: Marks, limits: Limits) -> Bool {
  any flat: Flat {
    is_flat_of(flat, parts, marks, limits) and is_needed_on(part, flat)
  }
}

// Whether some parts are others, except that each flat that misses its limit is all short flat.
pub spec fn are_held(held: [Part], parts: [Part], marks: Marks, limits: Limits) -> Bool {
  held.size == parts.size and every i in 0..parts.size {
    is_short = any flat: Flat {
      is_flat_of(flat, parts, marks, limits)
        and flat.first <= i <= flat.last
        and flat.span.to - flat.span.from < max(flat.at_start, flat.at_end)
    }

    held[i].span == parts[i].span
      and held[i].kind == if is_short { PartKind.short_flat } else { parts[i].kind }
  }
}

// Whether the judged landings and short flats are just those among the parts, on each flat that no
// mark excuses or puts beside a curb ramp.
pub spec fn keeps_unmarked_landings(
  judged: [Part],
  parts: [Part],
  marks: Marks,
  limits: Limits,
) -> Bool {
  every flat: Flat {
    if is_flat_of(flat, parts, marks, limits) and is_left_alone(flat, parts, marks, limits) {
      every part: Part {
        if part.span.overlaps(flat.span) {
          judged.has(part) == (parts.has(part) and part.kind is :landing | :short_flat)
        }
      }
    }
  }
}

spec fn is_left_alone(flat: Flat, parts: [Part], marks: Marks, limits: Limits) -> Bool {
  not flat.is_excused
    and not is_curb_ramp(parts, flat.first - 1, flat.first - 2, marks, limits)
    and not is_curb_ramp(parts, flat.last + 1, flat.last + 2, marks, limits)
}

// The heights and the marks each have their own rule for where a landing lies, and the two agree.
pub proof fn needs_the_unmarked_landings(
  judged: [Part],
  parts: [Part],
  route: Span,
  marks: Marks,
  limits: Limits,
) {
  require limits.min_landing > 0 and tiles(parts, route.from, route.to) and has_whole_flats(parts)
  require has_true_landings(parts, limits.min_landing)
  require has_trim_landings(parts, route, limits.min_landing)
  require every part: Part { judged.has(part) == is_needed(part, parts, marks, limits) }
  claim keeps_unmarked_landings(judged, parts, marks, limits)

  prove every flat: Flat {
    if is_flat_of(flat, parts, marks, limits) and is_left_alone(flat, parts, marks, limits) {
      every part: Part {
        if part.span.overlaps(flat.span) {
          judged.has(part) == (parts.has(part) and part.kind is :landing | :short_flat)
        }
      }
    }
  } by {
    proof needs_its_own_parts(flat, parts, route, marks, limits)
  }
}

proof fn needs_its_own_parts(flat: Flat, parts: [Part], route: Span, marks: Marks, limits: Limits) {
  require limits.min_landing > 0 and tiles(parts, route.from, route.to) and has_whole_flats(parts)
  require has_true_landings(parts, limits.min_landing)
  require has_trim_landings(parts, route, limits.min_landing)
  require is_flat_of(flat, parts, marks, limits) and is_left_alone(flat, parts, marks, limits)
  claim every part: Part {
    is_needed_on(part, flat)
      == (part.kind != :walkway and any i in flat.first..=flat.last { parts[i] == part })
  }

  // Each end needs a full landing, unless it's the route's end.
  prove flat.at_start == if flat.first == 0 { 0 } else { limits.min_landing }
  prove flat.at_end == if flat.last == parts.size - 1 { 0 } else { limits.min_landing }
}

// With no crossing, a landing is held to "Shortest landing", whatever a curb ramp's limit is.
pub proof fn only_a_crossing_changes_a_limit(
  flat: Flat,
  parts: [Part],
  marks: Marks,
  limits: Limits,
) {
  require is_flat_of(flat, parts, marks, limits)
  require every mark in marks.all { mark.kind != :crossing }
  claim every length in [flat.at_start, flat.at_end] { length == 0 or length == limits.min_landing }
}

// No crossing lets a step or a long ramp off with a landing that's under "Shortest landing".
pub proof fn keeps_full_landings(
  part: Part,
  flat: Flat,
  parts: [Part],
  marks: Marks,
  limits: Limits,
) {
  require is_flat_of(flat, parts, marks, limits) and is_needed_on(part, flat)
  require part.kind == :landing
  require any (index, length) in [(flat.first - 1, flat.at_start), (flat.last + 1, flat.at_end)] {
    length > 0
      and (parts[index].kind == :step or parts[index].span.to - parts[index].span.from > 15 * foot)
  }

  claim flat.span.to - flat.span.from >= limits.min_landing
}
