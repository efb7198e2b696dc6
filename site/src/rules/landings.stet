// Which of a route's landings are needed, once it has marks.
import ./geometry { Span }
import ./limits { Limits }
import ./marks { Marks }
import ./parts { Part }

// What's beside one end of a flat: a ramp or a step that needs a landing there, one that a mark
// has excused, or neither.
type Side = needs | excused | open

// The landing that's needed on one of the parts, or the short flat that's in its place.
pub fn needed_on(parts: [Part], index: Int, marks: Marks, limits: Limits) -> Part? {
  require 0 <= index < parts.size and limits.min_landing > 0
  spec flat = parts[index]
  spec at_start = needs_at_start(parts, index, marks, limits)
  spec at_end = needs_at_end(parts, index, marks, limits)
  spec is_excused =
    (has_rise(parts, index - 1) and not at_start) or (has_rise(parts, index + 1) and not at_end)
  spec length = min(limits.min_landing, flat.span.to - flat.span.from)
  claim if flat.kind is not :landing | :short_flat {
    result is none
  } else if not is_excused {
    result == flat
  } else if result is some(needed) {
    needed.kind == flat.kind
      and needed.span.to - needed.span.from == length
      and ((at_start and needed.span.from == flat.span.from)
        or (at_end and needed.span.to == flat.span.to))
  } else {
    not at_start and not at_end
  }

  part = parts[index]
  if part.kind is not :landing | :short_flat { return none }

  (from, to) = (part.span.from, part.span.to)
  reach = min(limits.min_landing, to - from)

  // A crossing counts if it begins right at the far end of a short flat, but not of a landing.
  sight = min(limits.min_landing, to - from + 1)
  before = side(parts.get(index - 1), from - 1, Span { from, to: from + sight }, marks)
  after = side(parts.get(index + 1), to, Span { from: to - sight, to }, marks)
  match (before, after) {
    (:needs, :excused) => Part { ..part, span: Span { from, to: from + reach } }
    (:excused, :needs) => Part { ..part, span: Span { from: to - reach, to } }
    (:excused, _) | (_, :excused) => none
    else => part
  }
}

// `ground` is where the neighbor meets the flat, and a crossing along `near` excuses it.
fn side(neighbor: Part?, ground: Int, near: Span, marks: Marks) -> Side {
  part = neighbor else return :open
  if not part.is_ramp() and part.kind != :step { return :open }
  if part.is_ramp() and marks.has_ground(ground) { return :excused }
  if marks.along(near).any(mark => mark.kind == :crossing) { :excused } else { :needs }
}

spec fn has_rise(parts: [Part], index: Int) -> Bool {
  0 <= index < parts.size and parts[index].kind is :ramp_up | :ramp_down | :step
}

// Whether a flat starts at a step or a ramp's unmarked ground, and no crossing begins after less
// than a landing's length of it.
spec fn needs_at_start(parts: [Part], index: Int, marks: Marks, limits: Limits) -> Bool {
  flat = parts[index].span
  has_rise(parts, index - 1) and every mark in marks.all {
    (parts[index - 1].kind == :step or not (mark.span.from < flat.from <= mark.span.to))
      and not (mark.kind == :crossing
        and mark.span.to > flat.from
        and mark.span.from <= flat.to
        and mark.span.from - flat.from < limits.min_landing)
  }
}

spec fn needs_at_end(parts: [Part], index: Int, marks: Marks, limits: Limits) -> Bool {
  flat = parts[index].span
  has_rise(parts, index + 1) and every mark in marks.all {
    (parts[index + 1].kind == :step or not (mark.span.from <= flat.to < mark.span.to))
      and not (mark.kind == :crossing
        and mark.span.from < flat.to
        and mark.span.to >= flat.from
        and flat.to - mark.span.to < limits.min_landing)
  }
}

pub fn needed_landings(parts: [Part], marks: Marks, limits: Limits) -> List<Part> {
  require limits.min_landing > 0
  claim every part: Part {
    result.has(part) == any i in 0..parts.size { needed_on(parts, i, marks, limits) == part }
  }

  var needed = List<Part>()
  for i in 0..parts.size {
    if needed_on(parts, i, marks, limits) is some(part) { needed.push(part) }
  }

  needed
}
