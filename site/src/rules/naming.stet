// The parts of a route as they're listed and drawn, once it has marks.
import ./geometry { Span }
import ./landings { flat_at }
import ./limits { Limits }
import ./marks { Marks }
import ./parts { Part, PartKind }

// Marked ground goes by its mark's name, except for steps and needed landings. Whatever else was a
// landing, or is beside one on its flat, is walkway.
pub fn named_parts(parts: [Part], marks: Marks, limits: Limits) -> List<Part> {
  var named = List<Part>()
  for i, part in parts {
    var kept: List<Part> = flat_at(parts, i, marks, limits)?.needed() else []
    if part.kind == :step { kept.push(part) }
    kind = if part.kind == :landing or not kept.is_empty() { PartKind.walkway } else { part.kind }
    var rest = Span { ..part.span, from: named.last()?.span.to else part.span.from }
    while rest.from < rest.to {
      next = match kept.first_where(own => rest.from <= own.span.from < rest.to) {
        some(own) if own.span.from == rest.from => own
        some(own) => first_of(Span { ..rest, to: own.span.from }, kind, marks)
        none => first_of(rest, kind, marks)
      }

      if edit named.last() is some(last) and goes_on(last, next, marks) {
        last.span.to = next.span.to
      } else {
        named.push(next)
      }

      rest.from = next.span.to
    }
  }

  named
}

// A span's ground, up to where a mark first begins or ends in it.
fn first_of(span: Span, unmarked: PartKind, marks: Marks) -> Part {
  mark = marks.along(span).first() else return Part { kind: unmarked, span }
  if mark.span.from > span.from {
    Part { kind: unmarked, span: Span { ..span, to: mark.span.from } }
  } else {
    Part { kind: mark.part_kind(), span: Span { ..span, to: min(span.to, mark.span.to) } }
  }
}

// Two marks that touch are still two parts.
fn goes_on(last: Part, next: Part, marks: Marks) -> Bool {
  last.kind == next.kind
    and last.kind is :walkway | :crossing | :street
    and marks.at(next.span.from)?.span.from != next.span.from
}
