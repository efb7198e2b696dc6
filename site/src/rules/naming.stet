// The parts of a route as they're listed and drawn, once it has marks.
import ./geometry { Span }
import ./landings { needed_on }
import ./limits { Limits }
import ./marks { Marks }
import ./parts { Part, PartKind }

// Marked ground goes by its mark's name, except for steps and needed landings. Whatever else was a
// landing is walkway.
pub fn named_parts(parts: [Part], marks: Marks, limits: Limits) -> List<Part> {
  var named = List<Part>()
  for i, part in parts {
    kept: Part? = if part.kind == :step { part } else { needed_on(parts, i, marks, limits) }
    var rest = part.span
    while rest.from < rest.to {
      next = match kept {
        some(own) if own.span.from == rest.from => own
        some(own) if own.span.from > rest.from =>
          first_of(Span { ..rest, to: own.span.from }, part.kind, marks)
        else => first_of(rest, part.kind, marks)
      }

      if edit named.last() is some(last) and goes_on(last, next, marks) {
        last.span.to = next.span.to
      } else {
        named.push(next)
      }

      rest.from = next.span.to
    }
  }

  named
}

// A span's ground, up to where a mark first begins or ends in it.
fn first_of(span: Span, kind: PartKind, marks: Marks) -> Part {
  unmarked = if kind == :landing { PartKind.walkway } else { kind }
  mark = marks.along(span).first() else return Part { kind: unmarked, span }
  if mark.span.from > span.from {
    Part { kind: unmarked, span: Span { ..span, to: mark.span.from } }
  } else {
    Part { kind: mark.part_kind(), span: Span { ..span, to: min(span.to, mark.span.to) } }
  }
}

// Two marks that touch are still two parts.
fn goes_on(last: Part, next: Part, marks: Marks) -> Bool {
  last.kind == next.kind
    and last.kind is :walkway | :crossing | :street
    and marks.at(next.span.from)?.span.from != next.span.from
}
