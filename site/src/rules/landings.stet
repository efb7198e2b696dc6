// Which of a route's landings are needed once it has marks, and how long each has to be.
import ./geometry { Span }
import ./landing_rule { is_flat_of, is_needed, is_needed_on }
import ./limits { Limits }
import ./marks { Marks }
import ./parts { Part, with_landings }

// A whole flat, which is the parts from `first` to `last`. `at_start` and `at_end` are how long a
// landing each end needs, or 0 for none. `is_excused` is whether a mark lets off a ramp or a step
// that's beside it.
pub data Flat { first: Int, last: Int, span: Span, at_start: Int, at_end: Int, is_excused: Bool }
  where span.from < span.to
    and min(at_start, at_end) >= 0
    and (not is_excused or min(at_start, at_end) == 0)

// The length that it's held to.
pub fn Flat.limit(self) -> Int { max(@at_start, @at_end) }

pub fn Flat.is_short(self) -> Bool { @span.length() < @limit() }

// Its needed landings in order, or the short flat that's in their place.
pub fn Flat.needed(self) -> List<Part> {
  claim every part: Part { result.has(part) == is_needed_on(part, self) }

  if @limit() == 0 { return [] }
  if @is_short() { return [Part { kind: :short_flat, span: @span }] }
  if not @is_excused {
    return with_landings(@span, @at_start, @at_end).filter(part => part.kind == :landing)
  }

  from = if @at_start > 0 { @span.from } else { @span.to - @at_end }
  [Part { kind: :landing, span: Span { from, to: from + @limit() } }]
}

// What's beside one end of a flat: a ramp or a step that needs a landing there, one that a mark
// has excused, or neither.
type Side = needs | excused | open

// The flat that one of the parts is in, if any.
pub fn flat_at(parts: [Part], index: Int, marks: Marks, limits: Limits) -> Flat? {
  require 0 <= index < parts.size and limits.min_landing > 0
  claim (result is none) == not parts[index].is_flat()
  claim every flat: Flat {
    (result == flat)
      == (is_flat_of(flat, parts, marks, limits) and flat.first <= index <= flat.last)
  }

  if not parts[index].is_flat() { return none }

  var first = index, last = index
  while first > 0 and parts[first - 1].is_flat() { first -= 1 }
  while last + 1 < parts.size and parts[last + 1].is_flat() { last += 1 }
  (from, to) = (parts[first].span.from, parts[last].span.to)

  // A crossing counts if it begins right at the far end of a short flat, but not of a landing.
  sight = min(limits.min_landing, to - from + 1)
  before = side(parts.get(first - 1), from - 1, Span { from, to: from + sight }, marks)
  after = side(parts.get(last + 1), to, Span { from: to - sight, to }, marks)
  Flat {
    first,
    last,
    span: Span { from, to },
    at_start: if before == :needs { limits.min_landing } else { 0 },
    at_end: if after == :needs { limits.min_landing } else { 0 },
    is_excused: before == :excused or after == :excused,
  }
}

// `ground` is where the neighbor meets the flat, and a crossing along `near` excuses it.
fn side(neighbor: Part?, ground: Int, near: Span, marks: Marks) -> Side {
  part = neighbor else return :open
  if not part.is_ramp() and part.kind != :step { return :open }
  if part.is_ramp() and marks.has_ground(ground) { return :excused }
  if marks.along(near).any(mark => mark.kind == :crossing) { :excused } else { :needs }
}

pub fn all_flats(parts: [Part], marks: Marks, limits: Limits) -> List<Flat> {
  require limits.min_landing > 0
  claim every flat: Flat { result.has(flat) == is_flat_of(flat, parts, marks, limits) }

  var flats = List<Flat>()
  for i in 0..parts.size {
    if flat_at(parts, i, marks, limits) is some(flat) and flat.first == i { flats.push(flat) }
  }

  flats
}

// The landings that are needed on the flat that one of the parts is in.
pub fn needed_near(parts: [Part], index: Int, marks: Marks, limits: Limits) -> List<Part> {
  flat = flat_at(parts, index, marks, limits) else return []
  flat.needed()
}

pub fn needed_landings(parts: [Part], marks: Marks, limits: Limits) -> List<Part> {
  require limits.min_landing > 0
  claim every part: Part { result.has(part) == is_needed(part, parts, marks, limits) }

  all_flats(parts, marks, limits).flat_map(flat => flat.needed())
}
