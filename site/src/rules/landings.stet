// Which of a route's landings are needed once it has marks, and how long each has to be.
import ./geometry { Span, foot }
import ./landing_rule { are_held, is_flat_of, is_needed, is_needed_on, limit_beside }
import ./layout { Layout }
import ./limits { Limits }
import ./marks { Marks }
import ./parts { Part, shortest_walkway }

const longest_curb_ramp = 15 * foot

// A whole flat, which is the parts from `first` to `last`. `at_start` and `at_end` are how long a
// landing each end needs, or 0 for none. `is_excused` is whether a mark lets off a ramp or a step
// that's beside it.
pub data Flat { first: Int, last: Int, span: Span, at_start: Int, at_end: Int, is_excused: Bool }
  where span.from < span.to
    and min(at_start, at_end) >= 0
    and (not is_excused or min(at_start, at_end) == 0)

// The length that it's held to.
pub fn Flat.limit(self) -> Int { max(@at_start, @at_end) }

pub fn Flat.is_short(self) -> Bool { @span.length() < @limit() }

// Its needed landings in order, or the short flat that's in their place.
pub fn Flat.needed(self) -> List<Part> {
  claim every part: Part { result.has(part) == is_needed_on(part, self) }
  claim are_in_turn(result) and every part in result { @span.covers(part.span) }

  if @limit() == 0 { return [] }
  if @is_short() { return [Part { kind: :short_flat, span: @span }] }

  // Where a mark excuses one end, what's left is walkway, however little that is.
  if not @is_excused and @span.length() - @at_start - @at_end < shortest_walkway {
    return [Part { kind: :landing, span: @span }]
  }

  ends = [Span { ..@span, to: @span.from + @at_start }, Span { ..@span, from: @span.to - @at_end }]
  ends.filter(span => span.length() > 0).map(span => Part { kind: :landing, span })
}

// What's beside one end of a flat: a ramp or a step that needs a landing there, one that a mark
// has excused, or neither.
type Side = needs | excused | open

// The flat that one of the parts is in, if any.
pub fn flat_at(parts: [Part], index: Int, marks: Marks, limits: Limits) -> Flat? {
  require 0 <= index < parts.size and limits.min_landing > 0
  claim (result is none) == not parts[index].is_flat()
  claim every flat: Flat {
    (result == flat)
      == (is_flat_of(flat, parts, marks, limits) and flat.first <= index <= flat.last)
  }

  if not parts[index].is_flat() { return none }

  var first = index, last = index
  while first > 0 and parts[first - 1].is_flat() {
    invariant 0 <= first <= index and every i in first..=index { parts[i].is_flat() }

    first -= 1
  }

  while last + 1 < parts.size and parts[last + 1].is_flat() { last += 1 }

  (from, to) = (parts[first].span.from, parts[last].span.to)

  // A crossing counts if it begins right at the far end of a short flat, but not of a landing.
  sight = min(limits.min_landing, to - from + 1)
  before = side(parts.get(first - 1), from - 1, Span { from, to: from + sight }, marks)
  after = side(parts.get(last + 1), to, Span { from: to - sight, to }, marks)
  Flat {
    first,
    last,
    span: Span { from, to },
    at_start: if before == :needs {
      landing_for(parts, first - 1, first - 2, marks, limits)
    } else {
      0
    },
    at_end: if after == :needs { landing_for(parts, last + 1, last + 2, marks, limits) } else { 0 },
    is_excused: before == :excused or after == :excused,
  }
}

// `ground` is where the neighbor meets the flat, and a crossing along `near` excuses it.
fn side(neighbor: Part?, ground: Int, near: Span, marks: Marks) -> Side {
  part = neighbor else return :open
  if not part.is_ramp() and part.kind != :step { return :open }
  if part.is_ramp() and marks.has_ground(ground) { return :excused }
  if has_crossing(near, marks) { :excused } else { :needs }
}

// How long a landing has to be beside a ramp or a step. `beyond` is the part at its other end.
fn landing_for(parts: [Part], index: Int, beyond: Int, marks: Marks, limits: Limits) -> Int {
  require 0 <= index < parts.size and (beyond - index).abs() == 1 and limits.min_landing > 0
  require if parts.get(beyond) is some(other) { other.span.from < other.span.to }
  claim result == limit_beside(parts, index, beyond, marks, limits)

  part = parts[index]
  if not part.is_ramp() or part.span.length() > longest_curb_ramp { return limits.min_landing }

  flat = if parts.get(beyond) is some(next) and next.is_flat() { next.span.length() } else { 0 }
  sight = min(limits.min_landing, flat + 1)
  near = if beyond < index {
    Span { from: part.span.from - sight, to: part.span.from + 1 }
  } else {
    Span { from: part.span.to - 1, to: part.span.to + sight }
  }

  if has_crossing(near, marks) { limits.min_curb_landing } else { limits.min_landing }
}

fn has_crossing(span: Span, marks: Marks) -> Bool {
  marks.along(span).any(mark => mark.kind == :crossing)
}

// The flats that begin at any of the parts in `from..to`.
pub fn flats_along(parts: [Part], from: Int, to: Int, marks: Marks, limits: Limits) -> List<Flat> {
  require 0 <= from <= to <= parts.size and limits.min_landing > 0
  claim every flat: Flat {
    result.has(flat) == (is_flat_of(flat, parts, marks, limits) and from <= flat.first < to)
  }

  claim every later in 0..result.size {
    every earlier in 0..later { result[earlier].last < result[later].first }
  }

  var flats = List<Flat>()
  for i in from..to {
    if flat_at(parts, i, marks, limits) is some(flat) and flat.first == i { flats.push(flat) }
  }

  flats
}

// All that a route's flats need, in order. Every position is looked up in it.
pub type Landings { pub readonly all: List<Part> }
  claim are_in_turn(@all)

spec fn are_in_turn(parts: [Part]) -> Bool {
  every later in 0..parts.size {
    parts[later].span.from < parts[later].span.to
      and every earlier in 0..later { parts[earlier].span.to <= parts[later].span.from }
  }
}

pub fn Landings.new(layout: Layout, marks: Marks, limits: Limits) -> Landings {
  require limits.min_landing > 0
  claim every part: Part {
    result.all.has(part) == is_needed(part, layout.parts, marks, limits)
  }

  flats = flats_along(layout.parts, 0, layout.parts.size, marks, limits)
  var all = List<Part>()
  for at, flat in flats {
    invariant are_in_turn(all)
    invariant every part in all { at > 0 and part.span.to <= flats[at - 1].span.to }
    invariant every part: Part {
      all.has(part) == any earlier in 0..at { is_needed_on(part, flats[earlier]) }
    }

    all.append(flat.needed())
  }

  Landings { all }
}

pub fn Landings.has_under(self, span: Span) -> Bool {
  require span.from < span.to
  claim result == any part in @all { part.kind == :landing and part.span.covers(span) }

  last = @all[..@all.partition_point(part => part.span.from <= span.from)].last() else return false
  last.kind == :landing and last.span.covers(span)
}

// The parts that rises are reset by. A curb ramp's limit can make a short flat of what the heights
// made a landing, but never the reverse, or a mark would reset a rise.
pub fn held_parts(parts: [Part], marks: Marks, limits: Limits) -> List<Part> {
  require limits.min_landing > 0
  claim are_held(result, parts, marks, limits)

  List.filled_by(parts.size, i => {
    is_short = flat_at(parts, i, marks, limits) is some(flat) and flat.is_short()
    if is_short { Part { ..parts[i], kind: :short_flat } } else { parts[i] }
  })
}
