// What the inspector says a stretch is, since heights can't tell a street from a ramp.
import json { Json }
import ./geometry { Span }
import ./limits { Limits }
import ./parts { PartKind }

pub const steepest_street = 3000

pub type StreetGrade = Int where 0 <= it <= steepest_street
pub type MarkKind = crossing | street(grade: StreetGrade)
pub MarkKind is Json

pub data Mark { kind: MarkKind, span: Span } where span.from < span.to
pub Mark is Json

pub fn Mark.part_kind(self) -> PartKind {
  if @kind == :crossing { :crossing } else { :street }
}

pub fn Mark.grade(self) -> Int? {
  if @kind is :street(grade) { grade } else { none }
}

// The steepest that a mark's ground may be.
pub fn Mark.limit(self, limits: Limits) -> Int {
  match @kind {
    :crossing => limits.max_crossing_slope
    :street(grade) => max(grade, limits.ramp_above)
  }
}

// A route's marks are in order. They may touch, but never overlap.
pub type Marks { pub readonly all: List<Mark> }
  // allow(slow-guard): Each mark is entered by hand, so there are few.
  claim every later in 0..@all.size {
    every earlier in 0..later { @all[earlier].span.to <= @all[later].span.from }
  }

pub Marks is Json

pub fn Marks.new() -> Marks { Marks { all: [] } }

pub data Overlap { other: Mark }

pub fn Marks.with_mark(self, mark: Mark) -> Marks {
  claim fails == any other in @all { other.span.overlaps(mark.span) }
  claim if succeeds {
    every other: Mark { result.all.has(other) == (other == mark or @all.has(other)) }
  }

  if @all.first_where(other => other.span.overlaps(mark.span)) is some(other) {
    fail Overlap { other }
  }

  var all = copy @all
  all.insert(all.partition_point(other => other.span.from < mark.span.from), mark)
  Marks { all }
}

pub fn Marks.without(self, mark: Mark) -> Marks {
  claim every other: Mark { result.all.has(other) == (other != mark and @all.has(other)) }

  Marks { all: @all.filter(other => other != mark) }
}

// The mark at a station, ends included. Where two touch, it's the later one.
pub fn Marks.at(self, station: Int) -> Mark? {
  claim (result is none) == every mark in @all { not mark.span.has(station) }
  claim if result is some(found) {
    @all.has(found) and found.span.has(station) and every mark in @all {
      if mark.span.has(station) { mark.span.from <= found.span.from }
    }
  }

  last = try @all[..@all.partition_point(mark => mark.span.from <= station)].last()
  if last.span.has(station) { last } else { none }
}

pub fn Marks.along(self, span: Span) -> [Mark] {
  require span.from < span.to
  claim result == @all.filter(mark => mark.span.overlaps(span))

  first = @all.partition_point(mark => mark.span.to <= span.from)
  @all[first..@all.partition_point(mark => mark.span.from < span.to)]
}

// Whether the ground that begins at a station is marked.
pub fn Marks.has_ground(self, station: Int) -> Bool {
  claim result == any mark in @all { mark.span.from <= station < mark.span.to }

  @at(station) is some(mark) and station < mark.span.to
}

// From a span's first unmarked ground to its last, if it has any.
pub fn Marks.unmarked(self, span: Span) -> Span? {
  claim every station in span.from..span.to {
    @has_ground(station) or (result is some(rest) and rest.from <= station < rest.to)
  }

  claim if result is some(rest) {
    span.from <= rest.from < rest.to <= span.to
      and not @has_ground(rest.from)
      and not @has_ground(rest.to - 1)
  }

  var rest = span
  while rest.from < rest.to and @at(rest.from) is some(mark) and rest.from < mark.span.to {
    rest.from = mark.span.to
  }

  while rest.from < rest.to and @at(rest.to - 1) is some(mark) and rest.to <= mark.span.to {
    rest.to = mark.span.from
  }

  if rest.from < rest.to { rest } else { none }
}

// The greatest limit of the stretches along a span.
pub fn Marks.steepest_along(self, span: Span, limits: Limits) -> Int {
  require span.from < span.to
  spec has_unmarked = any station in span.from..span.to { not @has_ground(station) }
  claim if has_unmarked { limits.max_ramp_slope <= result }
  claim every mark in @all {
    if mark.span.overlaps(span) { mark.limit(limits) <= result }
  }

  claim (has_unmarked and result == limits.max_ramp_slope)
    or any mark in @all { mark.span.overlaps(span) and result == mark.limit(limits) }

  steepest = @along(span).map(mark => mark.limit(limits)).max() else return limits.max_ramp_slope
  if @unmarked(span) is none { steepest } else { max(steepest, limits.max_ramp_slope) }
}
