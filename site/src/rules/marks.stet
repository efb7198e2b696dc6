// What the inspector says a stretch is, since heights can't tell a street from a ramp.
import json { Json }
import ./geometry { Span }

pub const steepest_street = 3000

pub type StreetGrade = Int where 0 <= it <= steepest_street
pub type MarkKind = crossing | street(grade: StreetGrade)
pub MarkKind is Json

pub data Mark { kind: MarkKind, span: Span } where span.from < span.to
pub Mark is Json

// A route's marks are in order. They may touch, but never overlap.
pub type Marks { pub readonly all: List<Mark> }
  claim every later in 0..@all.size {
    every earlier in 0..later { @all[earlier].span.to <= @all[later].span.from }
  }

pub Marks is Json

pub fn Marks.new() -> Marks { Marks { all: [] } }

pub data Overlap { other: Mark }

pub fn Marks.with_mark(self, mark: Mark) -> Marks {
  claim fails == any other in @all { other.span.overlaps(mark.span) }
  claim if succeeds {
    every other: Mark { result.all.has(other) == (other == mark or @all.has(other)) }
  }

  if @all.first_where(other => other.span.overlaps(mark.span)) is some(other) {
    fail Overlap { other }
  }

  var all = @all
  all.insert(all.partition_point(other => other.span.from < mark.span.from), mark)
  Marks { all }
}

pub fn Marks.without(self, mark: Mark) -> Marks {
  claim every other: Mark { result.all.has(other) == (other != mark and @all.has(other)) }

  Marks { all: @all.filter(other => other != mark) }
}
