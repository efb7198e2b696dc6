import ./clearance
import ./geometry { Line, Point, Span, are_in_order }

// The measured surface. It runs straight from each sample to the next, and that stretch is a piece.
pub type Profile { pub readonly points: List<Point> }
  claim @points.size >= 2
  claim every later in 0..@points.size {
    every earlier in 0..later { @points[earlier].station < @points[later].station }
  }

// Returns none unless there are at least two points, and each is further along than the last.
pub fn Profile.of(take points: List<Point>) -> Profile? {
  if points.size < 2 { return none }
  for i in 1..points.size {
    if points[i - 1].station >= points[i].station { return none }
  }

  Profile { points }
}

// The same surface, as it's met from the other end.
pub fn Profile.reversed(self) -> Profile {
  claim result.points.size == @points.size
  claim every i, point in result.points {
    original = @points[@points.size - 1 - i]
    point.station == -original.station and point.height == original.height
  }

  Profile { points: @points.reversed().map(point => Point { ..point, station: -point.station }) }
}

// The same stations, with each height moved by so much.
pub fn Profile.moved_by(self, moves: [Int]) -> Profile {
  require moves.size == @points.size
  claim result.points.size == @points.size
  claim every i, point in result.points {
    point.station == @points[i].station and point.height == @points[i].height + moves[i]
  }

  Profile {
    points: List.filled_by(moves.size, i => Point {
      ..@points[i],
      height: @points[i].height + moves[i],
    }),
  }
}

// The ground as it would be if each piece rose by so much less. It starts at the same height.
pub fn Profile.without_rises(self, taken: [Int]) -> Profile {
  require taken.size == @piece_count()
  claim result.points.size == @points.size and result.points[0] == @points[0]
  claim every i, point in result.points { point.station == @points[i].station }
  claim every i in 1..@points.size {
    result.points[i].height - result.points[i - 1].height
      == @points[i].height - @points[i - 1].height - taken[i - 1]
  }

  // So a stretch that has nothing taken out rises as it did.
  claim every last in 0..@points.size {
    every first in 0..last {
      (any i in first..last { taken[i] != 0 })
        or result.points[last].height - result.points[first].height
          == @points[last].height - @points[first].height
    }
  }

  var points: List<Point> = [@points[0]], lowered = 0
  for i, rise in taken {
    invariant points.size == i + 1 and points[i].height == @points[i].height - lowered

    lowered += rise
    points.push(Point { ..@points[i + 1], height: @points[i + 1].height - lowered })
  }

  Profile { points }
}

// The same surface, but running straight across each of the spans.
pub fn Profile.bridged(self, spans: [Span]) -> Profile {
  proved require every span in spans { @has_sample_at(span.from) and @has_sample_at(span.to) }
  claim result.span() == @span() and result.points.size == @points.size

  // A sample inside a span is put on that span's chord, and every other is left as it was.
  claim every i, point in result.points { is_bridged(point, @points[i], self, spans) }

  var points = @points
  for at, span in spans {
    invariant every k, point in points { is_bridged(point, @points[k], self, spans[..at]) }

    line = chord(self, span)
    spec before = points
    for i in @nearest_sample(span.from) + 1..@nearest_sample(span.to) {
      invariant every k, point in points {
        if span.from < @points[k].station < span.to and k < i {
          point.station == @points[k].station and is_on_chord(point, self, span)
        } else {
          point == before[k]
        }
      }

      points[i] = line.point_at(points[i].station)
    }
  }

  Profile { points }
}

spec fn is_bridged(point: Point, original: Point, profile: Profile, spans: [Span]) -> Bool {
  point.station == original.station
    and if any span in spans { span.from < point.station < span.to } {
      any span in spans {
        span.from < point.station < span.to and is_on_chord(point, profile, span)
      }
    } else {
      point == original
    }
}

spec fn is_on_chord(point: Point, profile: Profile, span: Span) -> Bool {
  any left in profile.points {
    any right in profile.points {
      left.station == span.from
        and right.station == span.to
        and clearance.is_on_piece(point, left, right)
    }
  }
}

pub spec fn Profile.has_sample_at(self, station: Int) -> Bool {
  any point in @points { point.station == station }
}

pub fn Profile.piece_count(self) -> Int { @points.size - 1 }

pub fn Profile.piece(self, index: Int) -> Line {
  Line { left: @points[index], right: @points[index + 1] }
}

// The stretch from one sample to another.
pub fn Profile.between(self, first: Int, last: Int) -> Span {
  Span { from: @points[first].station, to: @points[last].station }
}

pub fn Profile.span(self) -> Span { @between(0, @piece_count()) }

// Finds the piece that a station is on. Where two meet, it's the later one.
pub fn Profile.piece_at(self, station: Int) -> Int {
  require @span().has(station)
  claim 0 <= result < @piece_count() and @points[result].station <= station
  claim station < @points[result + 1].station or result == @piece_count() - 1

  var low = 0, high = @piece_count()
  while high - low > 1 {
    middle = (low + high) / 2
    if @points[middle].station <= station { low = middle } else { high = middle }
  }

  low
}

pub fn Profile.point_at(self, station: Int) -> Point {
  claim result.station == station and clearance.is_on_surface(result, self)
  claim every point in @points {
    if point.station == station { result == point }
  }

  @piece(@piece_at(station)).point_at(station)
}

// The station may be off either end of the route.
pub fn Profile.nearest_sample(self, station: Int) -> Int {
  claim 0 <= result < @points.size
  claim every i, point in @points {
    (if point.station <= station { i <= result }) and (if point.station >= station { i >= result })
  }

  index = @piece_at(station.clamp(@span().from, @span().to))
  if station <= @between(index, index + 1).middle() { index } else { index + 1 }
}

// From the sample that's nearest to one end of a span, to the one that's nearest to the other.
pub fn Profile.samples_along(self, span: Span) -> [Point] {
  claim are_in_order(result) and every point in result { @points.has(point) }
  claim every point in @points {
    if span.has(point.station) { result.has(point) }
  }

  // It passes no sample that's at an end of the span, or beyond one.
  claim every point in result {
    every other in @points {
      (if other.station <= span.from { other.station <= point.station })
        and (if other.station >= span.to { other.station >= point.station })
    }
  }

  @points[@nearest_sample(span.from)..@nearest_sample(span.to) + 1]
}

// The longest of the pieces that are wholly in a span, or 0 if none is.
pub fn Profile.widest_spacing(self, span: Span) -> Int {
  claim every i in 0..@piece_count() {
    if span.covers(@between(i, i + 1)) { @between(i, i + 1).length() <= result }
  }

  claim result == 0 or any i in 0..@piece_count() {
    span.covers(@between(i, i + 1)) and @between(i, i + 1).length() == result
  }

  claim result >= 0

  var widest = 0
  for i in @nearest_sample(span.from)..@nearest_sample(span.to) {
    piece = @between(i, i + 1)
    if span.covers(piece) { widest = max(widest, piece.length()) }
  }

  widest
}

// The corners of the surface along a span: its two ends, and every sample between them.
pub fn Profile.outline(self, span: Span) -> List<Point> {
  require span.from < span.to and @span().covers(span)
  claim clearance.is_outline(result, self, span, @piece_at(span.from))
  claim every point in @points {
    if span.has(point.station) { result.has(point) }
  }

  claim every corner in result {
    span.has(corner.station) and clearance.is_on_surface(corner, self)
  }

  claim are_in_order(result)

  (first, last) = (@piece_at(span.from), @piece_at(span.to - 1))
  var corners: List<Point> = @points[first..last + 2]
  corners[0] = @piece(first).point_at(span.from)
  corners[last + 1 - first] = @piece(last).point_at(span.to)
  corners
}

// The line from the ground at one end of a span to the ground at the other.
pub fn chord(profile: Profile, span: Span) -> Line {
  Line { left: profile.point_at(span.from), right: profile.point_at(span.to) }
}
