// What it means for a line to stay out of the ground, and why it's enough to look at the corners.
// None of this runs. Heights are compared by cross-multiplying, so nothing is rounded.
import ./geometry { Line, Point, Span }
import ./profile { Profile }

pub spec fn clears_point(line: Line, point: Point) -> Bool {
  point.height * (line.right.station - line.left.station) <= line.scaled_height(point.station)
}

// The height of the ground that runs from `a` to `b`, multiplied by its run.
spec fn scaled_ground(a: Point, b: Point, station: Int) -> Int {
  a.height * (b.station - station) + b.height * (station - a.station)
}

// How far the line is above that ground, multiplied by both runs.
spec fn room(line: Line, a: Point, b: Point, station: Int) -> Int {
  line.scaled_height(station) * (b.station - a.station)
    - scaled_ground(a, b, station) * (line.right.station - line.left.station)
}

spec fn clears_piece(line: Line, a: Point, b: Point, station: Int) -> Bool {
  room(line, a, b, station) >= 0
}

pub spec fn clears_surface(line: Line, profile: Profile, span: Span) -> Bool {
  points = profile.points
  every i in 0..points.size - 1 {
    every station in span.from..=span.to {
      if points[i].station <= station <= points[i + 1].station {
        clears_piece(line, points[i], points[i + 1], station)
      }
    }
  }
}

// Whether a point is on the ground that runs from `a` to `b`, or under a micrometer above it.
pub spec fn is_on_piece(point: Point, a: Point, b: Point) -> Bool {
  run = b.station - a.station
  ground = scaled_ground(a, b, point.station)
  a.station <= point.station <= b.station and 0 <= point.height * run - ground < run
}

pub spec fn is_on_surface(point: Point, profile: Profile) -> Bool {
  any i in 0..profile.points.size - 1 {
    is_on_piece(point, profile.points[i], profile.points[i + 1])
  }
}

// Whether the corners follow the surface from one end of the span to the other, a piece at a time.
pub spec fn is_outline(corners: [Point], profile: Profile, span: Span, first: Int) -> Bool {
  points = profile.points
  corners.size >= 2
    and 0 <= first
    and first + corners.size <= points.size
    and corners[0].station == span.from
    and corners[corners.size - 1].station == span.to
    and every k in 0..corners.size - 1 {
      is_on_piece(corners[k], points[first + k], points[first + k + 1])
        and is_on_piece(corners[k + 1], points[first + k], points[first + k + 1])
        and span.from <= corners[k].station < corners[k + 1].station <= span.to
    }
}

pub proof fn outline_decides(
  profile: Profile,
  span: Span,
  corners: [Point],
  first: Int,
  line: Line,
) {
  require is_outline(corners, profile, span, first)
  require every corner in corners { clears_point(line, corner) }
  claim clears_surface(line, profile, span)

  points = profile.points
  prove every i in 0..points.size - 1 {
    every station in span.from..=span.to {
      if points[i].station <= station <= points[i + 1].station {
        clears_piece(line, points[i], points[i + 1], station)
      }
    }
  } by {
    if points[i].station <= station <= points[i + 1].station {
      clears_station(profile, span, corners, first, line, i, station)
    }
  }
}

proof fn clears_station(
  profile: Profile,
  span: Span,
  corners: [Point],
  first: Int,
  line: Line,
  i: Int,
  station: Int,
) {
  require is_outline(corners, profile, span, first)
  require every corner in corners { clears_point(line, corner) }
  require 0 <= i < profile.points.size - 1 and span.from <= station <= span.to
  require profile.points[i].station <= station <= profile.points[i + 1].station
  claim clears_piece(line, profile.points[i], profile.points[i + 1], station)

  // A piece outside the outline can only touch its end, at a sample that the two share.
  points = profile.points
  k = max(0, min(i - first, corners.size - 2))
  clears_between(
    line,
    points[first + k],
    points[first + k + 1],
    corners[k],
    corners[k + 1],
    station,
  )
  clears_ends(line, points[first + k], points[first + k + 1])
  clears_ends(line, points[i], points[i + 1])
}

proof fn clears_ends(line: Line, a: Point, b: Point) {
  require a.station < b.station
  claim clears_piece(line, a, b, a.station) == clears_point(line, a)
  claim clears_piece(line, a, b, b.station) == clears_point(line, b)
}

// A line that clears two points of a straight piece clears all of it between them.
proof fn clears_between(line: Line, a: Point, b: Point, p: Point, q: Point, station: Int) {
  require is_on_piece(p, a, b) and is_on_piece(q, a, b)
  require clears_point(line, p) and clears_point(line, q)
  require p.station <= station <= q.station and p.station < q.station
  claim clears_piece(line, a, b, station)

  clears_under(line, a, b, p)
  clears_under(line, a, b, q)  // So there's room at both points.

  // The room between them is a weighted average of those two.
  (before, after) = (station - p.station, q.station - station)
  prove room(line, a, b, station) * (q.station - p.station)
    == room(line, a, b, p.station) * after + room(line, a, b, q.station) * before
}

proof fn clears_under(line: Line, a: Point, b: Point, point: Point) {
  require is_on_piece(point, a, b) and clears_point(line, point)
  claim clears_piece(line, a, b, point.station)

  (line_run, piece_run) = (line.right.station - line.left.station, b.station - a.station)
  mul_monotonic(scaled_ground(a, b, point.station), point.height * piece_run, line_run)
  mul_monotonic(point.height * line_run, line.scaled_height(point.station), piece_run)
}
