// Surfaces for the other tests to measure.
import ./geometry { Point, Span, inch }
import ./profile { Profile }

pub fn inches(count: F64) -> Int {
  (count * F64(inch)).round().to_int() else panic("that's a small number")
}

pub fn span(from: F64, to: F64) -> Span { Span { from: inches(from), to: inches(to) } }

pub fn point(station: F64, height: F64) -> Point {
  Point { station: inches(station), height: inches(height) }
}

// The corners of a route that's made of these lengths and rises, from a height of `start`.
pub fn route_of(stretches: [(F64, F64)], start: F64 = 0.0) -> List<(F64, F64)> {
  var corners: List<(F64, F64)> = [(0.0, start)]
  for i, (length, rise) in stretches { corners.push((corners[i].0 + length, corners[i].1 + rise)) }
  corners
}

// The corners of two runs that rise 18 in each, with a flat between them that starts at 340 in.
pub fn two_runs(flat: F64) -> List<(F64, F64)> {
  route_of([(100.0, 0.0), (240.0, 18.0), (flat, 0.0), (240.0, 18.0), (100.0, 0.0)])
}

// A surface with a sample at each corner, which is a station and a height in inches.
pub fn sparse(corners: [(F64, F64)]) -> Profile {
  Profile.of(corners.map(corner => point(corner.0, corner.1))) else panic("they're in order")
}

// The same surface, with a sample at every inch.
pub fn surface(corners: [(F64, F64)]) -> Profile {
  shape = sparse(corners)
  points = List.filled_by(shape.span().to / inch + 1, i => shape.point_at(i * inch))
  Profile.of(points) else panic("they're in order")
}

// A rough, unevenly sampled surface, from generated runs and rises.
pub fn rough(moves: [(u8, i8)]) -> Profile {
  var last = point(1.0, 0.0)
  var points: List<Point> = [point(0.0, 0.0), last]
  for (run, rise) in moves {
    last = Point {
      station: last.station + 1 + Int(run) * 499,
      height: last.height + Int(rise) * 601,
    }

    points.push(last)
  }

  Profile.of(points) else panic("they're in order")
}

// Adds some heights, in turn and over again, to the samples along a span.
pub fn raised(ground: Profile, along: Span, in_turn: [F64]) -> Profile {
  var points = copy ground.points, count = 0
  for edit point in points {
    if not along.has(point.station) { continue }
    point.height += inches(in_turn[count % in_turn.size])
    count += 1
  }

  Profile.of(points) else panic("the stations haven't changed")
}

// How a survey's heights differ from the ground's. Lengths are in inches.
pub type Flaw = exact | rounded(to: F64) | added(in_turn: List<F64>)

// The surface as a survey writes it down. Its samples are each of the spacings apart, in turn.
pub fn surveyed(corners: [(F64, F64)], spacings: [F64], flaw: Flaw) -> Profile {
  shape = sparse(corners)
  var points = List<Point>(), station = 0
  while shape.span().has(station) {
    points.push(Point {
      station,
      height: flaw.written(shape.point_at(station).height, points.size),
    })

    station += inches(spacings[points.size % spacings.size])
  }

  Profile.of(points) else panic("they're in order")
}

// The same heights, as a survey with that flaw writes them down.
pub fn flawed(ground: Profile, flaw: Flaw) -> Profile {
  ground.moved_by(List.filled_by(ground.points.size, i => {
    flaw.written(ground.points[i].height, i) - ground.points[i].height
  }))
}

fn Flaw.written(self, height: Int, sample: Int) -> Int {
  match self {
    :exact => height
    :rounded(to) => (2 * height + inches(to)).floor_div(2 * inches(to)) * inches(to)
    :added(errors) => height + inches(errors[sample % errors.size])
  }
}
