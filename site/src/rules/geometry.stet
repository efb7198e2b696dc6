import json { Json }

// Every length is a whole number of micrometers. Inches and millimeters are both exact in those, so
// no rounding error can decide whether a reading is over its limit.
pub const millimeter = 1000
pub const inch = 25_400
pub const foot = 12 * inch
pub const meter = 1000 * millimeter

// A slope is in hundredths of a percent, so this one rises as far as it runs.
pub const one_in_one = 10_000

// A station is a distance along the route.
pub data Point { station: Int, height: Int }

pub spec fn are_in_order(points: [Point]) -> Bool {
  every later in 0..points.size {
    every earlier in 0..later { points[earlier].station < points[later].station }
  }
}

// A stretch of the route between two stations, which includes both.
pub data Span { from: Int, to: Int }
pub Span is Json

pub fn Span.length(self) -> Int { @to - @from }
pub fn Span.middle(self) -> Int { @from + @length() / 2 }
pub fn Span.has(self, station: Int) -> Bool { @from <= station <= @to }
pub fn Span.covers(self, other: Span) -> Bool { @from <= other.from and other.to <= @to }

// Spans that only touch don't overlap.
pub fn Span.overlaps(self, other: Span) -> Bool { @from < other.to and other.from < @to }

// Which way along the route one place lies from another.
pub table Way | sign: Int {
  behind      | -1
  ahead       | 1
}

pub fn Way.far_end(self, span: Span) -> Int {
  if self == :ahead { span.to } else { span.from }
}

// The straight line through two points, which goes on past both.
pub data Line { left: Point, right: Point } where left.station < right.station

pub fn line_through(one: Point, other: Point) -> Line {
  (left, right) = if one.station < other.station { (one, other) } else { (other, one) }
  Line { left, right }
}

pub fn Line.run(self) -> Int { @right.station - @left.station }
pub fn Line.rise(self) -> Int { @right.height - @left.height }

// This is rounded as a digital level rounds it, so 1 in 12 reads 8.33% whichever way it runs.
pub fn Line.slope(self) -> Int {
  claim @reads(result)

  steepness = (2 * @rise().abs() * one_in_one + @run()) / (2 * @run())
  if @rise() < 0 { -steepness } else { steepness }
}

// Whether a slope is the nearest one to the line's. A half goes to the steeper.
pub spec fn Line.reads(self, slope: Int) -> Bool {
  (run, rise) = (@right.station - @left.station, @right.height - @left.height)
  error = if rise < 0 { rise * one_in_one - slope * run } else { slope * run - rise * one_in_one }
  -run < 2 * error <= run
}

// This is exact, so it tells apart two slopes that round to the same reading.
pub fn Line.is_steeper(self, than: Line) -> Bool {
  @rise().abs() * than.run() > than.rise().abs() * @run()
}

// The height at a station, multiplied by the run so that it's exact.
pub spec fn Line.scaled_height(self, station: Int) -> Int {
  @left.height * (@right.station - station) + @right.height * (station - @left.station)
}

// How far the line is above a point, multiplied by the run so that it's exact.
pub fn Line.scaled_clearance(self, point: Point) -> Int {
  @rise() * (point.station - @left.station) - (point.height - @left.height) * @run()
}

// How far the line is above a point, rounded up.
pub spec fn Line.room_over(self, point: Point) -> Int {
  @scaled_height(point.station).ceil_div(@right.station - @left.station) - point.height
}

// This is rounded up, so it's over a limit just when the exact clearance is.
pub fn Line.clearance(self, point: Point) -> Int {
  claim result == @room_over(point)

  @scaled_clearance(point).ceil_div(@run())
}

// The height is rounded up, so whatever clears this point clears the line there too.
pub fn Line.point_at(self, station: Int) -> Point {
  claim result.station == station
  claim 0 <= result.height * @run() - @scaled_height(station) < @run()
  claim if station == @left.station { result == @left }
  claim if station == @right.station { result == @right }

  climb = (@rise() * (station - @left.station)).ceil_div(@run())
  Point { station, height: @left.height + climb }
}
