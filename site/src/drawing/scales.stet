// Turns stations and heights into pixels.
import ../rules/geometry { Point, Span }

// The stretch of the route that fills a drawing's width.
pub data Across { span: Span, width: F64 }

pub fn Across.pixels(self, length: Int) -> F64 { F64(length) * @width / F64(@span.length()) }
pub fn Across.x(self, station: Int) -> F64 { @pixels(station - @span.from) }
pub fn Across.length(self, pixels: F64) -> Int { whole(pixels * F64(@span.length()) / @width) }
pub fn Across.station(self, x: F64) -> Int { @span.from + @length(x) }

// Where the visible part of a span begins and ends.
pub fn Across.edges(self, span: Span) -> (F64, F64) {
  (max(@x(span.from), 0.0), min(@x(span.to), @width))
}

pub fn whole(number: F64) -> Int {
  number.round().to_int() else panic("a drawing's numbers are finite")
}

// The height `datum` is drawn at `datum_y`, and each unit above it is `gain` pixels higher.
pub data Plot { across: Across, datum: Int, datum_y: F64, gain: F64 }

// Centers some heights between `top` and `bottom`, as large as they fit.
pub fn Plot.fitting(
  across: Across,
  heights: [Int],
  top: F64,
  bottom: F64,
  most_stretch: F64,
) -> Plot {
  (low, high) = (heights.min() else 0, heights.max() else 0)
  gain = min((bottom - top) / F64(max(high - low, 1)), across.pixels(1) * most_stretch)
  Plot { across, datum: (low + high) / 2, datum_y: (top + bottom) / 2.0, gain }
}

pub fn Plot.x(self, station: Int) -> F64 { @across.x(station) }
pub fn Plot.y(self, height: Int) -> F64 { @datum_y - F64(height - @datum) * @gain }

// How many times larger heights are drawn than distances.
pub fn Plot.stretch(self) -> F64 { @gain / @across.pixels(1) }

// An SVG path through the points that are in view. They have to be in order.
pub fn Plot.line(self, points: [Point]) -> Text { @whole_line(@across.visible(points)) }

pub fn Plot.whole_line(self, points: [Point]) -> Text {
  corners = @across.thinned(points)
    .map(point => "{@x(point.station).to_fixed(1)},{@y(point.height).to_fixed(1)}")
  "M{corners.join(" ")}"
}

// The line that's in view, closed along a floor.
pub fn Plot.area(self, points: [Point], floor: F64) -> Text {
  left = @x(@across.visible(points)[0].station)
  "{@line(points)}V{floor}H{left.to_fixed(1)}Z"
}

// This keeps a point beyond each edge, so that a line runs right out of the drawing.
pub fn Across.visible(self, points: [Point]) -> [Point] {
  first = points.partition_point(point => point.station < @span.from)
  end = points.partition_point(point => point.station <= @span.to)
  points[max(first - 1, 0)..min(end + 1, points.size)]
}

// Keeps the lowest and the highest point in each column of pixels, so no peak is lost.
fn Across.thinned(self, shown: [Point]) -> List<Point> {
  column = @length(1.0)
  var kept = List<Point>(), first = 0, low = 0, high = 0
  for i, point in shown {
    if point.height < shown[low].height { low = i }
    if point.height >= shown[high].height { high = i }
    if i + 1 < shown.size and shown[i + 1].station - shown[first].station < column { continue }

    kept.push(shown[min(low, high)])
    if low != high { kept.push(shown[max(low, high)]) }
    (first, low, high) = (i + 1, i + 1, i + 1)
  }

  kept
}

// Round multiples of a unit, with room between them for a label.
pub fn Across.ticks(self, unit: Int) -> List<Int> {
  step = round_step(@length(80.0), unit / 100)
  first = @span.from.ceil_div(step)
  List.filled_by(@span.to.floor_div(step) - first + 1, i => (first + i) * step)
}

fn round_step(least: Int, base: Int) -> Int {
  [base, 2 * base, 5 * base].first_where(step => step >= least) else round_step(least, 10 * base)
}
