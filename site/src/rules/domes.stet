// Tells warning domes, and any other row of narrow bumps, from the ground that they stand on.
import ./faces { close_spacing }
import ./geometry { Line, Point, Span, foot, inch }
import ./profile { Profile }
import ./scatter { exactly, rounding, scatter, waviness }
import ./straightedge { set_down }

// The ground falls from a dome's top within this distance, on each side.
const dome_reach = 3 * inch

const widest_top = 3 * inch / 2

// Samples can miss the ground between two domes, but seldom for longer than this.
const base_reach = 4 * inch

// They can miss a dome's top too, so the ground this near to one is looked over for more.
const row_reach = 6 * inch

data Top { station: Int, height: Int }

// How far each sample stands above the ground under the domes, which is 0 where there are none.
pub fn dome_heights(profile: Profile) -> List<Int> {
  claim result.size == profile.points.size

  var heights = List.filled(profile.points.size, 0)
  peaks = List.filled_by(profile.points.size, i => i).filter(i => is_peak(profile, i))
  if peaks.size < 2 { return heights }

  upturned = profile.moved_by(profile.points.map(point => -2 * point.height))
  tops = peaks.filter_map(peak => top_at(profile, upturned, peak))
  var done = 0
  for at in 1..tops.size {
    (top, next) = (tops[at - 1], tops[at])
    if not are_in_a_row(profile, top, next) { continue }
    end = profile.nearest_sample(next.station + row_reach) + 1
    for i in max(done, profile.nearest_sample(top.station - row_reach))..end {
      (point, domes) = (profile.points[i], max(top.height, next.height))
      height = height_over(profile, point, base_reach, bases_at(upturned, point.station), domes)

      // A height's last digit mustn't put a dome over a limit that it equals.
      heights[i] = max(height - exactly, 0)
    }

    done = end
  }

  heights
}

fn top_at(profile: Profile, upturned: Profile, peak: Int) -> Top? {
  point = profile.points[peak]
  bases = bases_at(upturned, point.station)
  height = height_over(profile, point, reach_at(profile, peak), bases, 0)

  // Scatter makes peaks in a hollow too, but they're small beside the ground around them.
  if height <= rounding or bases.all(base => base.tallest > 2 * height) { return none }

  // From the edge of a tilted paver, the ground goes on falling.
  if height_over(profile, point, row_reach, bases, 0) > height + scatter { return none }

  // The boards of a deck are wider.
  base = try bases.min_by(base => base.tallest)
  if width_of_top(profile, peak, base.line, height / 3) > widest_top { return none }
  Top { station: point.station, height }
}

// How far the samples around a peak go on, before one is over `drop` lower as measured from a line.
fn width_of_top(profile: Profile, peak: Int, line: Line, drop: Int) -> Int {
  most = line.clearance(profile.points[peak]) + drop
  before = profile.points[..peak].find_last_where(sample => line.clearance(sample) > most) else -1
  after = profile.points[peak..].find_where(sample => line.clearance(sample) > most)
  profile.between(before + 1, peak + (after else profile.points.size - peak) - 1).length()
}

// Scatter can give one bump two tops, but with no real fall between them.
fn are_in_a_row(profile: Profile, top: Top, next: Top) -> Bool {
  between = Span { from: top.station, to: next.station }
  between.length() <= foot and waviness(profile.samples_along(between)) > rounding
}

fn reach_at(profile: Profile, sample: Int) -> Int {
  max(dome_reach, max(profile.piece(sample - 1).run(), profile.piece(sample).run()))
}

// Whether the ground rises to a sample and falls again. A run of lips up a slope never does.
fn is_peak(profile: Profile, sample: Int) -> Bool {
  if sample == 0 or sample == profile.piece_count() { return false }
  if profile.piece(sample - 1).rise() <= 0 or profile.piece(sample).rise() > 0 { return false }

  (top, reach) = (profile.points[sample], reach_at(profile, sample))
  level = Line { left: top, right: Point { ..top, station: top.station + inch } }
  (left, right) = lowest_beside(profile, top, reach, level)
  reach <= close_spacing
    and max(left.height, right.height) < top.height
    and -Line { left, right }.clearance(top) > scatter
}

// The lowest sample within reach on each side of one, as measured from a line.
fn lowest_beside(profile: Profile, point: Point, reach: Int, line: Line) -> (Point, Point) {
  lows = [point.station - reach, point.station].map(from => {
    near = profile.samples_along(Span { from, to: from + reach })
    near.max_by(sample => line.scaled_clearance(sample)) else panic("it has the sample itself")
  })

  (lows[0], lows[1])
}

// The line that a foot of ground rests on, and how far above it the highest sample there is.
data Base { line: Line, tallest: Int }

// Under the foot before a station, and the foot after it, where the route has them. A straightedge
// that's set down on the upturned surface lies along the feet of the domes.
fn bases_at(upturned: Profile, station: Int) -> List<Base> {
  sides = [station - foot, station].map(from => Span { from, to: from + foot })
  sides.filter(side => upturned.span().covers(side)).map(side => {
    edge = set_down(upturned, side).underside
    Base {
      line: Line { left: upturn(edge.left), right: upturn(edge.right) },
      tallest: upturned.samples_along(side).map(sample => edge.clearance(sample)).max() else 0,
    }
  })
}

fn upturn(point: Point) -> Point { Point { ..point, height: -point.height } }

// How far a sample stands above the ground on both sides of it, once the grade is taken off. The
// top of a lip, or a crest, only stands above one side.
fn height_over(profile: Profile, point: Point, reach: Int, bases: [Base], domes: Int) -> Int {
  // A corner or a lip has spoiled a base if the ground strays from it much further than from the
  // other, and further than the `domes` stand.
  most = max((bases.map(base => base.tallest).min() else 0) + rounding, domes + exactly)
  falls = bases.filter(base => base.tallest <= most).map(base => {
    (left, right) = lowest_beside(profile, point, reach, base.line)
    own = base.line.clearance(point)
    (base.line.clearance(left) - own, base.line.clearance(right) - own)
  })

  // A dome that's right on a ramp's foot has a different grade on each side.
  across = if falls is [before, after] { min(before.0, after.1) } else { 0 }
  max(across, falls.map(((left, right)) => min(left, right)).max() else 0)
}
