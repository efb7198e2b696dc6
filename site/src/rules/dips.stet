// Finds the dips, which belong to the walkway or flat that they lie in, however steep their sides.
import ./faces { Face }
import ./geometry { Line, Point, Span, inch }
import ./grades { grade_pieces }
import ./limits { Limits }
import ./profile { Profile }
import ./rims { Rim, Terrain, shoulder }
import ./scatter { exactly, is_uneven_near, rounding, scatter }

const widest_dip = 48 * inch
const deepest_dip = 2 * inch

// The ground has come back to its line if it's this near to it.
const back_within = inch / 4

// Low places that are closer together than this would only lead to the same rims.
const lows_apart = 3 * inch

// Returns each dip from rim to rim, in order.
pub fn find_dips(profile: Profile, faces: [Face], limits: Limits) -> List<Span> {
  grades = grade_pieces(profile, faces, limits)
  terrain = Terrain { profile, faces, grades, ramp_above: limits.ramp_above }
  var dips = List<Span>()
  for low in low_places(terrain) {
    done = dips.last()?.to else profile.span().from
    if low > done and dip_around(terrain, low, done) is some(dip) { dips.push(dip) }
  }

  dips
}

// The stations that may be in a dip: where the ground sags, and where a ramp or a step begins.
fn low_places(terrain: Terrain) -> List<Int> {
  (profile, grades) = (terrain.profile, terrain.grades)
  var lows = List<Int>()
  for i in 1..grades.size {
    station = profile.between(i, i + 1).middle()
    if lows.last() is some(last) and station - last < lows_apart { continue }
    begins = grades[i] != :level and grades[i] != grades[i - 1]
    sags =
      [shoulder, widest_dip / 2].any(reach => profile.sag_at(profile.points[i], reach) > rounding)
    if begins or sags { lows.push(station) }
  }

  lows
}

// Ground that drops below its line and comes back to it, however deep it goes.
data Sag { line: Line, is_shallow: Bool }

// Points a little way down a side may pass for rims too, so the highest pair counts, and of those
// the narrowest.
fn dip_around(terrain: Terrain, low: Int, earliest: Int) -> Span? {
  ends = terrain.rims_along(Span { from: low + 1, to: low + widest_dip }, :ahead)
  if ends.is_empty() { return none }
  starts = terrain.rims_along(Span { from: max(low - widest_dip, earliest), to: low - 1 }, :behind)

  var highest: Sag? = none
  for start in starts.reversed() {
    for end in ends {
      line = Line { left: start.point, right: end.point }
      if line.run() > widest_dip { break }
      if highest is some(sag) and not is_above(line, sag.line) { continue }
      if sag_between(terrain, start, end) is some(sag) { highest = sag }
    }
  }

  Sag { line, is_shallow } = try highest
  if is_shallow { Span { from: line.left.station, to: line.right.station } } else { none }
}

fn is_above(line: Line, other: Line) -> Bool {
  line.clearance(other.left) + line.clearance(other.right) > exactly
}

fn sag_between(terrain: Terrain, start: Rim, end: Rim) -> Sag? {
  line = Line { left: start.point, right: end.point }
  if not comes_back(terrain.profile, start, end) { return none }
  if line.slope().abs() > terrain.ramp_above { return none }

  ground = terrain.profile.samples_along(Span { from: start.point.station, to: end.point.station })
  bottom = ground.max_by(point => line.clearance(point)) else panic("the rims are samples")
  (depth, error) = (line.clearance(bottom), max(start.error, end.error))
  if depth <= error or ground.any(point => line.clearance(point) < -rounding) { return none }
  if not drops_from(start, bottom) or not drops_from(end, bottom) { return none }
  Sag { line, is_shallow: depth <= deepest_dip + error }
}

// Whether the line of each side, carried across, meets the other rim.
fn comes_back(profile: Profile, start: Rim, end: Rim) -> Bool {
  if start.has_lip and end.has_lip { return false }
  if start.exact_line is some(before)
      and end.exact_line is some(after)
      and not is_uneven_near(profile, start.point.station) {
    miss = max(before.clearance(end.point).abs(), after.clearance(start.point).abs())
    return miss <= back_within + exactly
  }

  may_lead_to(profile, start, end.point) and may_lead_to(profile, end, start.point)
}

// Unless the heights are exact, a side's line is any that's as near to it as rounding allows.
fn may_lead_to(profile: Profile, rim: Rim, other: Point) -> Bool {
  if rim.has_lip { return true }
  line = through(rim.far, other)
  line.clearance(rim.point).abs() <= rounding
    and profile.outline(rim.side).all(point => line.clearance(point).abs() <= rounding)
}

// A flat that runs straight on to the foot of a ramp has no rim, even if scatter gives it crests.
fn drops_from(rim: Rim, bottom: Point) -> Bool {
  rim.has_lip or -through(rim.far, bottom).clearance(rim.point) > min(rim.error, scatter)
}

fn through(one: Point, other: Point) -> Line {
  (left, right) = if one.station < other.station { (one, other) } else { (other, one) }
  Line { left, right }
}

// Finds the first of the dips that overlaps a span.
pub fn dip_along(dips: [Span], span: Span) -> Span? {
  dip = try dips.get(dips.partition_point(dip => dip.to <= span.from))
  if dip.overlaps(span) { dip } else { none }
}
