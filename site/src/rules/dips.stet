// Finds the dips, which belong to the flat or the slope that they lie in, whatever their sides do.
import ./comeback { comes_back }
import ./dip_rule { are_separate, is_dip, is_in_flat_or_slope, sags_below, stays_near }
import ./faces { Face }
import ./geometry { Line, Point, Span, foot, inch, line_through }
import ./grades { Grade, grade_pieces }
import ./limits { Limits }
import ./profile { Profile, chord }
import ./rims { Rim, Side, Terrain, are_rims_in_order }
import ./scatter { exactly, is_uneven_near, rounding, scatter }

const widest_dip = 48 * inch
const deepest_dip = 2 * inch

// Returns each dip from rim to rim, in order.
pub fn find_dips(profile: Profile, faces: [Face], limits: Limits) -> List<Span> {
  claim are_separate(result)
  claim every dip in result { is_dip(dip, profile, limits.ramp_above) }

  grades = grade_pieces(profile, faces, limits)
  terrain = Terrain { profile, faces, grades, ramp_above: limits.ramp_above }
  lows = (grade_changes(profile, grades) + sagging_places(profile)).sorted()
  starts = terrain.rims_along(lows.map(behind), :behind)
  ends = terrain.rims_along(lows.map(ahead_of), :ahead)

  var dips = List<Span>()
  for low in lows {
    done = dips.last()?.to else profile.span().from
    if low <= done { continue }
    before = Span { from: max(behind(low).from, done), to: behind(low).to }
    (near, far) = (within(starts, before), within(ends, ahead_of(low)))
    if dip_among(terrain, near, far) is some(dip) { dips.push(dip) }
  }

  dips
}

// Both rims of a dip are beside a slope that goes the same way, or else beside a flat.
fn dip_among(terrain: Terrain, starts: [Rim], ends: [Rim]) -> Span? {
  proved require are_rims(terrain, starts, ends)
  claim if result is some(dip) { is_dip_from(dip, terrain, starts) }

  for grade in [Grade.up, :down, :level] {
    (near, far) =
      (starts.filter(rim => rim.grade() == grade), ends.filter(rim => rim.grade() == grade))
    if dip_between(terrain, near, far) is some(dip) { return dip }

    // A dip that has a foot on each side is still one, though it's too deep from the route's end.
    if near.any(rim => rim.is_near_end()) or far.any(rim => rim.is_near_end()) {
      if dip_between(terrain, away_from_ends(near), away_from_ends(far)) is some(dip) { return dip }
    }
  }

  none
}

spec fn are_rims(terrain: Terrain, starts: [Rim], ends: [Rim]) -> Bool {
  (every rim in starts { terrain.has_rim(rim, :behind) })
    and every rim in ends { terrain.has_rim(rim, :ahead) }
}

spec fn is_dip_from(dip: Span, terrain: Terrain, starts: [Rim]) -> Bool {
  is_dip(dip, terrain.profile, terrain.ramp_above)
    and any start in starts { start.point.station == dip.from }
}

// Where the rims of a dip around a station could be.
fn behind(low: Int) -> Span { Span { from: low - widest_dip, to: low - 1 } }
fn ahead_of(low: Int) -> Span { Span { from: low + 1, to: low + widest_dip } }

fn within(rims: [Rim], span: Span) -> [Rim] {
  proved require are_rims_in_order(rims)
  claim every rim in result { rims.has(rim) and span.has(rim.point.station) }

  first = rims.partition_point(rim => rim.point.station < span.from)
  rims[first..rims.partition_point(rim => rim.point.station <= span.to)]
}

fn away_from_ends(rims: [Rim]) -> List<Rim> { rims.filter(rim => not rim.is_near_end()) }

// Near the threshold, even a dip that's too shallow to see can make a ramp or a flat.
fn grade_changes(profile: Profile, grades: [Grade]) -> List<Int> {
  var stations = List<Int>()
  for i, grade in grades {
    if grade != (grades.get(i - 1) else :level) {
      stations.push(profile.between(i, i + 1).middle())
    }
  }

  stations
}

// The lowest sample in each foot of the route, if it's below the ground a foot or two away.
fn sagging_places(profile: Profile) -> List<Int> {
  var stations = List<Int>(), first = 0
  route = profile.span()
  while first < profile.points.size {
    from = profile.points[first].station
    end = profile.points.partition_point(point => point.station < from + foot)
    ground = profile.points[first..end]
    first = end
    for reach in [foot, 2 * foot] {
      around = Span { from: max(from - reach, route.from), to: min(from + foot + reach, route.to) }
      line = chord(profile, around)
      bottom = lowest(ground, line)
      if line.clearance(bottom) > rounding {
        stations.push(bottom.station)
        break
      }
    }
  }

  stations
}

fn lowest(ground: [Point], line: Line) -> Point {
  claim ground.has(result)
    and every point in ground { line.room_over(point) <= line.room_over(result) }

  ground.max_by(point => line.scaled_clearance(point)) else panic("every stretch has a sample")
}

// Ground that drops below its line and comes back to it, however deep it goes.
data Sag { line: Line, is_shallow: Bool }

// Points a little way down a side may pass for rims too, so the highest pair counts, and of those
// the narrowest.
fn dip_between(terrain: Terrain, starts: [Rim], ends: [Rim]) -> Span? {
  proved require are_rims(terrain, starts, ends)
  proved require every start in starts {
    every end in ends { start.grade() == end.grade() }
  }

  claim if result is some(dip) { is_dip_from(dip, terrain, starts) }

  var highest: Sag? = none
  for start in reverse starts {
    for end in ends {
      line = Line { left: start.point, right: end.point }
      if line.run() > widest_dip { break }
      if highest is some(sag) and not is_above(line, sag.line) { continue }
      if sag_between(terrain, start, end) is some(sag) { highest = sag }
    }
  }

  Sag { line, is_shallow } = try highest
  if is_shallow { Span { from: line.left.station, to: line.right.station } } else { none }
}

fn is_above(line: Line, other: Line) -> Bool {
  line.clearance(other.left) + line.clearance(other.right) > exactly
}

fn sag_between(terrain: Terrain, start: Rim, end: Rim) -> Sag? {
  proved require terrain.has_rim(start, :behind) and terrain.has_rim(end, :ahead)
  proved require start.grade() == end.grade()
  claim if result is some(sag) {
    sag.line.left == start.point
      and sag.line.right == end.point
      and is_in_flat_or_slope(sag.line, terrain.profile, terrain.ramp_above)
      and sags_below(sag.line, terrain.profile)
      and (if sag.is_shallow { stays_near(sag.line, terrain.profile) })
  }

  line = Line { left: start.point, right: end.point }
  if not comes_back(terrain.profile, start, end) { return none }
  if start.grade() == :level and line.slope().abs() > terrain.ramp_above { return none }

  ground = terrain.profile.samples_along(Span { from: start.point.station, to: end.point.station })
  bottom = lowest(ground, line)
  (depth, error) = (line.clearance(bottom), max(start.error, end.error))
  if depth <= error or ground.any(point => line.clearance(point) < -rounding) { return none }
  for (rim, other) in [(start, end), (end, start)] {
    if not stands_out(terrain.profile, rim, bottom, depth) { return none }
    if not drops_from(rim, bottom) and not is_true_crest(terrain.profile, rim, other) {
      return none
    }
  }

  Sag { line, is_shallow: depth <= deepest_dip + error }
}

// A flat that runs straight on to the foot of a ramp has no rim, even if scatter gives it crests.
fn drops_from(rim: Rim, bottom: Point) -> Bool {
  side = rim.side else return true
  side.has_lip or height_of_crest(side, bottom) > min(rim.error, scatter)
}

// A ribbed slope sags between every two ribs, and rounding gives crests to one that runs straight
// on from a short flat.
fn stands_out(profile: Profile, rim: Rim, bottom: Point, depth: Int) -> Bool {
  side = rim.side else return true
  if side.grade == :level or side.has_lip { return true }
  is_exact = side.exact_line is not none and not is_uneven_near(profile, rim.point.station)
  depth > 2 * side.texture and (is_exact or height_of_crest(side, bottom) > rounding)
}

// How far a rim stands above the line from its side's far end to the bottom of the sag.
fn height_of_crest(side: Side, bottom: Point) -> Int {
  -line_through(side.far, bottom).clearance(side.near)
}

// On exact heights scatter makes no crests, though a change of grade may hide the drop from one.
fn is_true_crest(profile: Profile, rim: Rim, other: Rim) -> Bool {
  error = if other.is_near_end() { rim.error } else { other.error }
  error <= 2 * exactly and not is_uneven_near(profile, rim.point.station)
}

// Finds the first of the dips that overlaps a span.
pub fn dip_along(dips: [Span], span: Span) -> Span? {
  proved require are_separate(dips)
  claim if result is some(dip) {
    dips.has(dip) and dip.overlaps(span)
  } else {
    every dip in dips { not dip.overlaps(span) }
  }

  dip = try dips.get(dips.partition_point(dip => dip.to <= span.from))
  if dip.overlaps(span) { dip } else { none }
}
