// Finds the places that could be the rim of a dip: the ground bends down there, beside a flat or
// a slope.
import ./corners { scatter_doubt }
import ./dip_rule { is_sloped_to }
import ./faces { Face, faces_along }
import ./geometry { Line, Point, Span, Way, are_in_order, foot, inch, one_in_one }
import ./grades { Grade }
import ./profile { Profile, chord }
import ./scatter { exactly, is_straight, is_uneven_near, rounding, waviness }
import ./slope_rule { lead }

// A dip has this much of its flat or its slope on each side, unless the route ends first on a flat.
const shoulder = foot

// A shoulder is a poor guide to the line of uneven heights, so more is used if it's as straight.
const longer_sides = [48 * inch, 36 * inch, 24 * inch, 18 * inch]

// The route as it would be graded if nothing were known of dips.
pub data Terrain { profile: read Profile, faces: [Face], grades: [Grade], ramp_above: Int }

// `error` is how far the heights there seem to be out from one another. A rim has no side if the
// route ends less than a shoulder away.
pub data Rim { point: Point, error: Int, side: Side? } where 0 <= error <= rounding

pub fn Rim.is_near_end(self) -> Bool { @side is none }

// Any ground between a rim and the route's end is flat.
pub fn Rim.grade(self) -> Grade { @side?.grade else :level }

// The ground beside a rim, which gives the dip its line. Its shoulder is its nearest 12 in.
pub data Side {
  near: Point,        // Its end at the rim.
  far: Point,         // Its other end.
  grade: Grade,       // Whether it's level, or slopes up or down.
  texture: Int,       // How far its shoulder is from straight.
  exact_line: Line?,  // The shoulder's line, if it's perfectly straight.
  has_lip: Bool,
}

pub fn Side.span(self) -> Span {
  Span { from: min(@near.station, @far.station), to: max(@near.station, @far.station) }
}

pub fn Side.end_of_shoulder(self, profile: Profile) -> Point {
  profile.point_at(@far.station.clamp(@near.station - shoulder, @near.station + shoulder))
}

// A point a little way down a ramp can pass for a rim, and tilts a short side. So this makes it
// 2 ft long, if the ground past that doubt is straight so far.
pub fn Side.lengthened(self, profile: Profile) -> Side {
  way = if @far.station > @near.station { Way.ahead } else { :behind }
  beside = beside_of(@near, way, profile.span())
  onward = profile.outline(beside.between(2 * scatter_doubt, 2 * shoulder))
  if @span().length() > 2 * shoulder or not is_straight(onward, rounding) { return self }

  Side { ..self, far: profile.point_at(way.far_end(beside.up_to(2 * shoulder))) }
}

// Whether it's a sample, and any slope that it's said to have is in the heights on that side.
pub spec fn Terrain.has_rim(self, rim: Rim, way: Way) -> Bool {
  @profile.points.has(rim.point)
    and if rim.side is some(side) and side.grade != :level {
      is_sloped_to(side.far, rim.point, way, side.grade, @profile, @ramp_above)
    }
}

pub spec fn are_rims_in_order(rims: [Rim]) -> Bool {
  every later in 0..rims.size {
    every earlier in 0..later { rims[earlier].point.station < rims[later].point.station }
  }
}

// The spans have to be in order. They may overlap, and each rim is returned once.
pub fn Terrain.rims_along(self, spans: [Span], way: Way) -> List<Rim> {
  claim are_rims_in_order(result) and every rim in result { @has_rim(rim, way) }

  var rims = List<Rim>(), done = @profile.span().from - 1
  for span in spans {
    invariant every rim in rims { rim.point.station <= done and @has_rim(rim, way) }

    if span.to <= done { continue }
    fresh = Span { ..span, from: max(span.from, done + 1) }
    rims.append(@rims_within(fresh, way))
    done = span.to
  }

  rims
}

fn Terrain.rims_within(self, span: Span, way: Way) -> List<Rim> {
  claim are_rims_in_order(result)
  claim every rim in result { span.has(rim.point.station) and @has_rim(rim, way) }

  var rims = List<Rim>()
  points = crests(@profile, span)
  for i, crest in points {
    invariant every rim in rims {
      i > 0 and @has_rim(rim, way) and span.from <= rim.point.station <= points[i - 1].station
    }

    if @rim_at(crest, way) is some(rim) { rims.push(rim) }
  }

  rims
}

// The samples where the ground bends downward, with just the sharpest of any that are one crest.
// It may do so just beyond the route, so each end counts as one.
fn crests(profile: Profile, span: Span) -> List<Point> {
  claim are_in_order(result)
    and every point in result { span.has(point.station) and profile.points.has(point) }

  var found = List<Point>()
  for point in profile.samples_along(span) {
    is_end = point.station == profile.span().from or point.station == profile.span().to
    if not span.has(point.station) { continue }
    if not is_end and not bends_down(profile, point) { continue }
    if not is_end and found.last() is some(last) and are_one_crest(last, point) {
      if sag_at(profile, last, inch / 4) <= sag_at(profile, point, inch / 4) { continue }
      _ = found.pop()
    }

    found.push(point)
  }

  found
}

fn are_one_crest(one: Point, other: Point) -> Bool {
  one.station / inch == other.station / inch and (one.height - other.height).abs() <= rounding
}

// Where the ground eases into a wide and shallow dip, it bends too little to show within an inch.
fn bends_down(profile: Profile, point: Point) -> Bool {
  sag = sag_at(profile, point, inch)
  sag < -exactly or (sag < 0 and -9 * exactly <= sag_at(profile, point, 3 * inch) < -exactly)
}

// How far a point is below the ground that's `reach` away on each side, or 0 if the route ends
// first.
fn sag_at(profile: Profile, point: Point, reach: Int) -> Int {
  around = Span { from: point.station - reach, to: point.station + reach }
  if profile.span().covers(around) { chord(profile, around).clearance(point) } else { 0 }
}

fn Terrain.rim_at(self, point: Point, way: Way) -> Rim? {
  proved require @profile.points.has(point)
  claim if result is some(rim) { rim.point == point and @has_rim(rim, way) }

  near = Span { from: point.station - inch, to: point.station + inch }
  if faces_along(@faces, near).any(face => face.is_dome) { return none }

  beside = beside_of(point, way, @profile.span())
  if beside.room < shoulder { return @rim_near_end(point, beside) }
  grade = try @grade_of_shoulder(beside)

  texture = waviness(@profile.outline(beside.up_to(shoulder)))
  error = min(2 * texture + exactly, rounding)

  // It has to stay straight a little further, or the side could end just past a corner.
  length = longer_sides.first_where(length => {
    further = length + 2 * scatter_doubt
    further <= beside.room and is_straight(@profile.outline(beside.up_to(further)), error)
  })

  far = @profile.point_at(way.far_end(beside.up_to(length else shoulder)))
  (left, right) = if way == :ahead { (point, far) } else { (far, point) }
  if grade != :level and @grade_of(Line { left, right }) != grade { return none }

  // A corner that falls between two samples bends the very end of a shoulder.
  core = beside.between(inch, shoulder - inch)
  is_exact = is_straight(@profile.outline(core), exactly)
  exact_line = if is_exact { some(chord(@profile, core)) } else { none }
  has_lip = @has_lip(beside, grade)
  Rim { point, error, side: Side { near: point, far, grade, texture, exact_line, has_lip } }
}

// Whatever ground there is between such a rim and the route's end has to be flat.
fn Terrain.rim_near_end(self, point: Point, beside: Beside) -> Rim? {
  claim if result is some(rim) { rim.point == point and rim.side is none }

  rest = beside.up_to(shoulder)
  error = if is_uneven_near(@profile, point.station) { rounding } else { exactly }
  for i in @profile.nearest_sample(rest.from)..@profile.nearest_sample(rest.to) {
    // The ramp that a dip's side makes can run on over ground that isn't steep.
    outer = @profile.points[if beside.way == :ahead { i + 1 } else { i }]
    (rise, run) = ((outer.height - point.height).abs(), (outer.station - point.station).abs())
    if @grades[i] != :level and (rise - error) * one_in_one > @ramp_above * run { return none }
  }

  Rim { point, error, side: none }
}

// A face that's right at the rim, or on another grade, is part of the way down and not of the
// shoulder.
fn Terrain.has_lip(self, beside: Beside, grade: Grade) -> Bool {
  faces_along(@faces, beside.up_to(shoulder)).any(face => {
    face.height.abs() > rounding
      and not face.span.overlaps(beside.up_to(inch))
      and @grades[@profile.piece_at(face.span.from)] == grade
  })
}

// This is none unless the shoulder is all flat, or all slopes one way.
fn Terrain.grade_of_shoulder(self, beside: Beside) -> Grade? {
  least = shoulder - scatter_doubt
  is_exact = is_straight(@profile.outline(beside.up_to(least)), exactly)

  // Even on exact heights, the shoulder may end between two samples.
  reach = if is_exact { shoulder - inch / 2 } else { least }
  sure = beside.between(scatter_doubt, reach)

  // Near the threshold, the ramp or the flat that a dip's side makes can run on over a shoulder.
  if is_exact and is_straight(@profile.outline(sure), exactly) {
    return @grade_of(chord(@profile, sure))
  }

  // A slope needs its whole foot, since the flat beyond a shorter one would tilt its line.
  grade = try @only_grade(sure)
  if grade == :level { grade } else { @only_grade(beside.between(scatter_doubt, shoulder)) }
}

fn Terrain.only_grade(self, span: Span) -> Grade? {
  pieces = @grades[@profile.piece_at(span.from)..@profile.piece_at(span.to - 1) + 1]
  if pieces[0] != :step and pieces.all(grade => grade == pieces[0]) { pieces[0] } else { none }
}

fn Terrain.grade_of(self, line: Line) -> Grade {
  claim result != :step
  claim if result != :level { lead(line.left, line.right, result, @ramp_above) > 0 }

  slope = line.slope()
  if slope > @ramp_above { :up } else if slope < -@ramp_above { :down } else { :level }
}

// The ground on one side of a station. The route ends after `room`, and so do these spans.
data Beside { station: Int, way: Way, room: Int }

fn beside_of(point: Point, way: Way, route: Span) -> Beside {
  Beside { station: point.station, way, room: (way.far_end(route) - point.station).abs() }
}

fn Beside.between(self, nearest: Int, furthest: Int) -> Span {
  (near, far) = (@station + @way.sign * nearest, @station + @way.sign * min(furthest, @room))
  Span { from: min(near, far), to: max(near, far) }
}

fn Beside.up_to(self, furthest: Int) -> Span { @between(0, furthest) }
