import ./domed_feet { has_sound_domed_foot, is_in_two_bands }
import ./faces { Face, faces_along }
import ./findings { Kind }
import ./geometry { Line, Span, inch, one_in_one }
import ./landings { Landings }
import ./layout { Layout }
import ./limits { Limits }
import ./marks { Marks }
import ./parts { Part, PartKind, meet_at_foot }
import ./profile { Profile, chord }
import ./reading { Reading }
import ./scatter { exactly, is_uneven_near }

// A reading can be over its limit for a reason that isn't a new failure. The straightedge may be
// propped on a lip or a step that has a finding of its own, span the foot of a ramp, or stick out
// over its crest. Even a perfect ramp has a foot and a crest.
pub type Outcome = within | over | across_face | across_foot | overhanging

// `kind` is the finding that it makes if it's over.
pub data Verdict { kind: Kind, value: Int, limit: Int, outcome: Outcome }
  where (outcome == :within) == (value <= limit)

pub fn Verdict.new(kind: Kind, value: Int, limit: Int) -> Verdict {
  Verdict { kind, value, limit, outcome: if value > limit { :over } else { :within } }
}

// What the listed lips and steps in a span add up to.
spec fn propped_by(layout: Layout, span: Span, limits: Limits) -> Int {
  along = layout.faces.filter(face => face.span.overlaps(span))
  along.filter(face => face.height.abs() > limits.max_lip).sum(face => face.height).abs()
}

// How much the listed lips and steps add to a slope's rise or fall. One that the straightedge rests
// partway down may take next to nothing away, so it isn't counted against the others.
spec fn steepened_by(layout: Layout, reading: Reading, limits: Limits) -> Int {
  along = layout.faces.filter(face => face.span.overlaps(reading.support))
  along.filter(face => face.height.abs() > limits.max_lip).sum(face => {
    added = if reading.slope < 0 { -face.height } else { face.height }
    if added > 0 or reading.support.covers(face.span) { added } else { 0 }
  })
}

// Whether a slope is the underside's, less what listed lips and steps add to that.
pub spec fn is_own_slope(slope: Int, reading: Reading, layout: Layout, limits: Limits) -> Bool {
  added = steepened_by(layout, reading, limits)
  if added <= 0 { return slope == reading.slope.abs() }
  is_steepness_less(slope, reading.edge.underside, added, reading.support.to - reading.support.from)
}

// It's the nearest slope to the exact difference, and a half goes to the steeper.
spec fn is_steepness_less(slope: Int, line: Line, tilt: Int, apart: Int) -> Bool {
  (rise, run) =
    ((line.right.height - line.left.height).abs(), line.right.station - line.left.station)
  error = slope * run * apart - (rise * apart - tilt * run) * one_in_one
  -run * apart < 2 * error <= run * apart
}

// The kind of failure that too steep a span is, and the slope that it's allowed.
pub spec fn steep_rule(span: Span, marks: Marks, limits: Limits) -> (Kind, Int) {
  limit = marks.steepest_along(span, limits)
  mark = marks.at(span.middle()) else return (Kind.steep_slope, limit)
  (if mark.kind == :crossing { Kind.steep_crossing } else { Kind.steep_street }, limit)
}

// Whether the low end of a ramp is inside a span.
spec fn has_foot(layout: Layout, span: Span) -> Bool {
  any part in layout.parts {
    (part.kind == :ramp_up and span.from < part.span.from < span.to)
      or (part.kind == :ramp_down and span.from < part.span.to < span.to)
  }
}

// Whether there's one within 6 in of it, on a route that has domes.
spec fn has_domed_foot_beside(layout: Layout, span: Span) -> Bool {
  (any face in layout.faces { face.is_dome }) and any part in layout.parts {
    low_end = if part.kind == :ramp_up { part.span.from } else { part.span.to }
    part.is_ramp() and span.from - 6 * inch < low_end < span.to + 6 * inch
  }
}

// Judges the slope of a position or a ramp that isn't on a landing.
pub fn judge_ground(span: Span, slope: Int, marks: Marks, limits: Limits) -> Verdict {
  kind = match marks.at(span.middle())?.kind {
    some(:crossing) => Kind.steep_crossing
    some(:street(_)) => Kind.steep_street
    none => Kind.steep_slope
  }

  Verdict(kind, slope, marks.steepest_along(span, limits))
}

pub fn judge_slope(
  reading: Reading,
  layout: Layout,
  landings: Landings,
  marks: Marks,
  limits: Limits,
) -> Verdict {
  spec is_on_landing = any part in landings.all {
    part.kind == :landing and part.span.covers(reading.edge.span)
  }

  claim result.value == reading.slope.abs()
  claim (result.kind, result.limit)
    == if is_on_landing {
      (Kind.sloped_landing, limits.max_landing_slope)
    } else {
      steep_rule(reading.edge.span, marks, limits)
    }

  // A slope fails just if it's over its limit without the listed lips and steps that prop it up.
  claim (result.outcome == :over) == (own_slope(reading, layout, limits) > result.limit)

  verdict = if landings.has_under(reading.edge.span) {
    Verdict(:sloped_landing, reading.slope.abs(), limits.max_landing_slope)
  } else {
    judge_ground(reading.edge.span, reading.slope.abs(), marks, limits)
  }

  is_explained = verdict.outcome == :over and own_slope(reading, layout, limits) <= verdict.limit
  if is_explained { Verdict { ..verdict, outcome: :across_face } } else { verdict }
}

// What a position's slope is cited at, if it fails.
pub fn cited_slope(
  reading: Reading,
  layout: Layout,
  landings: Landings,
  marks: Marks,
  limits: Limits,
) -> Int? {
  claim (result is none) == (judge_slope(reading, layout, landings, marks, limits).outcome != :over)
  claim if result is some(slope) { slope == own_slope(reading, layout, limits) }

  if judge_slope(reading, layout, landings, marks, limits).outcome != :over { return none }
  own_slope(reading, layout, limits)
}

// A position's slope without its listed lips and steps. It's rounded only once, or 1 in 12 could
// fail across a lip. Faces that run against it never make it steeper than the level shows.
pub fn own_slope(reading: Reading, layout: Layout, limits: Limits) -> Int {
  claim every slope: Int {
    (slope == result) == is_own_slope(slope, reading, layout, limits)
  }

  claim result <= reading.slope.abs()

  (line, tilt) = (reading.edge.underside, tilt_of_faces(reading, layout, limits))
  read = line.slope()
  if tilt <= 0 { return read.abs() }

  slope = steepness_less(line, tilt, reading.support.length())
  proof taking_off_never_steepens(slope, read, line, tilt, reading.support.length())
  slope
}

proof fn taking_off_never_steepens(slope: Int, read: Int, line: Line, tilt: Int, apart: Int) {
  require tilt > 0
    and apart > 0
    and line.reads(read)
    and is_steepness_less(slope, line, tilt, apart)
  claim slope <= read.abs()

  (rise, run) =
    ((line.right.height - line.left.height).abs(), line.right.station - line.left.station)
  prove (2 * slope - 1) * run * apart < 2 * rise * one_in_one * apart
}

// A line's steepness, less that of a `tilt` between two points that are `apart`.
fn steepness_less(line: Line, tilt: Int, apart: Int) -> Int {
  require tilt > 0 and apart > 0
  claim every slope: Int {
    (slope == result) == is_steepness_less(slope, line, tilt, apart)
  }

  rise = i128(line.rise().abs()) * i128(apart) - i128(tilt) * i128(line.run())
  run = i128(line.run()) * i128(apart)
  Int((2 * rise * one_in_one + run).floor_div(2 * run))
}

pub fn judge_gap(reading: Reading, profile: Profile, layout: Layout, limits: Limits) -> Verdict {
  // A gap fails if listed lips and steps leave it over the limit. Only a ramp's foot excuses more.
  spec is_unexplained = reading.gap - propped_by(layout, reading.support, limits) > limits.max_gap
  claim if result.outcome == :over { is_unexplained and result.value == reading.gap }
  claim if is_unexplained and not has_foot(layout, reading.support) {
    result.outcome == :over
      or (has_domed_foot_beside(layout, reading.support)
        and is_in_two_bands(profile, reading.support, limits.max_gap + exactly))
  }

  excess = reading.gap - limits.max_gap
  if excess <= 0 {
    widest = Verdict(:hollow, max(reading.gap, reading.overhang), limits.max_gap)
    return if widest.outcome == :over {
      Verdict { ..widest, outcome: :overhanging }
    } else {
      widest
    }
  }

  verdict = Verdict(:hollow, reading.gap, limits.max_gap)
  propped = height_of_faces(reading.support, layout, limits)
  if excess <= propped { return Verdict { ..verdict, outcome: :across_face } }
  if has_sag(layout.parts_along(reading.support)) { return verdict }

  is_explained = excess <= propped + gap_of_feet(reading.support, profile, layout, limits)
    or has_sound_domed_foot(reading.support, profile, layout, limits.max_gap)
  Verdict { ..verdict, outcome: if is_explained { :across_foot } else { :over } }
}

// How much of the straightedge's rise or fall comes from listed faces. It's negative if they run
// against the slope.
fn tilt_of_faces(reading: Reading, layout: Layout, limits: Limits) -> Int {
  claim result == steepened_by(layout, reading, limits)

  listed_faces(reading.support, layout, limits).sum(face => {
    added = if reading.slope < 0 { -face.height } else { face.height }
    if reading.support.covers(face.span) { added } else { max(added, 0) }
  })
}

// The net height of the listed faces in a span. The two sides of a pothole cancel, so a pothole is
// still a hollow.
fn height_of_faces(span: Span, layout: Layout, limits: Limits) -> Int {
  claim result == propped_by(layout, span, limits)

  listed_faces(span, layout, limits).sum(face => face.height).abs()
}

fn listed_faces(span: Span, layout: Layout, limits: Limits) -> List<Face> {
  faces_along(layout.faces, span).filter(face => face.is_listed(limits))
}

// The gap that there would be across a span if each of its parts were perfectly straight.
fn gap_of_feet(span: Span, profile: Profile, layout: Layout, limits: Limits) -> Int {
  claim result == 0 or has_foot(layout, span)

  parts = layout.parts_along(span)
  var feet = List<Foot>()
  for i in 1..parts.size {
    invariant feet.is_empty() or has_foot(layout, span)

    (before, after) = (parts[i - 1], parts[i])
    if not meet_at_foot(before, after) { continue }

    bend = layout.slope_of(after, profile, limits) - layout.slope_of(before, profile, limits)
    (behind, ahead) = (after.span.from - span.from, span.to - after.span.from)
    var explained = behind * ahead / span.length() * max(bend, 0)

    // On uneven heights, one side of a hollow may count as a ramp while the other just misses. A
    // true foot tilts the straightedge away from the flat, so it explains no more than that tilt.
    (ramp, flat, along_flat) = if after.kind == :ramp_up {
      (after, before, behind)
    } else {
      (before, after, ahead)
    }

    if ramp.span.length() <= span.length() and is_uneven_near(profile, after.span.from) {
      tilt = chord(profile, span).slope() - layout.slope_of(flat, profile, limits)
      explained = min(explained, along_flat * tilt.abs())
    }

    feet.push(Foot { behind, ahead, gap: explained.ceil_div(one_in_one) })
  }

  feet.map(deepest => feet.sum(foot => foot.gap_at(deepest))).max() else 0
}

// How far the foot of a ramp is from each end of a span, and the gap that it makes there.
data Foot { behind: Int, ahead: Int, gap: Int }

// Its gap tapers to nothing at each end of the span.
fn Foot.gap_at(self, other: Foot) -> Int {
  (share, whole) = if other.behind < @behind {
    (other.behind, @behind)
  } else {
    (other.ahead, @ahead)
  }

  (@gap * share).ceil_div(whole)
}

// A sag that's too wide or too deep to be a dip has ramps for sides, and they don't excuse it. With
// a landing between them, they're two ramps like any others.
fn has_sag(parts: [Part]) -> Bool {
  var last_ramp: PartKind? = none
  for part in parts {
    if part.kind == :landing { last_ramp = none }
    if not part.is_ramp() { continue }
    if last_ramp is some(kind) and kind != part.kind { return true }
    last_ramp = part.kind
  }

  false
}
