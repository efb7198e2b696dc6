// Puts the ends of the ramps back on their corners.
//
// A ramp of 6.5% gains so slowly on a threshold of 5% that a little scatter gives its last five
// inches to the flat. So a ramp goes on for as long as the ground, measured over a few inches, is
// nearer to its slope than to the flat's.
import ./faces { Face, faces_along }
import ./geometry { Span, Way, foot, inch }
import ./grade_rule { is_stretch, keeps_ramps, keeps_ramps_backward, only_adds_ramps }
import ./grades { Grade }
import ./profile { Profile, chord }
import ./scatter { exactly, is_straight, is_uneven_near, scatter }

// How far a corner can still be from the true one once it's placed: on heights that aren't exact,
// and among domes.
pub const scatter_doubt = 3 * inch
pub const dome_doubt = 6 * inch

// Before it's placed, this much of each end of a flat may really be ramp.
const doubtful_end = 8 * inch

// Scatter alone can make this much ramp or flat beside a face, and this much flat between two
// ramps.
const sliver = 8 * inch / 5
const sliver_between_ramps = 4 * inch

// The lengths that slopes are measured over: the ground's at a corner, the ramp's and the flat's.
const ground_base = 6 * inch
const ramp_base = 2 * foot
const flat_base = 4 * foot

// A ramp of 6.5% bends by more than this to meet a flat of 2%.
const sharp_bend = 400

// A blunt corner is left as it is if the samples are further apart than this.
const widest_guess = 3 * inch / 2

// Samples that miss the ground between domes can hide this much of a ramp.
const under_dome = 2 * inch

// The ground between two changes of grade. A face is a stretch of its own, and has no grade.
data Stretch { grade: Grade?, span: Span }

// The sample where a ramp meets level ground, and which way that ground lies from it.
pub data RampEnd { grade: Grade, corner: Int, way: Way } where grade is :up | :down

pub fn ramp_ends(grades: [Grade]) -> List<RampEnd> {
  var ends = List<RampEnd>()
  for corner in 1..grades.size {
    (before, after) = (grades[corner - 1], grades[corner])
    if before is :up | :down and after == :level {
      ends.push(RampEnd { grade: before, corner, way: :ahead })
    } else if before == :level and after is :up | :down {
      ends.push(RampEnd { grade: after, corner, way: :behind })
    }
  }

  ends
}

// The near end of a ramp is its far end when the route is taken backward.
pub fn place_corners(profile: Profile, is_face: [Bool], edit grades: [Grade]) {
  require grades.size == profile.piece_count() and is_face.size == grades.size
  claim if not (old grades).has(:step) { not grades.has(:step) }
  claim keeps_ramps(grades, old grades, profile.points, is_face)

  place_far_corners(profile, is_face, edit grades)
  spec halfway = grades
  turned = profile.reversed()
  grades.reverse()
  place_far_corners(turned, is_face.reversed(), edit grades)
  grades.reverse()
  proof keeps_ramps_backward(grades, halfway, profile.points, turned.points, is_face)
}

fn place_far_corners(profile: Profile, is_face: [Bool], edit grades: [Grade]) {
  require grades.size == profile.piece_count() and is_face.size == grades.size
  claim if not (old grades).has(:step) { not grades.has(:step) }
  claim keeps_ramps(grades, old grades, profile.points, is_face)

  stretches = stretches_of(profile, is_face, grades)
  for i in 1..stretches.size {
    (ramp, flat) = (stretches[i - 1], stretches[i])
    grade = ramp.grade else continue
    if flat.grade != :level { continue }

    is_between_ramps = stretches.get(i + 1) is some(next) and next.grade is not none
    corner = profile.nearest_sample(end_of_ramp(profile, ramp.span, flat.span, is_between_ramps))
    grades[profile.nearest_sample(ramp.span.from)..corner].fill(grade)
    grades[corner..profile.nearest_sample(flat.span.to)].fill(:level)
  }
}

// A corner that isn't plain to see among domes gives the doubt to the ramp, so that they can't make
// a landing of a short flat. The `ground` has had them taken off.
pub fn widen_ramps_at_domes(ground: Profile, faces: [Face], edit grades: [Grade]) {
  require grades.size == ground.piece_count()
  claim only_adds_ramps(grades, old grades)

  for ramp in ramp_ends(grades) {
    at = ground.points[ramp.corner].station
    if not is_hidden(ground, faces, at) { continue }
    end = ground.nearest_sample(at + ramp.way.sign * under_dome)
    for i in min(ramp.corner, end)..max(ramp.corner, end) {
      if grades[i] == :level { grades[i] = ramp.grade }
    }
  }
}

fn is_hidden(ground: Profile, faces: [Face], corner: Int) -> Bool {
  around = Span { from: corner - ground_base, to: corner + ground_base }
  sides = [Span { ..around, to: corner }, Span { ..around, from: corner }]
  faces_along(faces, around).any(face => face.is_dome)
    and not sides.all(side => is_straight(ground.samples_along(side), 2 * exactly))
}

fn stretches_of(profile: Profile, is_face: [Bool], grades: [Grade]) -> List<Stretch> {
  require grades.size == profile.piece_count() and is_face.size == grades.size
  claim every stretch in result {
    is_stretch(stretch.span, stretch.grade, profile.points, is_face, grades, grades.size)
  }

  claim every i in 1..result.size { result[i - 1].span.to == result[i].span.from }
  claim every stretch in result {
    if stretch.grade is some(grade) { grades.has(grade) }
  }

  var stretches = List<Stretch>()
  for i, found in grades {
    invariant if stretches.last() is some(last) {
      last.span.to == profile.points[i].station
    } else {
      i == 0
    }

    invariant every k in 0..stretches.size - 1 { stretches[k].span.to < profile.points[i].station }

    (grade, span) = (if is_face[i] { none } else { some(found) }, profile.between(i, i + 1))
    if stretches.last() is some(last) and last.grade == grade {
      stretches[stretches.size - 1].span.to = span.to
    } else {
      stretches.push(Stretch { grade, span })
    }
  }

  stretches
}

fn end_of_ramp(profile: Profile, ramp: Span, flat: Span, is_between_ramps: Bool) -> Int {
  proved require ramp.from < ramp.to and ramp.to == flat.from and flat.from < flat.to
  proved require profile.has_sample_at(flat.from) and profile.has_sample_at(flat.to)
  claim (if ramp.to - ramp.from >= 2 * inch { ramp.to } else { ramp.from }) <= result <= flat.to

  is_uneven = is_uneven_near(profile, flat.from)
  if ramp.length() <= sliver {
    return if is_uneven { ramp.from } else { ramp.to }
  }

  approach = Span { ..ramp, from: max(ramp.from + ramp.length() / 4, ramp.to - ramp_base) }
  ramp_slope = chord(profile, approach).slope()
  flat_slope = core_of(flat).map(core => chord(profile, core).slope()) else 0
  is_sharp = (ramp_slope - flat_slope).abs() >= sharp_bend
  if not is_uneven and not (is_sharp and is_blunted(profile, approach, flat)) { return ramp.to }

  corner = race_halfway(profile, ramp, flat, ramp_slope, flat_slope)
  shortest_flat = if is_between_ramps { sliver_between_ramps } else { sliver }
  if is_uneven and flat.to - corner < shortest_flat { flat.to } else { corner }
}

// Races the ground against the slope that's halfway between the two, and stops at its best lead.
fn race_halfway(profile: Profile, ramp: Span, flat: Span, ramp_slope: Int, flat_slope: Int) -> Int {
  proved require flat.from < flat.to
    and profile.has_sample_at(flat.from)
    and profile.has_sample_at(flat.to)
  claim flat.has(result)

  doubtful = profile.samples_along(start_of(flat))
  var corner = flat.from, lead = 0, best_lead = 0
  for i in 1..doubtful.size {
    piece = Span { from: doubtful[i - 1].station, to: doubtful[i].station }
    around = Span {
      from: max(piece.middle() - ground_base / 2, ramp.from),
      to: min(piece.middle() + ground_base / 2, flat.to),
    }

    gain = (chord(profile, around).slope() - (ramp_slope + flat_slope) / 2) * piece.length()
    lead += if ramp_slope > flat_slope { gain } else { -gain }
    if lead > best_lead { (corner, best_lead) = (piece.to, lead) }
  }

  corner
}

fn start_of(flat: Span) -> Span { Span { ..flat, to: min(flat.from + doubtful_end, flat.to) } }

// The ground that's surely flat, if there's enough of it to have a slope.
fn core_of(flat: Span) -> Span? {
  core = Span {
    from: flat.from + doubtful_end,
    to: min(flat.to - doubtful_end, flat.from + flat_base),
  }

  if core.length() >= doubtful_end { core } else { none }
}

// Errors that drift leave the heights even, and even heights are taken at their word unless they
// show a blunt corner that could be a sharp one, with no height out by over 0.04 in.
fn is_blunted(profile: Profile, approach: Span, flat: Span) -> Bool {
  if profile.piece(profile.piece_at(flat.from)).run() > widest_guess { return false }
  around = Span { ..approach, to: core_of(flat)?.to else flat.middle() }

  // A sharp corner that falls between two samples is left alone, and so is a rounded crest.
  past_corner = profile.samples_along(start_of(flat))[1..]
  if flat.length() >= doubtful_end and is_straight(past_corner, exactly) { return false }
  if core_of(flat) is none and not bends_both_ways(profile, around) { return false }

  ground = profile.samples_along(around)
  for i, sample in ground {
    if start_of(flat).has(sample.station)
        and is_straight(ground[..i + 1], scatter)
        and is_straight(ground[i + 1..], scatter) {
      return true
    }
  }

  false
}

pub fn bends_both_ways(profile: Profile, span: Span) -> Bool {
  bends = List.filled_by(max(span.length() / inch - 1, 0), i => {
    across = Span { from: span.from + i * inch, to: span.from + (i + 2) * inch }
    chord(profile, across).clearance(profile.point_at(across.middle()))
  })

  bends.any(bend => bend > exactly) and bends.any(bend => bend < -exactly)
}
