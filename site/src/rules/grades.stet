import ./corners { place_corners, widen_ramps_at_domes }
import ./faces { Face, faces_along }
import ./flats { regrade_steep_flats, tallest_rib }
import ./geometry { Line, Point, Span, inch, millimeter, one_in_one }
import ./grade_rule { has_no_face, is_run, only_adds_ramps, opposite }
import ./limits { Limits }
import ./profile { Profile }
import ./race { Race, sure_flats }
import ./slope_rule { is_climb, is_plain_slope, is_slope, is_steep, lead, reaches_between }

// A slope that rises no more than this is only unevenness, which the straightedge judges.
const smallest_ramp = inch / 2

// A ramp has to gain this much on the threshold slope to count, and has ended once it has lost
// `ramp_ends_after` or meets a sure flat. With no margins, noise would cut the route into slivers.
const ramp_counts_after = 1 * millimeter
const ramp_ends_after = 3 * millimeter

pub type Grade = level | up | down | step

// Says what each piece of the profile belongs to.
pub fn grade_pieces(profile: Profile, faces: [Face], limits: Limits) -> List<Grade> {
  claim result.size == profile.piece_count()
  claim every last in 0..profile.points.size {
    every first in 0..last {
      if is_climb(profile.points, first, last, faces, limits) {
        any i in first..last { result[i] is :up | :down }
      }
    }
  }

  claim every last in 0..profile.points.size {
    every first in 0..last {
      if is_plain_slope(profile.points, first, last, faces, limits) {
        every i in first..last { result[i] is :up | :down }
      }
    }
  }

  lips = faces.filter(face => not face.is_dome or face.height.abs() > limits.step_above)
  changes = lips.filter(face => not is_side_of_rib(face, lips, limits))
  is_face = face_pieces(profile, changes)
  ground = without_domes(profile, faces)
  var grades = List.filled(profile.piece_count(), Grade.level)
  grade_climbs(ground, is_face, Race { grade: :up, threshold: limits.ramp_above }, edit grades)
  grade_climbs(ground, is_face, Race { grade: :down, threshold: limits.ramp_above }, edit grades)
  place_corners(ground, is_face, edit grades)
  widen_ramps_at_domes(ground, faces, edit grades)
  prove every last in 0..profile.points.size {
    every first in 0..last {
      if is_plain_slope(profile.points, first, last, faces, limits) {
        is_run(grades, first, last, :up) or is_run(grades, first, last, :down)
      }
    }
  } by {
    prove has_no_face(is_face, first, last)
    prove every i in first..last {
      ground.points[i + 1].height - ground.points[i].height
        == profile.points[i + 1].height - profile.points[i].height
    }

    prove is_slope(ground.points, first, last, :up, limits.ramp_above)
      or is_slope(ground.points, first, last, :down, limits.ramp_above)
  }

  grade_faces(profile, changes, limits, edit grades)
  prove every i, grade in grades {
    if grade == :step {
      any face in faces {
        face.height.abs() > limits.step_above
          and reaches_between(face.span, profile.points[i], profile.points[i + 1])
      }
    }
  }

  regrade_steep_flats(profile, faces, limits, edit grades)
  grades
}

// A dip may come back a little short of its slope's line, so that it's gentle once it's filled in.
// It still makes no flat.
pub fn carry_ramps_over_dips(profile: Profile, dips: [Span], edit grades: [Grade]) {
  require grades.size == profile.piece_count()
  claim only_adds_ramps(grades, old grades)

  for dip in dips {
    (first, end) = (profile.nearest_sample(dip.from), profile.nearest_sample(dip.to))
    ramp = grades.get(first - 1) else continue
    if ramp is not :up | :down or grades.get(end) != ramp { continue }
    for i in first..end {
      if grades[i] == :level { grades[i] = ramp }
    }
  }
}

// The ground as it would be with each dome's sides taken off.
fn without_domes(profile: Profile, faces: [Face]) -> Profile {
  spec points = profile.points
  claim result.points.size == points.size
  claim every i, point in result.points { point.station == points[i].station }
  claim every last in 0..points.size {
    every first in 0..last {
      (any face in faces { reaches_between(face.span, points[first], points[last]) })
        or result.points[last].height - result.points[first].height
          == points[last].height - points[first].height
    }
  }

  var sides = List.filled(profile.piece_count(), 0)
  for face in faces {
    invariant every i, rise in sides {
      rise == 0 or any other in faces { reaches_between(other.span, points[i], points[i + 1]) }
    }

    if not face.is_dome { continue }
    (first, end) = pieces_of(face, profile)
    (left, right) = (profile.points[first], profile.points[end])
    base = Line { left, right: Point { ..right, height: right.height - face.height } }
    for i in first..end {
      sides[i] = base.clearance(profile.points[i]) - base.clearance(profile.points[i + 1])
    }
  }

  profile.without_rises(sides)
}

// Samples catch some sides of a row of ribs as faces, and not others. Leaving only those out would
// make a slope of level ground. The two sides of a crack cancel, so they can both be left out.
fn is_side_of_rib(face: Face, faces: [Face], limits: Limits) -> Bool {
  face.height.abs() <= min(tallest_rib, limits.step_above)
    and faces_near(face, faces, 6 * inch).size >= 3
    and not is_crack(faces_near(face, faces, inch / 2))
}

fn is_crack(sides: [Face]) -> Bool {
  sides is [near, far] and near.height < 0 and (near.height + far.height).abs() < inch / 8
}

// This includes the face itself.
fn faces_near(face: Face, faces: [Face], reach: Int) -> [Face] {
  faces_along(faces, Span { from: face.span.from - reach, to: face.span.to + reach })
}

fn face_pieces(profile: Profile, faces: [Face]) -> List<Bool> {
  claim result.size == profile.piece_count()
  claim every i, is_face in result {
    if is_face {
      any face in faces {
        reaches_between(face.span, profile.points[i], profile.points[i + 1])
      }
    }
  }

  var is_face = List.filled(profile.piece_count(), false)
  for face in faces {
    (first, end) = pieces_of(face, profile)
    is_face[first..end].fill(true)
  }

  is_face
}

fn grade_climbs(profile: Profile, is_face: [Bool], race: Race, edit grades: [Grade]) {
  spec grade = race.grade
  spec threshold = race.threshold
  claim if not (old grades).has(:step) { not grades.has(:step) }
  claim every last in 0..=grades.size {
    every first in 0..last {
      if has_no_face(is_face, first, last)
          and is_slope(profile.points, first, last, grade, threshold) {
        is_run(grades, first, last, grade)
      }
    }
  }

  claim every last in 0..=grades.size {
    every first in 0..last {
      if has_no_face(is_face, first, last)
          and is_slope(profile.points, first, last, opposite(grade), threshold) {
        every i in first..last { grades[i] == old grades[i] }
      }
    }
  }

  climbs = find_climbs(profile, is_face, race)
  for at, climb in climbs {
    invariant grades.size == (old grades).size and every i, found in grades {
      found
        == if any done in climbs[..at] { done.covers(i, i + 1) } { grade } else { old grades[i] }
    }

    grades[climb.first..climb.end].fill(race.grade)
  }
}

fn grade_faces(profile: Profile, faces: [Face], limits: Limits, edit grades: [Grade]) {
  require grades.size == profile.piece_count()
  proved require not grades.has(:step)
  claim every i, grade in grades {
    grade == old grades[i] or any face in faces {
      reaches_between(face.span, profile.points[i], profile.points[i + 1])
    }
  }

  claim every i, grade in grades {
    if grade == :step {
      any face in faces {
        face.height.abs() > limits.step_above
          and reaches_between(face.span, profile.points[i], profile.points[i + 1])
      }
    }
  }

  for face in faces {
    (first, end) = pieces_of(face, profile)
    if face.height.abs() > limits.step_above {
      grades[first..end].fill(:step)
    } else if ramp_beside(grades, first, end) is some(ramp) {
      grades[first..end].fill(ramp)
    }
  }
}

pub fn pieces_of(face: Face, profile: Profile) -> (Int, Int) {
  (profile.nearest_sample(face.span.from), profile.nearest_sample(face.span.to))
}

// A lip at the end of a ramp goes with the ramp, so that it can't add to the length of a flat.
fn ramp_beside(grades: [Grade], first: Int, end: Int) -> Grade? {
  grades[max(first - 1, 0)..min(end + 1, grades.size)].first_where(grade => grade is :up | :down)
}

// The pieces from `first` up to `end`. `lead` is how much more they rise than the threshold slope
// would, multiplied by `one_in_one`.
data Climb { first: Int, end: Int, rise: Int = 0, lead: Int = 0 }

fn Climb.is_ramp(self) -> Bool {
  @rise > smallest_ramp and @lead > ramp_counts_after * one_in_one
}

spec fn Climb.covers(self, first: Int, end: Int) -> Bool { @first <= first and end <= @end }
spec fn Climb.avoids(self, first: Int, end: Int) -> Bool { @end <= first or end <= @first }

// Races the ground against the threshold slope. A climb starts where the ground begins to gain, and
// ends where its lead is greatest. On exact heights, that puts both ends right on the corners.
fn find_climbs(profile: Profile, is_face: [Bool], race: Race) -> List<Climb> {
  require race.threshold >= 0
  spec points = profile.points
  spec grade = race.grade
  spec threshold = race.threshold

  // A plain slope is all inside one climb, and one that goes the other way is in none.
  claim every last in 0..points.size {
    every first in 0..last {
      if has_no_face(is_face, first, last) and is_slope(points, first, last, grade, threshold) {
        any climb in result { climb.covers(first, last) }
      }
    }
  }

  claim every last in 0..points.size {
    every first in 0..last {
      if has_no_face(is_face, first, last)
          and is_slope(points, first, last, opposite(grade), threshold) {
        every climb in result { climb.avoids(first, last) }
      }
    }
  }

  is_sure_flat = sure_flats(profile, race.threshold)
  var climbs = List<Climb>()
  var current = Climb { first: 0, end: 0 }
  var best = current
  for i in 0..profile.piece_count() {
    invariant best.first == current.first and 0 <= best.first <= best.end <= current.end == i
    invariant 0 <= best.rise * one_in_one - best.lead <= current.rise * one_in_one - current.lead

    // Along a slope, the climb makes up what it had lost before it could have ended.
    invariant every first in 0..=i {
      if has_no_face(is_face, first, i) and is_steep(points, first, i, grade, threshold) {
        gain = lead(points[first], points[i], grade, threshold)
        current.first <= first
          and current.lead >= gain
          and current.rise * one_in_one >= lead(points[first], points[i], grade, 0)
          and (best == current or best.lead - current.lead + gain <= ramp_ends_after * one_in_one)
      }
    }

    // Along a slope that goes the other way, it ends where that began.
    invariant every first in 0..=i {
      if has_no_face(is_face, first, i) and is_steep(points, first, i, opposite(grade), threshold) {
        loss = lead(points[first], points[i], opposite(grade), threshold)
        (every climb in climbs { climb.end <= first })
          and ((current.first == i and best.lead == 0 and current.lead == 0)
            or (best.end <= first and best.lead - current.lead >= loss))
      }
    }

    invariant every last in 0..=i {
      every first in 0..last {
        if has_no_face(is_face, first, last) and is_slope(points, first, last, grade, threshold) {
          (best.is_ramp() and best.covers(first, last))
            or any climb in climbs { climb.covers(first, last) }
        }
      }
    }

    invariant every last in 0..=i {
      every first in 0..last {
        if has_no_face(is_face, first, last)
            and is_slope(points, first, last, opposite(grade), threshold) {
          last <= current.first and every climb in climbs { climb.avoids(first, last) }
        }
      }
    }

    current.end = i + 1
    if not is_face[i] {
      piece = profile.piece(i)
      current.rise += race.rise_of(piece)
      current.lead += race.rise_of(piece) * one_in_one - race.threshold * piece.run()
    }

    if current.lead > best.lead { best = current }
    has_lost = current.lead <= 0 or best.lead - current.lead > ramp_ends_after * one_in_one
    if has_lost or is_sure_flat[i] {
      if best.is_ramp() { climbs.push(best) }
      current = Climb { first: i + 1, end: i + 1 }
      best = current
    }
  }

  if best.is_ramp() { climbs.push(best) }
  climbs
}
