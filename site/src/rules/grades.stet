import ./climbs { grade_climbs }
import ./corners { place_corners, widen_ramps_at_domes }
import ./faces { Face, faces_along }
import ./flats { regrade_steep_flats, tallest_rib }
import ./geometry { Line, Point, Span, inch }
import ./grade_rule { has_no_face, is_run, only_adds_ramps }
import ./limits { Limits }
import ./profile { Profile }
import ./race { Race }
import ./slope_rule { is_climb, is_plain_slope, is_slope, reaches_between }

pub type Grade = level | up | down | step

// Says what each piece of the profile belongs to.
pub fn grade_pieces(profile: Profile, faces: [Face], limits: Limits) -> List<Grade> {
  claim result.size == profile.piece_count()
  claim every last in 0..profile.points.size {
    every first in 0..last {
      if is_climb(profile.points, first, last, faces, limits) {
        any i in first..last { result[i] is :up | :down }
      }
    }
  }

  claim every last in 0..profile.points.size {
    every first in 0..last {
      if is_plain_slope(profile.points, first, last, faces, limits) {
        every i in first..last { result[i] is :up | :down }
      }
    }
  }

  lips = faces.filter(face => not face.is_dome or face.height.abs() > limits.step_above)
  changes = lips.filter(face => not is_side_of_rib(face, lips, limits))
  is_face = face_pieces(profile, changes)
  ground = without_domes(profile, faces)
  var grades = List.filled(profile.piece_count(), Grade.level)
  grade_climbs(ground, is_face, Race { grade: :up, threshold: limits.ramp_above }, edit grades)
  grade_climbs(ground, is_face, Race { grade: :down, threshold: limits.ramp_above }, edit grades)
  place_corners(ground, is_face, edit grades)
  widen_ramps_at_domes(ground, faces, edit grades)
  prove every last in 0..profile.points.size {
    every first in 0..last {
      if is_plain_slope(profile.points, first, last, faces, limits) {
        is_run(grades, first, last, :up) or is_run(grades, first, last, :down)
      }
    }
  } by {
    prove has_no_face(is_face, first, last)
    prove every i in first..last {
      ground.points[i + 1].height - ground.points[i].height
        == profile.points[i + 1].height - profile.points[i].height
    }

    prove is_slope(ground.points, first, last, :up, limits.ramp_above)
      or is_slope(ground.points, first, last, :down, limits.ramp_above)
  }

  grade_faces(profile, changes, limits, edit grades)
  prove every i, grade in grades {
    if grade == :step {
      any face in faces {
        face.height.abs() > limits.step_above
          and reaches_between(face.span, profile.points[i], profile.points[i + 1])
      }
    }
  }

  regrade_steep_flats(profile, faces, limits, edit grades)
  grades
}

// A dip may come back a little short of its slope's line, so that it's gentle once it's filled in.
// It still makes no flat.
pub fn carry_ramps_over_dips(profile: Profile, dips: [Span], edit grades: [Grade]) {
  require grades.size == profile.piece_count()
  claim only_adds_ramps(grades, old grades)

  for dip in dips {
    (first, end) = (profile.nearest_sample(dip.from), profile.nearest_sample(dip.to))
    ramp = grades.get(first - 1) else continue
    if ramp is not :up | :down or grades.get(end) != ramp { continue }
    for i in first..end {
      if grades[i] == :level { grades[i] = ramp }
    }
  }
}

// The ground as it would be with each dome's sides taken off.
fn without_domes(profile: Profile, faces: [Face]) -> Profile {
  spec points = profile.points
  claim result.points.size == points.size
  claim every i, point in result.points { point.station == points[i].station }
  claim every last in 0..points.size {
    every first in 0..last {
      (any face in faces { reaches_between(face.span, points[first], points[last]) })
        or result.points[last].height - result.points[first].height
          == points[last].height - points[first].height
    }
  }

  var sides = List.filled(profile.piece_count(), 0)
  for face in faces {
    invariant every i, rise in sides {
      rise == 0 or any other in faces { reaches_between(other.span, points[i], points[i + 1]) }
    }

    if not face.is_dome { continue }
    (first, end) = pieces_of(face, profile)
    (left, right) = (profile.points[first], profile.points[end])
    base = Line { left, right: Point { ..right, height: right.height - face.height } }
    for i in first..end {
      sides[i] = base.clearance(profile.points[i]) - base.clearance(profile.points[i + 1])
    }
  }

  profile.without_rises(sides)
}

// Samples catch some sides of a row of ribs as faces, and not others. Leaving only those out would
// make a slope of level ground. The two sides of a crack cancel, so they can both be left out.
fn is_side_of_rib(face: Face, faces: [Face], limits: Limits) -> Bool {
  face.height.abs() <= min(tallest_rib, limits.step_above)
    and faces_near(face, faces, 6 * inch).size >= 3
    and not is_crack(faces_near(face, faces, inch / 2))
}

fn is_crack(sides: [Face]) -> Bool {
  sides is [near, far] and near.height < 0 and (near.height + far.height).abs() < inch / 8
}

// This includes the face itself.
fn faces_near(face: Face, faces: [Face], reach: Int) -> [Face] {
  faces_along(faces, Span { from: face.span.from - reach, to: face.span.to + reach })
}

fn face_pieces(profile: Profile, faces: [Face]) -> List<Bool> {
  claim result.size == profile.piece_count()
  claim every i, is_face in result {
    if is_face {
      any face in faces {
        reaches_between(face.span, profile.points[i], profile.points[i + 1])
      }
    }
  }

  var is_face = List.filled(profile.piece_count(), false)
  for face in faces {
    (first, end) = pieces_of(face, profile)
    is_face[first..end].fill(true)
  }

  is_face
}

fn grade_faces(profile: Profile, faces: [Face], limits: Limits, edit grades: [Grade]) {
  require grades.size == profile.piece_count()
  proved require not grades.has(:step)
  claim every i, grade in grades {
    grade == old grades[i] or any face in faces {
      reaches_between(face.span, profile.points[i], profile.points[i + 1])
    }
  }

  claim every i, grade in grades {
    if grade == :step {
      any face in faces {
        face.height.abs() > limits.step_above
          and reaches_between(face.span, profile.points[i], profile.points[i + 1])
      }
    }
  }

  for face in faces {
    (first, end) = pieces_of(face, profile)
    if face.height.abs() > limits.step_above {
      grades[first..end].fill(:step)
    } else if ramp_beside(grades, first, end) is some(ramp) {
      grades[first..end].fill(ramp)
    }
  }
}

pub fn pieces_of(face: Face, profile: Profile) -> (Int, Int) {
  (profile.nearest_sample(face.span.from), profile.nearest_sample(face.span.to))
}

// A lip at the end of a ramp goes with the ramp, so that it can't add to the length of a flat.
fn ramp_beside(grades: [Grade], first: Int, end: Int) -> Grade? {
  grades[max(first - 1, 0)..min(end + 1, grades.size)].first_where(grade => grade is :up | :down)
}
