// Says what each piece of a profile belongs to.
import ./climbs { grade_climbs }
import ./corners { place_corners, widen_ramps_at_domes }
import ./faces { Face, faces_along }
import ./flats {
  carry_ramps_over_ribs, regrade_gains, regrade_sharp_rises, tall_lip_pieces, tallest_rib,
  with_sure_flats, without_lips,
}
import ./geometry { Line, Point, Span, inch }
import ./grade_rule { differ_at_faces, has_only_faces, has_only_true_steps, only_adds_ramps }
import ./limits { Limits }
import ./profile { Profile }
import ./race { Race }
import ./slope_rule { is_climb, is_plain_slope, reaches_between }

pub type Grade = level | up | down | step

// Every piece starts out level, and these are all the passes over them. One that looks for ramps
// is run up and then down. A route is graded twice: as it stands, to find its dips, and again with
// those `dips` filled in, to divide it.
pub fn grade_pieces(
  profile: Profile,
  faces: [Face],
  limits: Limits,
  dips: [Span] = [],
) -> List<Grade> {
  claim result.size == profile.piece_count()
  claim every last in 0..profile.points.size {
    every first in 0..last {
      if is_climb(profile.points, first, last, faces, limits) {
        any i in first..last { result[i] is :up | :down }
      }
    }
  }

  claim every last in 0..profile.points.size {
    every first in 0..last {
      if is_plain_slope(profile.points, first, last, faces, limits) {
        every i in first..last { result[i] is :up | :down }
      }
    }
  }

  (points, threshold) = (profile.points, limits.ramp_above)
  (up, down) = (Race { grade: :up, threshold }, Race { grade: :down, threshold })
  var grades = List.filled(profile.piece_count(), Grade.level)

  // 1. The plain ramps are found first, on the ground under the domes and with its faces left out.
  changes = changes_of_level(faces, limits)
  (ground, is_face) = (without_domes(profile, faces), face_pieces(profile, changes))
  grade_climbs(ground, is_face, up, edit grades)
  grade_climbs(ground, is_face, down, edit grades)

  // 2. Their ends are put on their corners. This can take a sliver of ramp away, so it comes before
  // any pass that only adds some.
  place_corners(ground, is_face, edit grades)

  // 3. Where domes hide a corner that has just been placed, the ramp gets the doubt.
  widen_ramps_at_domes(ground, faces, edit grades)
  proof grade_rule.domes_hide_no_slope(grades, points, ground.points, is_face, faces, limits)

  // 4. Steps are graded, and each lip goes with any ramp that it touches, now that those have ends.
  grade_faces(profile, changes, limits, edit grades)
  spec plain = grades
  prove has_only_true_steps(plain, points, faces, limits)

  // Ribs can hide a ramp from all of that. So the next four passes look again at what's still
  // level, on the heights as they were given, and leave out only the lips that are too tall for
  // ribs. From here on, a pass can only turn level ground into ramp.
  is_tall_lip = tall_lip_pieces(profile, faces)

  // 5. Ribs that go on from a ramp are more of it, before they can be judged by themselves.
  carry_ramps_over_ribs(points, is_tall_lip, threshold, edit grades)

  // 6. Ground that gains an inch on the threshold slope is a ramp. It stops at a sure flat for now,
  // so that one stays flat between two ribbed ramps.
  is_break = with_sure_flats(is_tall_lip, profile, threshold)
  regrade_gains(points, is_break, up, edit grades)
  regrade_gains(points, is_break, down, edit grades)

  // 7. So is ground that's left and rises sharply within 2 ft, though it gains less than that.
  evened = without_lips(profile, is_tall_lip)
  regrade_sharp_rises(evened.points, is_tall_lip, up, edit grades)
  regrade_sharp_rises(evened.points, is_tall_lip, down, edit grades)

  // 8. Pass 6 is run again across the sure flats, so that no flat is left that gains an inch.
  regrade_gains(points, is_tall_lip, up, edit grades)
  regrade_gains(points, is_tall_lip, down, edit grades)

  // 9. A dip goes with the ramp that's on both its sides, which is only known once all are found.
  carry_ramps_over_dips(profile, dips, edit grades)
  proof grade_rule.ribs_hide_no_climb(
    grades, plain, points, evened.points, is_tall_lip, faces, limits,
  )
  grades
}

// A dip may come back a little short of its slope's line, so that it's gentle once it's filled in.
// It still makes no flat.
fn carry_ramps_over_dips(profile: Profile, dips: [Span], edit grades: [Grade]) {
  require grades.size == profile.piece_count()
  claim only_adds_ramps(grades, old grades)

  for dip in dips {
    (first, end) = (profile.nearest_sample(dip.from), profile.nearest_sample(dip.to))
    ramp = grades.get(first - 1) else continue
    if ramp is not :up | :down or grades.get(end) != ramp { continue }
    for i in first..end {
      if grades[i] == :level { grades[i] = ramp }
    }
  }
}

// The ground as it would be with each dome's sides taken off.
fn without_domes(profile: Profile, faces: [Face]) -> Profile {
  spec points = profile.points
  claim differ_at_faces(result.points, points, faces)

  var sides = List.filled(profile.piece_count(), 0)
  for face in faces {
    invariant every i, rise in sides {
      rise == 0 or any other in faces { reaches_between(other.span, points[i], points[i + 1]) }
    }

    if not face.is_dome { continue }
    (first, end) = pieces_of(face, profile)
    (left, right) = (profile.points[first], profile.points[end])
    base = Line { left, right: Point { ..right, height: right.height - face.height } }
    for i in first..end {
      sides[i] = base.clearance(profile.points[i]) - base.clearance(profile.points[i + 1])
    }
  }

  profile.without_rises(sides)
}

// The faces that the ground under the domes really goes up or down by.
fn changes_of_level(faces: [Face], limits: Limits) -> List<Face> {
  claim every face in result { faces.has(face) }

  lips = faces.filter(face => not face.is_dome or face.is_step(limits))
  lips.filter(face => not is_side_of_rib(face, lips, limits))
}

// Samples catch some sides of a row of ribs as faces, and not others. Leaving only those out would
// make a slope of level ground. The two sides of a crack cancel, so they can both be left out.
fn is_side_of_rib(face: Face, faces: [Face], limits: Limits) -> Bool {
  face.height.abs() <= min(tallest_rib, limits.step_above)
    and faces_near(face, faces, 6 * inch).size >= 3
    and not is_crack(faces_near(face, faces, inch / 2))
}

fn is_crack(sides: [Face]) -> Bool {
  sides is [near, far] and near.height < 0 and (near.height + far.height).abs() < inch / 8
}

// This includes the face itself.
fn faces_near(face: Face, faces: [Face], reach: Int) -> [Face] {
  faces_along(faces, Span { from: face.span.from - reach, to: face.span.to + reach })
}

fn face_pieces(profile: Profile, faces: [Face]) -> List<Bool> {
  claim has_only_faces(result, profile.points, faces)

  var is_face = List.filled(profile.piece_count(), false)
  for face in faces {
    (first, end) = pieces_of(face, profile)
    is_face[first..end].fill(true)
  }

  is_face
}

fn grade_faces(profile: Profile, faces: [Face], limits: Limits, edit grades: [Grade]) {
  require grades.size == profile.piece_count()
  proved require not grades.has(:step)
  claim every i, grade in grades {
    grade == old grades[i] or any face in faces {
      reaches_between(face.span, profile.points[i], profile.points[i + 1])
    }
  }

  claim every i, grade in grades {
    if grade == :step {
      any face in faces {
        face.height.abs() > limits.step_above
          and reaches_between(face.span, profile.points[i], profile.points[i + 1])
      }
    }
  }

  for face in faces {
    (first, end) = pieces_of(face, profile)
    if face.is_step(limits) {
      grades[first..end].fill(:step)
    } else if ramp_beside(grades, first, end) is some(ramp) {
      grades[first..end].fill(ramp)
    }
  }
}

pub fn pieces_of(face: Face, profile: Profile) -> (Int, Int) {
  (profile.nearest_sample(face.span.from), profile.nearest_sample(face.span.to))
}

// A lip at the end of a ramp goes with the ramp, so that it can't add to the length of a flat.
fn ramp_beside(grades: [Grade], first: Int, end: Int) -> Grade? {
  grades[max(first - 1, 0)..min(end + 1, grades.size)].first_where(grade => grade is :up | :down)
}
