// Finds the plain ramps, which gain steadily on the threshold slope.
import ./geometry { inch, millimeter, one_in_one }
import ./grade_rule { has_no_face, is_run, opposite }
import ./grades { Grade }
import ./profile { Profile }
import ./race { Race, sure_flats }
import ./slope_rule { is_slope, is_steep, lead }

// A slope that rises no more than this is only unevenness, which the straightedge judges.
const smallest_ramp = inch / 2

// A ramp has to gain this much on the threshold slope to count, and has ended once it has lost
// `ramp_ends_after` or meets a sure flat. With no margins, noise would cut the route into slivers.
const ramp_counts_after = 1 * millimeter
const ramp_ends_after = 3 * millimeter

pub fn grade_climbs(profile: Profile, is_face: [Bool], race: Race, edit grades: [Grade]) {
  spec grade = race.grade
  spec threshold = race.threshold
  claim if not (old grades).has(:step) { not grades.has(:step) }
  claim every last in 0..=grades.size {
    every first in 0..last {
      if has_no_face(is_face, first, last)
          and is_slope(profile.points, first, last, grade, threshold) {
        is_run(grades, first, last, grade)
      }
    }
  }

  claim every last in 0..=grades.size {
    every first in 0..last {
      if has_no_face(is_face, first, last)
          and is_slope(profile.points, first, last, opposite(grade), threshold) {
        every i in first..last { grades[i] == old grades[i] }
      }
    }
  }

  climbs = find_climbs(profile, is_face, race)
  for at, climb in climbs {
    invariant grades.size == (old grades).size and every i, found in grades {
      found
        == if any done in climbs[..at] { done.covers(i, i + 1) } { grade } else { old grades[i] }
    }

    grades[climb.first..climb.end].fill(race.grade)
  }
}

// The pieces from `first` up to `end`. `lead` is how much more they rise than the threshold slope
// would, multiplied by `one_in_one`.
data Climb { first: Int, end: Int, rise: Int = 0, lead: Int = 0 }

fn Climb.is_ramp(self) -> Bool {
  @rise > smallest_ramp and @lead > ramp_counts_after * one_in_one
}

spec fn Climb.covers(self, first: Int, end: Int) -> Bool { @first <= first and end <= @end }
spec fn Climb.avoids(self, first: Int, end: Int) -> Bool { @end <= first or end <= @first }

// Races the ground against the threshold slope. A climb starts where the ground begins to gain, and
// ends where its lead is greatest. On exact heights, that puts both ends right on the corners.
fn find_climbs(profile: Profile, is_face: [Bool], race: Race) -> List<Climb> {
  require race.threshold >= 0
  spec points = profile.points
  spec grade = race.grade
  spec threshold = race.threshold

  // A plain slope is all inside one climb, and one that goes the other way is in none.
  claim every last in 0..points.size {
    every first in 0..last {
      if has_no_face(is_face, first, last) and is_slope(points, first, last, grade, threshold) {
        any climb in result { climb.covers(first, last) }
      }
    }
  }

  claim every last in 0..points.size {
    every first in 0..last {
      if has_no_face(is_face, first, last)
          and is_slope(points, first, last, opposite(grade), threshold) {
        every climb in result { climb.avoids(first, last) }
      }
    }
  }

  is_sure_flat = sure_flats(profile, race.threshold)
  var climbs = List<Climb>()
  var current = Climb { first: 0, end: 0 }
  var best = current
  for i in 0..profile.piece_count() {
    invariant best.first == current.first and 0 <= best.first <= best.end <= current.end == i
    invariant 0 <= best.rise * one_in_one - best.lead <= current.rise * one_in_one - current.lead

    // Along a slope, the climb makes up what it had lost before it could have ended.
    invariant every first in 0..=i {
      if has_no_face(is_face, first, i) and is_steep(points, first, i, grade, threshold) {
        gain = lead(points[first], points[i], grade, threshold)
        current.first <= first
          and current.lead >= gain
          and current.rise * one_in_one >= lead(points[first], points[i], grade, 0)
          and (best == current or best.lead - current.lead + gain <= ramp_ends_after * one_in_one)
      }
    }

    // Along a slope that goes the other way, it ends where that began.
    invariant every first in 0..=i {
      if has_no_face(is_face, first, i) and is_steep(points, first, i, opposite(grade), threshold) {
        loss = lead(points[first], points[i], opposite(grade), threshold)
        (every climb in climbs { climb.end <= first })
          and ((current.first == i and best.lead == 0 and current.lead == 0)
            or (best.end <= first and best.lead - current.lead >= loss))
      }
    }

    invariant every last in 0..=i {
      every first in 0..last {
        if has_no_face(is_face, first, last) and is_slope(points, first, last, grade, threshold) {
          (best.is_ramp() and best.covers(first, last))
            or any climb in climbs { climb.covers(first, last) }
        }
      }
    }

    invariant every last in 0..=i {
      every first in 0..last {
        if has_no_face(is_face, first, last)
            and is_slope(points, first, last, opposite(grade), threshold) {
          last <= current.first and every climb in climbs { climb.avoids(first, last) }
        }
      }
    }

    current.end = i + 1
    if not is_face[i] {
      piece = profile.piece(i)
      current.rise += race.rise_of(piece)
      current.lead += race.rise_of(piece) * one_in_one - race.threshold * piece.run()
    }

    if current.lead > best.lead { best = current }
    has_lost = current.lead <= 0 or best.lead - current.lead > ramp_ends_after * one_in_one
    if has_lost or is_sure_flat[i] {
      if best.is_ramp() { climbs.push(best) }
      current = Climb { first: i + 1, end: i + 1 }
      best = current
    }
  }

  if best.is_ramp() { climbs.push(best) }
  climbs
}
