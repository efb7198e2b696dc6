// Keeps a climb from hiding in a flat.
//
// Ribs, a run of small lips or coarse rounding can break a ramp into rises that are each too small
// to count. So whatever has been graded level is looked over once more, as a whole.
import ./faces { Face }
import ./geometry { Point, inch, one_in_one }
import ./grade_rule { is_flat, only_adds_ramps }
import ./grades { Grade, pieces_of }
import ./limits { Limits }
import ./profile { Profile }
import ./slope_rule { gains_an_inch, is_climb, is_rib, lead, reaches_between }

// A flat gains no more than this on the threshold slope, multiplied by `one_in_one`.
const most_lead = inch * one_in_one

// A face that changes the level by more is left out of that, so that a lip doesn't become a ramp.
const tallest_rib = inch / 2

pub fn regrade_steep_flats(profile: Profile, faces: [Face], limits: Limits, edit grades: [Grade]) {
  require grades.size == profile.piece_count()
  claim only_adds_ramps(grades, old grades)
  claim every last in 0..profile.points.size {
    every first in 0..last {
      if is_climb(profile.points, first, last, faces, limits) {
        any i in first..last { grades[i] != :level }
      }
    }
  }

  (points, threshold) = (profile.points, limits.ramp_above)
  var is_lip = List.filled(profile.piece_count(), false)
  for face in faces {
    invariant every i, is_left_out in is_lip {
      if is_left_out {
        any lip in faces {
          reaches_between(lip.span, points[i], points[i + 1]) and not is_rib(lip, points, limits)
        }
      }
    }

    (first, end) = pieces_of(face, profile)
    if (points[end].height - points[first].height).abs() > tallest_rib {
      is_lip[first..end].fill(true)
    }
  }

  regrade_climbs(points, is_lip, Race { direction: 1, threshold }, edit grades)
  regrade_climbs(points, is_lip, Race { direction: -1, threshold }, edit grades)
}

// The ground races the threshold slope, either up or down.
data Race { direction: Int, threshold: Int }

fn Race.lead_at(self, point: Point) -> Int {
  (if @direction > 0 { point.height } else { -point.height }) * one_in_one
    - @threshold * point.station
}

// A climb counts once it has gained `most_lead`, and has ended once it has lost as much. `turn` is
// the sample with the best lead while it's climbing, and otherwise the one with the worst.
fn regrade_climbs(points: [Point], is_lip: [Bool], race: Race, edit grades: [Grade]) {
  require points.size == grades.size + 1 and is_lip.size == grades.size
  claim only_adds_ramps(grades, old grades)
  claim every last in 0..points.size {
    every first in 0..last {
      if is_flat(grades, is_lip, first, last) {
        not gains_an_inch(points[first], points[last], race.direction, race.threshold)
      }
    }
  }

  var turn = 0, is_climbing = false
  for i in 0..grades.size {
    // No sample of this flat is far enough behind the turn for a climb to have been missed.
    invariant every first in 0..=i {
      if is_flat(grades, is_lip, first, i) {
        behind = lead(points[first], points[turn], race.direction, race.threshold)
        if is_climbing { 0 <= behind <= most_lead } else { behind <= 0 }
      }
    }

    invariant every last in 0..=i {
      every first in 0..last {
        if is_flat(grades, is_lip, first, last) {
          not gains_an_inch(points[first], points[last], race.direction, race.threshold)
        }
      }
    }

    if grades[i] != :level or is_lip[i] {
      (turn, is_climbing) = (i + 1, false)
      continue
    }

    gain = race.lead_at(points[i + 1]) - race.lead_at(points[turn])
    if gain > (if is_climbing { 0 } else { most_lead }) {
      grades[turn..i + 1].fill(if race.direction > 0 { :up } else { :down })
      (turn, is_climbing) = (i + 1, true)
    } else if (if is_climbing { gain < -most_lead } else { gain <= 0 }) {
      (turn, is_climbing) = (i + 1, false)
    }
  }
}
