// Keeps a climb from hiding in a flat.
//
// Ribs, a run of small lips or coarse rounding can break a ramp into rises that are each too small
// to count. So whatever has been graded level is looked over once more, from each ramp's corners
// and then as a whole.
import ./faces { Face }
import ./geometry { Point, foot, inch, one_in_one }
import ./grade_rule { is_flat, only_adds_ramps }
import ./grades { Grade, pieces_of }
import ./limits { Limits }
import ./profile { Profile }
import ./scatter { scatter }
import ./slope_rule { gains_an_inch, is_climb, is_rib, lead, reaches_between }

// A flat gains no more than this on the threshold slope, multiplied by `one_in_one`.
const most_lead = inch * one_in_one

// A face that changes the level by more is left out of that, so that a lip doesn't become a ramp.
pub const tallest_rib = inch / 2

// From the top of one rib to the top of the next.
const widest_rib = foot

pub fn regrade_steep_flats(profile: Profile, faces: [Face], limits: Limits, edit grades: [Grade]) {
  require grades.size == profile.piece_count()
  claim only_adds_ramps(grades, old grades)
  claim every last in 0..profile.points.size {
    every first in 0..last {
      if is_climb(profile.points, first, last, faces, limits) {
        any i in first..last { grades[i] != :level }
      }
    }
  }

  (points, threshold) = (profile.points, limits.ramp_above)
  var is_lip = List.filled(profile.piece_count(), false)
  for face in faces {
    invariant every i, is_left_out in is_lip {
      if is_left_out {
        any lip in faces {
          reaches_between(lip.span, points[i], points[i + 1]) and not is_rib(lip, points, limits)
        }
      }
    }

    (first, end) = pieces_of(face, profile)
    if (points[end].height - points[first].height).abs() > tallest_rib {
      is_lip[first..end].fill(true)
    }
  }

  carry_ramps_over_ribs(points, is_lip, threshold, edit grades)
  regrade_climbs(points, is_lip, Race { direction: 1, threshold }, edit grades)
  regrade_climbs(points, is_lip, Race { direction: -1, threshold }, edit grades)
}

// The ground races the threshold slope, either up or down.
data Race { direction: Int, threshold: Int }

fn Race.lead_at(self, point: Point) -> Int {
  (if @direction > 0 { point.height } else { -point.height }) * one_in_one
    - @threshold * point.station
}

// Ribs that go on from a ramp needn't gain an inch to be more of it. Otherwise a few feet of them
// would add to the flat beyond, and could make a landing of it.
fn carry_ramps_over_ribs(points: [Point], is_lip: [Bool], threshold: Int, edit grades: [Grade]) {
  require points.size == grades.size + 1 and is_lip.size == grades.size
  claim only_adds_ramps(grades, old grades)

  before: List<Grade> = grades
  for corner in 1..before.size {
    way = if before[corner] == :level { 1 } else { -1 }
    (ramp, flat) = if way > 0 { (corner - 1, corner) } else { (corner, corner - 1) }
    if before[flat] != :level or before[ramp] is not :up | :down { continue }

    race = Race { direction: if before[ramp] == :up { 1 } else { -1 }, threshold }
    end = end_of_ribs(points, is_lip, before, race, corner, way)
    grades[min(corner, end)..max(corner, end)].fill(before[ramp])
  }
}

// Follows the ground from a ramp's corner, forward if `way` is 1 and back if it's -1. A rib is
// where it falls behind the threshold slope and soon makes that up. One alone is only a lip near
// the ramp.
fn end_of_ribs(
  points: [Point],
  is_lip: [Bool],
  grades: [Grade],
  race: Race,
  corner: Int,
  way: Int,
) -> Int {
  require way == 1 or way == -1
  claim every i in min(corner, result)..max(corner, result) { grades[i] == :level }

  var at = corner, best = corner, ribs = 0, is_behind = false
  while (points[at].station - points[best].station).abs() <= widest_rib {
    invariant every i in min(corner, at)..max(corner, at) { grades[i] == :level }

    gain = way * (race.lead_at(points[at]) - race.lead_at(points[best]))
    if gain > 0 {
      if is_behind { ribs += 1 }
      (best, is_behind) = (at, false)
    } else if gain < -scatter * one_in_one {
      is_behind = true
    }

    piece = min(at, at + way)
    if grades.get(piece) != :level or is_lip[piece] { break }
    at += way
  }

  if ribs >= 2 { best } else { corner }
}

// A climb counts once it has gained `most_lead`, and has ended once it has lost as much. `turn` is
// the sample with the best lead while it's climbing, and otherwise the one with the worst.
fn regrade_climbs(points: [Point], is_lip: [Bool], race: Race, edit grades: [Grade]) {
  require points.size == grades.size + 1 and is_lip.size == grades.size
  claim only_adds_ramps(grades, old grades)
  claim every last in 0..points.size {
    every first in 0..last {
      if is_flat(grades, is_lip, first, last) {
        not gains_an_inch(points[first], points[last], race.direction, race.threshold)
      }
    }
  }

  var turn = 0, is_climbing = false
  for i in 0..grades.size {
    // No sample of this flat is far enough behind the turn for a climb to have been missed.
    invariant every first in 0..=i {
      if is_flat(grades, is_lip, first, i) {
        behind = lead(points[first], points[turn], race.direction, race.threshold)
        if is_climbing { 0 <= behind <= most_lead } else { behind <= 0 }
      }
    }

    invariant every last in 0..=i {
      every first in 0..last {
        if is_flat(grades, is_lip, first, last) {
          not gains_an_inch(points[first], points[last], race.direction, race.threshold)
        }
      }
    }

    if grades[i] != :level or is_lip[i] {
      (turn, is_climbing) = (i + 1, false)
      continue
    }

    gain = race.lead_at(points[i + 1]) - race.lead_at(points[turn])
    if gain > (if is_climbing { 0 } else { most_lead }) {
      grades[turn..i + 1].fill(if race.direction > 0 { :up } else { :down })
      (turn, is_climbing) = (i + 1, true)
    } else if (if is_climbing { gain < -most_lead } else { gain <= 0 }) {
      (turn, is_climbing) = (i + 1, false)
    }
  }
}
