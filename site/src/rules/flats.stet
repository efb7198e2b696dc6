// Keeps a climb from hiding in a flat.
//
// Ribs, a run of small lips or coarse rounding can break a ramp into rises that are each too small
// to count. So whatever has been graded level is looked over once more, as a whole.
import ./faces { Face }
import ./geometry { Point, inch, one_in_one }
import ./grades { Grade, pieces_of }
import ./limits { Limits }
import ./profile { Profile }

// A flat gains no more than this on the threshold slope, multiplied by `one_in_one`.
const most_lead = inch * one_in_one

// A face that changes the level by more is left out of that, so that a lip doesn't become a ramp.
const tallest_rib = inch / 2

pub fn regrade_steep_flats(profile: Profile, faces: [Face], limits: Limits, edit grades: [Grade]) {
  (points, threshold) = (profile.points, limits.ramp_above)
  var is_lip = List.filled(profile.piece_count(), false)
  for face in faces {
    (first, end) = pieces_of(face, profile)
    if (points[end].height - points[first].height).abs() > tallest_rib {
      is_lip[first..end].fill(true)
    }
  }

  regrade_climbs(points, is_lip, Race { is_up: true, threshold }, edit grades)
  regrade_climbs(points, is_lip, Race { is_up: false, threshold }, edit grades)
}

// The ground races the threshold slope, either up or down.
data Race { is_up: Bool, threshold: Int }

fn Race.lead_at(self, point: Point) -> Int {
  (if @is_up { point.height } else { -point.height }) * one_in_one - @threshold * point.station
}

// A climb counts once it has gained `most_lead`, and has ended once it has lost as much. `turn` is
// the sample with the best lead while it's climbing, and otherwise the one with the worst.
fn regrade_climbs(points: [Point], is_lip: [Bool], race: Race, edit grades: [Grade]) {
  var turn = 0, is_climbing = false
  for i in 0..grades.size {
    if grades[i] != :level or is_lip[i] {
      (turn, is_climbing) = (i + 1, false)
      continue
    }

    gain = race.lead_at(points[i + 1]) - race.lead_at(points[turn])
    if gain > (if is_climbing { 0 } else { most_lead }) {
      grades[turn..i + 1].fill(if race.is_up { :up } else { :down })
      (turn, is_climbing) = (i + 1, true)
    } else if (if is_climbing { gain < -most_lead } else { gain <= 0 }) {
      (turn, is_climbing) = (i + 1, false)
    }
  }
}
