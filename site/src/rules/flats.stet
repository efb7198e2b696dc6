// Keeps a climb from hiding in a flat.
//
// Ribs, a run of small lips or coarse rounding can break a ramp into rises that are each too small
// to count. These are the passes that look over whatever has been graded level. grades.stet runs
// them, and says why in that order.
import ./corners { ramp_ends }
import ./faces { Face }
import ./geometry { Point, Way, are_in_order, foot, inch, one_in_one }
import ./grade_rule {
  differ_at_pieces, has_no_gain, has_no_sharp_rise, has_only_tall_lips, is_flat, only_adds_ramps,
}
import ./grades { Grade, pieces_of }
import ./profile { Profile }
import ./race { Race, sure_flats }
import ./scatter { scatter }
import ./slope_rule { lead }

// A flat gains no more than this on the threshold slope, multiplied by `one_in_one`.
const most_lead = inch * one_in_one

// A face that changes the level by more is left out of that, so that a lip doesn't become a ramp.
pub const tallest_rib = inch / 2

// Within this reach, a flat rises by no more than a rib and what the threshold slope rises in it.
const sharp_reach = 2 * foot

// From the top of one rib to the top of the next.
const widest_rib = foot

// Which pieces are in a face that changes the level by too much to be a rib.
pub fn tall_lip_pieces(profile: Profile, faces: [Face]) -> List<Bool> {
  claim has_only_tall_lips(result, profile.points, faces)

  var is_tall_lip = List.filled(profile.piece_count(), false)
  for face in faces {
    (first, end) = pieces_of(face, profile)
    if (profile.points[end].height - profile.points[first].height).abs() > tallest_rib {
      is_tall_lip[first..end].fill(true)
    }
  }

  is_tall_lip
}

pub fn with_sure_flats(is_break: [Bool], profile: Profile, threshold: Int) -> List<Bool> {
  claim result.size == is_break.size

  is_sure = sure_flats(profile, threshold)
  List.filled_by(is_break.size, i => is_break[i] or is_sure[i])
}

// Ribs that go on from a ramp needn't gain an inch to be more of it. Otherwise a few feet of them
// would add to the flat beyond, and could make a landing of it.
pub fn carry_ramps_over_ribs(
  points: [Point],
  is_tall_lip: [Bool],
  threshold: Int,
  edit grades: [Grade],
) {
  require points.size == grades.size + 1 and is_tall_lip.size == grades.size
  claim only_adds_ramps(grades, old grades)

  before: List<Grade> = grades
  for ramp in ramp_ends(before) {
    race = Race { grade: ramp.grade, threshold }
    end = end_of_ribs(points, is_tall_lip, before, race, ramp.corner, ramp.way)
    grades[min(ramp.corner, end)..max(ramp.corner, end)].fill(ramp.grade)
  }
}

// Follows the ground one way from a ramp's corner. A rib is where it falls behind the threshold
// slope and soon makes that up. One alone is only a lip near the ramp.
fn end_of_ribs(
  points: [Point],
  is_tall_lip: [Bool],
  grades: [Grade],
  race: Race,
  corner: Int,
  way: Way,
) -> Int {
  claim if way == :ahead { corner <= result } else { result <= corner }
  claim every i in min(corner, result)..max(corner, result) { grades[i] == :level }

  var at = corner, best = corner, ribs = 0, is_behind = false
  while (points[at].station - points[best].station).abs() <= widest_rib {
    invariant every i in min(corner, at)..max(corner, at) { grades[i] == :level }

    gain = race.gain(way, points[best], points[at])
    if gain > 0 {
      if is_behind { ribs += 1 }
      (best, is_behind) = (at, false)
    } else if gain < -scatter * one_in_one {
      is_behind = true
    }

    piece = min(at, at + way.sign)
    if grades.get(piece) != :level or is_tall_lip[piece] { break }
    at += way.sign
  }

  if ribs >= 2 { best } else { corner }
}

// A climb counts once it has gained `most_lead`, and has ended once it has lost as much or meets a
// break. `turn` is the sample with the best lead while it's climbing, and otherwise the worst.
pub fn regrade_gains(points: [Point], is_break: [Bool], race: Race, edit grades: [Grade]) {
  require points.size == grades.size + 1 and is_break.size == grades.size
  claim only_adds_ramps(grades, old grades)
  claim has_no_gain(grades, points, is_break, race.grade, race.threshold)

  var turn = 0, is_climbing = false
  for i in 0..grades.size {
    // No sample of this flat is far enough behind the turn for a climb to have been missed.
    invariant every first in 0..=i {
      if is_flat(grades, is_break, first, i) {
        behind = lead(points[first], points[turn], race.grade, race.threshold)
        if is_climbing { 0 <= behind <= most_lead } else { behind <= 0 }
      }
    }

    if grades[i] != :level or is_break[i] {
      (turn, is_climbing) = (i + 1, false)
      continue
    }

    gain = race.gain(:ahead, points[turn], points[i + 1])
    if gain > (if is_climbing { 0 } else { most_lead }) {
      grades[turn..i + 1].fill(race.grade)
      (turn, is_climbing) = (i + 1, true)
    } else if (if is_climbing { gain < -most_lead } else { gain <= 0 }) {
      (turn, is_climbing) = (i + 1, false)
    }
  }
}

// The ground as it would be if each tall lip were level.
pub fn without_lips(profile: Profile, is_tall_lip: [Bool]) -> Profile {
  require is_tall_lip.size == profile.piece_count()
  claim differ_at_pieces(result.points, profile.points, is_tall_lip)

  profile.without_rises(List.filled_by(is_tall_lip.size, i => {
    if is_tall_lip[i] { profile.piece(i).rise() } else { 0 }
  }))
}

// Puts a ramp between any two samples of a flat that are within `sharp_reach`, and rise too far.
pub fn regrade_sharp_rises(points: [Point], is_tall_lip: [Bool], race: Race, edit grades: [Grade]) {
  require points.size == grades.size + 1 and is_tall_lip.size == grades.size
  proved require are_in_order(points)
  claim only_adds_ramps(grades, old grades)
  claim has_no_sharp_rise(grades, points, race.grade, race.threshold)

  most_rise = tallest_rib * one_in_one + race.threshold * sharp_reach
  before: List<Grade> = grades

  // No sample from `start` to `end` is below `floor`, so most of them needn't be looked at again.
  var start = 0, floor = race.height_at(points[0])
  for end in 1..points.size {
    invariant 0 <= start < end and every i in start..end - 1 { before[i] == :level }
    invariant every i in start..end { floor <= race.height_at(points[i]) }
    invariant start == 0
      or before[start - 1] != :level
      or points[end - 1].station - points[start - 1].station > sharp_reach

    height = race.height_at(points[end])
    if before[end - 1] != :level { start = end }
    while points[end].station - points[start].station > sharp_reach { start += 1 }
    floor = min(floor, height)
    if height - floor <= most_rise { continue }

    heights = points[start..=end].map(point => race.height_at(point))
    floor = heights.min() else panic("it has the one at `end`")
    (bottom, top) = ramp_from_below(points, race, start, end, height - most_rise) else continue
    from = end_of_ribs(points, is_tall_lip, before, race, bottom, :behind)
    to = end_of_ribs(points, is_tall_lip, before, race, top, :ahead)
    grades[from..to].fill(race.grade)
    prove grades[top - 1] != :level
  }
}

// The first and last samples of the ramp that comes up to `end` from those since `start` that are
// below a height, if any are. It leaves out gentler ground at each end.
fn ramp_from_below(points: [Point], race: Race, start: Int, end: Int, height: Int) -> (Int, Int)? {
  claim if result is some((bottom, top)) { start <= bottom < top <= end }
  claim every i in start..end {
    if race.height_at(points[i]) < height { result is some((_, top)) and i < top }
  }

  far = try points[start..end].find_where(point => race.height_at(point) < height)
  near = try points[start..end].find_last_where(point => race.height_at(point) < height)
  top = best_end(points, race, start + near + 1, end + 1, :ahead)
  (best_end(points, race, start + far, top, :behind), top)
}

// The sample from `first` up to `end` that gives a ramp the most lead, as its end on that side.
fn best_end(points: [Point], race: Race, first: Int, end: Int, way: Way) -> Int {
  require first < end
  claim first <= result < end

  var best = first
  for i in first + 1..end {
    if race.gain(way, points[best], points[i]) > 0 { best = i }
  }

  best
}
