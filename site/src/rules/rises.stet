// Each ramp's rise, once marked ground counts as level.
import ./marks { Marks }
import ./profile { Profile }
import ./ramps { Ramp, is_rise_of, rise_within }

// Whether one surface is another with each marked piece made level, and every other as it was.
pub spec fn is_leveled(counted: Profile, profile: Profile, marks: Marks) -> Bool {
  counted.points.size == profile.points.size
    and counted.points[0] == profile.points[0]
    and every i in 1..profile.points.size {
      (left, right) = (profile.points[i - 1], profile.points[i])
      counted.points[i].station == right.station
        and counted.points[i].height - counted.points[i - 1].height
          == if marks.has_ground(left.station) { 0 } else { right.height - left.height }
    }
}

// The surface that rises are measured on.
pub fn leveled(profile: Profile, marks: Marks) -> Profile {
  claim is_leveled(result, profile, marks)
  claim if marks.all.is_empty() { result == profile }

  if marks.all.is_empty() { return profile }

  profile.without_rises(List.filled_by(profile.piece_count(), i => {
    if marks.has_ground(profile.points[i].station) { profile.piece(i).rise() } else { 0 }
  }))
}

// Each ramp from its first unmarked ground to its last, with its rise on the leveled surface. Marks
// never divide a ramp, and one that's all marked is left out.
pub fn counted_ramps(ramps: [Ramp], counted: Profile, marks: Marks) -> List<Ramp> {
  claim every ramp in ramps {
    marks.unmarked(ramp.span) is none
      or any kept in result { is_counted(kept, ramp, counted, marks) }
  }

  claim every kept in result {
    any ramp in ramps { is_counted(kept, ramp, counted, marks) }
  }

  ramps.filter_map(ramp => {
    span = try marks.unmarked(ramp.span)
    Ramp { ..ramp, span, rise: rise_within(counted, ramp.span) }
  })
}

pub spec fn is_counted(kept: Ramp, ramp: Ramp, counted: Profile, marks: Marks) -> Bool {
  marks.unmarked(ramp.span) == kept.span and is_rise_of(kept.rise, counted, ramp.span)
}
