// What may be taken for a dip, in README.md's figures. None of this runs.
import ./clearance { is_on_surface }
import ./geometry { Line, Point, Span, Way, inch }
import ./grades { Grade }
import ./profile { Profile }
import ./slope_rule { lead }

// Rounding can put a height out by this much from a rim's.
const doubt = inch / 8 + 4

// It runs from one sample to another, along a line that's no steeper than a flat, or else with the
// same slope on each side.
pub spec fn is_dip(span: Span, profile: Profile, ramp_above: Int) -> Bool {
  any left in profile.points {
    any right in profile.points {
      left.station == span.from
        and right.station == span.to
        and 0 < span.to - span.from <= 48 * inch
        and is_in_flat_or_slope(Line { left, right }, profile, ramp_above)
        and sags_below(Line { left, right }, profile)
        and stays_near(Line { left, right }, profile)
    }
  }
}

pub spec fn is_in_flat_or_slope(line: Line, profile: Profile, ramp_above: Int) -> Bool {
  line.slope().abs() <= ramp_above or any grade: Grade {
    is_sloped_beside(line.left, :behind, grade, profile, ramp_above)
      and is_sloped_beside(line.right, :ahead, grade, profile, ramp_above)
  }
}

spec fn is_sloped_beside(
  rim: Point,
  way: Way,
  grade: Grade,
  profile: Profile,
  ramp_above: Int,
) -> Bool {
  any far: Point { is_sloped_to(far, rim, way, grade, profile, ramp_above) }
}

// Whether a foot or more of ground goes up, or down, by more than the threshold from end to end.
pub spec fn is_sloped_to(
  far: Point,
  rim: Point,
  way: Way,
  grade: Grade,
  profile: Profile,
  ramp_above: Int,
) -> Bool {
  (left, right) = if way == :ahead { (rim, far) } else { (far, rim) }
  is_on_surface(far, profile)
    and right.station - left.station >= 12 * inch
    and grade is :up | :down
    and lead(left, right, grade, ramp_above) > 0
}

pub spec fn sags_below(line: Line, profile: Profile) -> Bool {
  any point in profile.points {
    line.left.station <= point.station <= line.right.station and line.room_over(point) > 0
  }
}

// The ground between the rims is no more than 2 in below their line, and isn't above it.
pub spec fn stays_near(line: Line, profile: Profile) -> Bool {
  every point in profile.points {
    if line.left.station <= point.station <= line.right.station {
      -doubt <= line.room_over(point) <= 2 * inch + doubt
    }
  }
}

// Each ends before the next begins, though two may share a rim.
pub spec fn are_separate(dips: [Span]) -> Bool {
  (every dip in dips { dip.from < dip.to }) and every later in 0..dips.size {
    every earlier in 0..later { dips[earlier].to <= dips[later].from }
  }
}

pub spec fn is_in_dip(station: Int, dips: [Span]) -> Bool {
  any dip in dips { dip.from < station < dip.to }
}
