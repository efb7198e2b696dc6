// What may be taken for a dip, in README.md's figures. None of this runs.
import ./geometry { Line, Point, Span, inch }
import ./profile { Profile }

// Rounding can put a height out by this much from a rim's.
const doubt = inch / 8 + 4

// It runs from one sample to another, along a line that's no steeper than a flat.
pub spec fn is_dip(span: Span, profile: Profile, ramp_above: Int) -> Bool {
  any left in profile.points {
    any right in profile.points {
      left.station == span.from
        and right.station == span.to
        and 0 < span.to - span.from <= 48 * inch
        and Line { left, right }.slope().abs() <= ramp_above
        and sags_below(Line { left, right }, profile)
        and stays_near(Line { left, right }, profile)
    }
  }
}

pub spec fn sags_below(line: Line, profile: Profile) -> Bool {
  any point in profile.points {
    line.left.station <= point.station <= line.right.station and line.room_over(point) > 0
  }
}

// The ground between the rims is no more than 2 in below their line, and isn't above it.
pub spec fn stays_near(line: Line, profile: Profile) -> Bool {
  every point in profile.points {
    if line.left.station <= point.station <= line.right.station {
      -doubt <= line.room_over(point) <= 2 * inch + doubt
    }
  }
}

// Each ends before the next begins, though two may share a rim.
pub spec fn are_separate(dips: [Span]) -> Bool {
  (every dip in dips { dip.from < dip.to }) and every later in 0..dips.size {
    every earlier in 0..later { dips[earlier].to <= dips[later].from }
  }
}

pub spec fn is_in_dip(station: Int, dips: [Span]) -> Bool {
  any dip in dips { dip.from < station < dip.to }
}
