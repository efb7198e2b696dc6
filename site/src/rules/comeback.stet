// Whether the ground comes back to its line, as it has to across a dip. It does if the line of each
// side, carried across, meets the opposite rim.
import ./corners { bends_both_ways }
import ./geometry { Line, Point, Span, inch, line_through }
import ./profile { Profile }
import ./rims { Rim, Side }
import ./scatter { exactly, is_uneven_near, rounding }

// An exact line meets a rim if it passes this near to it.
const back_within = inch / 4

pub fn comes_back(profile: Profile, start: Rim, end: Rim) -> Bool {
  match (start.side, end.side) {
    (some(behind), some(ahead)) => comes_back_between_sides(profile, behind, ahead)
    (some(side), none) => comes_back_near_route_end(profile, side, end.point)
    (none, some(side)) => comes_back_near_route_end(profile, side, start.point)
    (none, none) => false
  }
}

fn comes_back_between_sides(profile: Profile, behind: Side, ahead: Side) -> Bool {
  if behind.has_lip and ahead.has_lip { return false }

  // On exact heights, a shoulder that bends gives no line, and the other one decides.
  by_side = [exact_line_meets(profile, behind, ahead), exact_line_meets(profile, ahead, behind)]
  verdicts = by_side.filter_map(verdict => verdict)
  if not verdicts.is_empty() and not is_uneven_near(profile, behind.near.station) {
    if verdicts.all(verdict => verdict) { return true }
    if verdicts.size == 2 or behind.grade != :level { return false }
  }

  (behind.has_lip or rough_line_meets(profile, behind, ahead.near))
    and (ahead.has_lip or rough_line_meets(profile, ahead, behind.near))
}

// The one side decides. With no other to check it, its line has to meet its own rim too.
fn comes_back_near_route_end(profile: Profile, side: Side, opposite: Point) -> Bool {
  if side.has_lip { return false }

  // On even heights, a side that bends only one way may be the top of a hump, while errors that
  // drift bend it both ways.
  inner = Span { from: side.span().from + inch, to: side.span().to - inch }
  if is_uneven_near(profile, side.near.station) or bends_both_ways(profile, inner) {
    return rough_line_meets(profile, side, opposite)
      and rough_line_meets(profile, side.lengthened(profile), opposite)
  }

  line = side.exact_line else return false
  passes_near(line, side.near) and passes_near(line, opposite)
}

// This is none if the side has no exact line. In a slope, an opposite shoulder that bends has to
// keep near that line too, or it could be a different ramp.
fn exact_line_meets(profile: Profile, side: Side, opposite: Side) -> Bool? {
  line = try side.exact_line
  may_stray = opposite.grade == :level or opposite.has_lip or opposite.exact_line is not none
  passes_near(line, opposite.near)
    and (may_stray or passes_near(line, opposite.end_of_shoulder(profile)))
}

fn passes_near(line: Line, point: Point) -> Bool {
  line.clearance(point).abs() <= back_within + exactly
}

// Unless the heights are exact, a side's line is any that's as near to it as rounding allows.
fn rough_line_meets(profile: Profile, side: Side, opposite: Point) -> Bool {
  line = line_through(side.far, opposite)
  line.clearance(side.near).abs() <= rounding
    and profile.outline(side.span()).all(point => line.clearance(point).abs() <= rounding)
}
