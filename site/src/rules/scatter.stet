// Tells the rounding and scatter of measured heights from the shape of the ground.
import ./geometry { Line, Point, Span, inch }
import ./profile { Profile }

// Two heights that are each out by 0.04 in can be out by this much from each other. The few
// micrometers over are what a straight slope loses to whole numbers.
pub const scatter = 2 * (4 * inch / 100) + 4

// Two heights that are rounded to 1/8 in can be out by this much.
pub const rounding = inch / 8 + 4

// Heights that are this close to a line are on it, even if they were written to 0.001 in.
pub const exactly = inch / 1000 + 4

// Heights are uneven if they make this many small bends, up and down by turns, within this distance
// of a place. A lip, a hollow or a corner makes fewer, and stairs make larger ones.
const uneven_turns = 6
const uneven_within = 18 * inch

fn is_small(bend: Int) -> Bool { inch / 100 < bend.abs() <= inch / 8 }

pub fn is_uneven_near(profile: Profile, station: Int) -> Bool {
  near = samples_near(profile, Span { from: station, to: station })
  var turns = 0, was_dip: Bool? = none
  for i in 1..near.size - 1 {
    bend = bend_at(near, i)
    if not is_small(bend) or was_dip == (bend > 0) { continue }
    (turns, was_dip) = (turns + 1, bend > 0)
    if turns == uneven_turns { return true }
  }

  false
}

// Whether they're uneven near any station of a span. For each small bend, it's enough to try the
// last station that has it within reach.
pub fn is_uneven_along(profile: Profile, span: Span) -> Bool {
  near = samples_near(profile, span)
  for i in 1..near.size - 1 {
    if not is_small(bend_at(near, i)) { continue }
    last = Span { from: near[i - 1].station, to: near[i].station }.middle() + uneven_within
    if is_uneven_near(profile, min(last, span.to)) { return true }
  }

  false
}

fn samples_near(profile: Profile, span: Span) -> [Point] {
  profile.samples_along(Span { from: span.from - uneven_within, to: span.to + uneven_within })
}

fn bend_at(samples: [Point], i: Int) -> Int {
  Line { left: samples[i - 1], right: samples[i + 1] }.clearance(samples[i])
}

// Whether every sample is within `slack` of the line from the first to the last.
pub fn is_straight(samples: [Point], slack: Int) -> Bool {
  [left, .., right] = samples else return true
  samples.all(sample => Line { left, right }.clearance(sample).abs() <= slack)
}

// How far the furthest sample is from that line.
pub fn waviness(samples: [Point]) -> Int {
  [left, .., right] = samples else return 0
  samples.map(sample => Line { left, right }.clearance(sample).abs()).max() else 0
}
