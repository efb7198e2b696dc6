import ./geometry { Point, Span }
import ./profile { Profile }
import ./straightedge { Straightedge }

// Samples of a straight slope miss its line by this many micrometers, just from being rounded.
const contact_tolerance = 2

// What the straightedge shows in one position.
pub data Reading {
  edge: Straightedge,
  slope: Int,
  support: Span,   // From the first point that it touches to the last.
  gap: Int,        // The most room beneath it, within its support.
  deepest: Point,  // The ground under that gap.
  hollow: Span,    // Between the nearest points that it touches on each side of that gap.
  overhang: Int,   // The most room beneath an end that sticks out past its support.
}

pub fn read_at(profile: Profile, sample: Int, length: Int) -> Reading {
  edge = straightedge.set_down(profile, straightedge.span_over(profile, sample, length))
  line = edge.underside
  ground = profile.outline(edge.span)
  gaps = ground.map(point => line.clearance(point))

  (first, last) = (first_contact(gaps), last_contact(gaps))
  var deepest = first, overhang = 0
  for i, gap in gaps {
    if i < first or i > last {
      overhang = max(overhang, gap)
    } else if gap > gaps[deepest] {
      deepest = i
    }
  }

  Reading {
    edge,
    slope: line.slope(),
    support: Span { from: ground[first].station, to: ground[last].station },
    gap: gaps[deepest],
    deepest: ground[deepest],
    hollow: Span {
      from: ground[last_contact(gaps[..deepest + 1])].station,
      to: ground[deepest + first_contact(gaps[deepest..])].station,
    },
    overhang,
  }
}

// Takes a reading over each sample.
pub fn read_all(profile: Profile, length: Int) -> List<Reading> {
  List.filled_by(profile.points.size, sample => read_at(profile, sample, length))
}

fn first_contact(gaps: [Int]) -> Int {
  gaps.find_where(gap => gap <= contact_tolerance) else panic("it rests on two points")
}

fn last_contact(gaps: [Int]) -> Int {
  gaps.find_last_where(gap => gap <= contact_tolerance) else panic("it rests on two points")
}
