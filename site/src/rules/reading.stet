import ./geometry { Point, Span, are_in_order }
import ./profile { Profile }
import ./reading_rule { gives_gap, gives_hollow, gives_overhang, gives_support, is_reading_at }
import ./straightedge { Straightedge }

// Samples of a straight slope miss its line by this many micrometers, just from being rounded.
const contact_tolerance = 2

// What the straightedge shows in one position.
pub data Reading {
  edge: Straightedge,
  slope: Int,
  support: Span,   // From the first point that it touches to the last.
  gap: Int,        // The most room beneath it, within its support.
  deepest: Point,  // The ground under that gap.
  hollow: Span,    // Between the nearest points that it touches on each side of that gap.
  overhang: Int,   // The most room beneath an end that sticks out past its support.
} where support.from < support.to and hollow.from <= hollow.to and slope == edge.underside.slope()

pub fn read_at(profile: Profile, sample: Int, length: Int) -> Reading {
  require 0 <= sample < profile.points.size
  claim is_reading_at(result, profile, sample, length)

  edge = straightedge.set_down(profile, straightedge.span_over(profile, sample, length))
  read_from(edge, profile.outline(edge.span))
}

// `ground` is the outline of the surface under the straightedge.
fn read_from(edge: Straightedge, ground: [Point]) -> Reading {
  proved require are_in_order(ground)
  claim result.edge == edge and edge.underside.reads(result.slope)
  claim gives_support(result, ground)
  claim gives_gap(result, ground)
  claim gives_hollow(result, ground)
  claim gives_overhang(result, ground)

  line = edge.underside
  gaps = ground.map(point => line.clearance(point))

  (first, last) = (first_contact(gaps), last_contact(gaps))
  var deepest = first, overhang = 0
  for i, gap in gaps {
    invariant first <= deepest <= last

    // Each gap so far counts toward the deepest or toward the overhang.
    invariant every k in 0..i {
      gaps[k] <= if first <= k <= last { gaps[deepest] } else { overhang }
    }

    invariant overhang == 0 or any k in 0..i { not (first <= k <= last) and gaps[k] == overhang }

    if i < first or i > last {
      overhang = max(overhang, gap)
    } else if gap > gaps[deepest] {
      deepest = i
    }
  }

  left_rim = last_contact(gaps[..deepest + 1])
  right_rim = deepest + first_contact(gaps[deepest..])
  prove every k in 0..gaps.size { gaps[k] == line.room_over(ground[k]) }
  prove first <= left_rim <= deepest <= right_rim <= last
  prove every k in left_rim + 1..right_rim { gaps[k] > contact_tolerance }
  Reading {
    edge,
    slope: line.slope(),
    support: Span { from: ground[first].station, to: ground[last].station },
    gap: gaps[deepest],
    deepest: ground[deepest],
    hollow: Span { from: ground[left_rim].station, to: ground[right_rim].station },
    overhang,
  }
}

// Takes a reading over each sample.
pub fn read_all(profile: Profile, length: Int) -> List<Reading> {
  claim result.size == profile.points.size
  claim every sample, reading in result { is_reading_at(reading, profile, sample, length) }

  List.filled_by(profile.points.size, sample => read_at(profile, sample, length))
}

fn first_contact(gaps: [Int]) -> Int {
  gaps.find_where(gap => gap <= contact_tolerance) else panic("it rests on two points")
}

fn last_contact(gaps: [Int]) -> Int {
  gaps.find_last_where(gap => gap <= contact_tolerance) else panic("it rests on two points")
}
