// Tells a ramp's sound foot from a hollow, where it has domes. Domes and error can use up the whole
// limit on a gap, which leaves nothing over for a corner or a slope that was found a little out.
import ./corners { dome_doubt }
import ./faces { Face, faces_along }
import ./geometry { Line, Point, Span, are_in_order, foot }
import ./layout { Layout }
import ./parts { Part, meet_at_foot }
import ./profile { Profile }
import ./scatter { exactly, rounding }

// The sides of a hollow are straight too, so the ground is followed this far from the foot, even if
// the straightedge rests nearer. A gutter may be narrow.
const along_flat = 1 * foot
const along_ramp = 2 * foot

// Lips and scatter can pass for two domes, so it takes the sides of three.
const fewest_sides = 6
const row_reach = 2 * foot

// How far a line is above a point, multiplied by the line's run.
spec fn room(edge: Line, point: Point) -> Int {
  (edge.right.height - edge.left.height) * (point.station - edge.left.station)
    - (point.height - edge.left.height) * (edge.right.station - edge.left.station)
}

spec fn is_under(edge: Line, point: Point, height: Int) -> Bool {
  0 <= room(edge, point) <= height * (edge.right.station - edge.left.station)
}

spec fn is_in_band(samples: [Point], height: Int) -> Bool {
  samples.size < 2 or any edge: Line {
    every sample in samples { is_under(edge, sample, height) }
  }
}

// Whether the samples along a span are in one straight band up to some place, and then in another.
pub spec fn is_in_two_bands(profile: Profile, span: Span, height: Int) -> Bool {
  any ground: [Point] {
    are_in_order(ground)
      and (every point in profile.points {
        if span.has(point.station) { ground.has(point) }
      })
      and any split in 0..=ground.size {
        is_in_band(ground[..split], height) and is_in_band(ground[split..], height)
      }
  }
}

// Whether a straightedge's support is across a foot that has domes, and is straight on each side,
// give or take the `deepest` hollow.
pub fn has_sound_domed_foot(support: Span, profile: Profile, layout: Layout, deepest: Int) -> Bool {
  claim if result {
    any face in layout.faces { face.is_dome }
  }

  claim if result { is_in_two_bands(profile, support, deepest + exactly) }

  parts = layout.parts_along(widened(support, dome_doubt))
  for i in 1..parts.size {
    if not meet_at_foot(parts[i - 1], parts[i]) { continue }
    (corner, sides) = (parts[i].span.from, sides_of_foot(parts[i], layout))
    meeting = widened(Span { from: corner, to: corner }, dome_doubt)
    judged = Span { from: min(support.from, sides.from), to: max(support.to, sides.to) }
    if has_row_of_domes(layout.faces, judged)
        and fits_two_bands(profile.samples_along(judged), meeting, deepest + exactly) {
      return true
    }
  }

  false
}

fn widened(span: Span, by_each_end: Int) -> Span {
  Span { from: span.from - by_each_end, to: span.to + by_each_end }
}

// The ground around the foot that a part comes `after`. It stops short of a low ramp's crest.
fn sides_of_foot(after: Part, layout: Layout) -> Span {
  corner = after.span.from
  ramp = layout.ramps[layout.ramps.partition_point(ramp => ramp.span.to < corner)].span
  if after.kind == :ramp_up {
    Span { from: corner - along_flat, to: min(corner + along_ramp, ramp.to - dome_doubt) }
  } else {
    Span { from: max(corner - along_ramp, ramp.from + dome_doubt), to: corner + along_flat }
  }
}

fn has_row_of_domes(faces: [Face], span: Span) -> Bool {
  near = faces_along(faces, widened(span, row_reach))
  near.count(face => face.is_dome and face.height.abs() > rounding) >= fewest_sides
}

// Whether they fit two bands that meet somewhere in `meeting`. The first takes all the samples that
// it can, which leaves the fewest for the second.
fn fits_two_bands(ground: [Point], meeting: Span, height: Int) -> Bool {
  proved require are_in_order(ground) and meeting.from <= meeting.to
  claim result == any split in 0..=ground.size {
    (every point in ground[..split] { point.station <= meeting.to })
      and (every point in ground[split..] { point.station >= meeting.from })
      and is_in_band(ground[..split], height)
      and is_in_band(ground[split..], height)
  }

  var low = ground.partition_point(point => point.station < meeting.from)
  var high = ground.partition_point(point => point.station <= meeting.to)
  spec (first, last) = (low, high)
  while low < high {
    invariant first <= low <= high <= last and (low == first or is_in_band(ground[..low], height))
    invariant every split in high + 1..=last { not is_in_band(ground[..split], height) }

    middle = (low + high + 1) / 2
    if fits_band(ground[..middle], height) { low = middle } else { high = middle - 1 }
  }

  fits_band(ground[..low], height) and fits_band(ground[low..], height)
}

// Whether a straight band of this height can hold all the samples. Each try turns it up just as far
// as two of them call for, until it fits or would have to be turned back.
fn fits_band(samples: [Point], height: Int) -> Bool {
  proved require are_in_order(samples)
  claim result == is_in_band(samples, height)

  [first, .., last] = samples else return true
  var bottom = first, top = last
  while bottom.station < top.station {
    invariant samples.has(bottom) and samples.has(top)
    invariant bottom.station < top.station or not is_in_band(samples, height)

    spec (low, high) = (bottom, top)
    edge = Line { left: Point { ..bottom, height: bottom.height + height }, right: top }
    bottom = samples.max_by(sample => edge.scaled_clearance(sample)) else panic("there are two")
    top = samples.min_by(sample => edge.scaled_clearance(sample)) else panic("there are two")
    (least, most) = (edge.scaled_clearance(top), edge.scaled_clearance(bottom))
    if least >= 0 and most <= height * edge.run() { return true }

    // The edge passes through `high`, and the band's whole height over `low`.
    prove room(edge, high) == 0 and room(edge, low) == height * edge.run()
    prove every band: Line {
      bottom.station < top.station
        or not (every sample in samples { is_under(band, sample, height) })
    } by {
      if bottom.station >= top.station
          and every sample in samples { is_under(band, sample, height) } {
        no_band_turns_back(band, edge, low, high, top, bottom, height)
      }
    }
  }

  false
}

// A band that holds `low` and `high` is at least as steep as their edge, so a later sample can't be
// over its height further below that edge than an earlier one.
proof fn no_band_turns_back(
  band: Line,
  edge: Line,
  low: Point,
  high: Point,
  earlier: Point,
  later: Point,
  height: Int,
) {
  require edge.left.station == low.station and edge.left.height == low.height + height
  require edge.right == high and earlier.station <= later.station
  require is_under(band, low, height) and is_under(band, high, height)
  require is_under(band, earlier, height) and is_under(band, later, height)
  claim room(edge, later) - room(edge, earlier) <= height * (high.station - low.station)

  (rise, run) = (band.right.height - band.left.height, band.right.station - band.left.station)
  (least, along) = (high.height - low.height - height, high.station - low.station)
  (most, apart) = (later.height - earlier.height + height, later.station - earlier.station)
  prove least * run <= rise * along
  prove rise * apart <= most * run
}
