// Tells a ramp's sound foot from a hollow, where it has domes. Domes and error can use up the whole
// limit on a gap, which leaves nothing over for a corner or a slope that was found a little out.
import ./faces { Face, faces_along }
import ./geometry { Line, Point, Span, foot, inch }
import ./layout { Layout }
import ./parts { Part, meet_at_foot }
import ./profile { Profile }
import ./scatter { exactly, rounding }

// Among domes, a ramp's true foot can be this far from where it was found.
const corner_doubt = 6 * inch

// The sides of a hollow are straight too, so the ground is followed this far from the foot, even if
// the straightedge rests nearer. A gutter may be narrow.
const along_flat = 1 * foot
const along_ramp = 2 * foot

// Lips and scatter can pass for two domes, so it takes the sides of three.
const fewest_sides = 6
const row_reach = 2 * foot

// Whether a straightedge's support is across a foot that has domes, and is straight on each side,
// give or take the `deepest` hollow.
pub fn has_sound_domed_foot(support: Span, profile: Profile, layout: Layout, deepest: Int) -> Bool {
  parts = layout.parts_along(widened(support, corner_doubt))
  for i in 1..parts.size {
    if not meet_at_foot(parts[i - 1], parts[i]) { continue }
    (corner, sides) = (parts[i].span.from, sides_of_foot(parts[i], layout))
    judged = Span { from: min(support.from, sides.from), to: max(support.to, sides.to) }
    if has_row_of_domes(layout.faces, judged)
        and fits_two_bands(profile.samples_along(judged), corner, deepest + exactly) {
      return true
    }
  }

  false
}

fn widened(span: Span, by_each_end: Int) -> Span {
  Span { from: span.from - by_each_end, to: span.to + by_each_end }
}

// The ground around the foot that a part comes `after`. It stops short of a low ramp's crest.
fn sides_of_foot(after: Part, layout: Layout) -> Span {
  corner = after.span.from
  ramp = layout.ramps[layout.ramps.partition_point(ramp => ramp.span.to < corner)].span
  if after.kind == :ramp_up {
    Span { from: corner - along_flat, to: min(corner + along_ramp, ramp.to - corner_doubt) }
  } else {
    Span { from: max(corner - along_ramp, ramp.from + corner_doubt), to: corner + along_flat }
  }
}

fn has_row_of_domes(faces: [Face], span: Span) -> Bool {
  near = faces_along(faces, widened(span, row_reach))
  near.count(face => face.is_dome and face.height.abs() > rounding) >= fewest_sides
}

// The first band takes all the samples that it can, which leaves the fewest for the second.
fn fits_two_bands(ground: [Point], corner: Int, height: Int) -> Bool {
  var low = ground.partition_point(point => point.station < corner - corner_doubt)
  var high = ground.partition_point(point => point.station <= corner + corner_doubt)
  while low < high {
    middle = (low + high + 1) / 2
    if fits_band(ground[..middle], height) { low = middle } else { high = middle - 1 }
  }

  fits_band(ground[..low], height) and fits_band(ground[low..], height)
}

// Whether a straight band of this height can hold all the samples. Each try turns it up just as far
// as two of them call for, until it fits or would have to be turned back.
fn fits_band(samples: [Point], height: Int) -> Bool {
  [first, .., last] = samples else return true
  var bottom = first, top = last
  while bottom.station < top.station {
    edge = Line { left: Point { ..bottom, height: bottom.height + height }, right: top }
    bottom = samples.max_by(sample => edge.scaled_clearance(sample)) else panic("there are two")
    top = samples.min_by(sample => edge.scaled_clearance(sample)) else panic("there are two")
    if edge.scaled_clearance(top) >= 0 and edge.clearance(bottom) <= height { return true }
  }

  false
}
