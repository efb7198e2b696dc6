import ./dip_rule { are_separate, is_dip }
import ./dips { dip_along, find_dips }
import ./faces { Face, are_in_turn, faces_along, find_faces }
import ./geometry { Line, Point, Span }
import ./limits { Limits }
import ./parts { Part, divide, has_trim_landings, has_true_landings, has_whole_flats, tiles }
import ./profile { Profile, chord }
import ./ramps { Ramp, find_ramps, is_rise_of }
import ./rise_rule
import ./slope_rule

// What a route is made of. None of it depends on the straightedge.
pub type Layout {
  pub readonly faces: List<Face>,
  pub readonly dips: List<Span>,
  pub readonly parts: List<Part>,
  pub readonly ramps: List<Ramp>,
}
  claim are_in_turn(@faces) and are_separate(@dips)
  claim @parts.size > 0 and tiles(@parts, @parts[0].span.from, @parts[@parts.size - 1].span.to)

pub fn Layout.new(profile: Profile, limits: Limits) -> Layout {
  claim tiles(result.parts, profile.span().from, profile.span().to)
  claim has_true_landings(result.parts, limits.min_landing) and has_whole_flats(result.parts)
  claim has_trim_landings(result.parts, profile.span(), limits.min_landing)
  claim every dip in result.dips { is_dip(dip, profile, limits.ramp_above) }
  claim rise_rule.covers_every_climb(result.ramps, result.parts, limits.min_landing)
  claim every ramp in result.ramps { is_rise_of(ramp.rise, profile, ramp.span) }

  // The parts follow the heights: a plain slope is all ramp, and any climb has a ramp in it.
  claim slope_rule.finds_every_slope(
    result.parts, profile.points, result.faces, result.dips, limits,
  )
  claim slope_rule.finds_every_climb(
    result.parts, profile.points, result.faces, result.dips, limits,
  )

  faces = find_faces(profile)
  dips = find_dips(profile, faces, limits)

  // The route is divided as it would be if its dips were filled in.
  faces_outside = faces.filter(face => dip_along(dips, face.span) is none)
  filled = profile.bridged(dips)
  parts = divide(filled, faces_outside, limits, dips: dips)
  proof slope_rule.filling_hides_no_climb(
    parts, profile.points, filled.points, faces, faces_outside, dips, limits,
  )
  proof slope_rule.filling_hides_no_slope(
    parts, profile.points, filled.points, faces, faces_outside, dips, limits,
  )
  ramps = find_ramps(profile, parts)
  proof rise_rule.follows_from_landings(ramps, parts, limits.min_landing)
  Layout { faces, dips, parts, ramps }
}

// From one end of a part to the other. A landing can end in a dip, which mustn't tilt it.
pub fn Layout.line_of(self, part: Part, profile: Profile) -> Line {
  Line { left: @filled_at(part.span.from, profile), right: @filled_at(part.span.to, profile) }
}

// A part's own slope from end to end, without the lips that are listed on it. Those in a dip have
// been filled in already, and one that's only partly on it counts for that share.
pub fn Layout.slope_of(self, part: Part, profile: Profile, limits: Limits) -> Int {
  lips = faces_along(@faces, part.span)
    .filter(face => face.is_listed(limits) and dip_along(@dips, face.span) is none)
  lifted = lips.sum(face => {
    shared = min(face.span.to, part.span.to) - max(face.span.from, part.span.from)
    face.height * shared / face.span.length()
  })

  line = @line_of(part, profile)
  Line { ..line, right: Point { ..line.right, height: line.right.height - lifted } }.slope()
}

fn Layout.filled_at(self, station: Int, profile: Profile) -> Point {
  dip = dip_along(@dips, Span { from: station, to: station }) else return profile.point_at(station)
  chord(profile, dip).point_at(station)
}

// Where two parts meet, this is the later one.
pub fn Layout.index_at(self, station: Int) -> Int {
  claim every i, part in @parts {
    if part.span.from <= station < part.span.to { result == i }
  }

  @parts.partition_point(part => part.span.from <= station) - 1
}

pub fn Layout.parts_along(self, span: Span) -> [Part] {
  claim every part in result { @parts.has(part) and part.span.overlaps(span) }
  claim every i in 1..result.size { result[i - 1].span.to == result[i].span.from }

  first = @parts.partition_point(part => part.span.to <= span.from)
  @parts[first..@parts.partition_point(part => part.span.from < span.to)]
}
