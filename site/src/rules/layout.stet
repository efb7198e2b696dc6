import ./dips { dip_along, find_dips }
import ./faces { Face, find_faces }
import ./geometry { Span }
import ./limits { Limits }
import ./parts { Part, divide }
import ./profile { Profile }
import ./ramps { Ramp, find_ramps, is_rise_of }
import ./rise_rule

// What a route is made of. None of it depends on the straightedge.
pub data Layout { faces: List<Face>, parts: List<Part>, ramps: List<Ramp> }

pub fn Layout.new(profile: Profile, limits: Limits) -> Layout {
  claim rise_rule.covers_every_climb(result.ramps, result.parts, limits.min_landing)
  claim every ramp in result.ramps { is_rise_of(ramp.rise, profile, ramp.span) }

  faces = find_faces(profile)
  dips = find_dips(profile, faces, limits)

  // The route is divided as it would be if its dips were filled in.
  faces_outside = faces.filter(face => dip_along(dips, face.span) is none)
  parts = divide(profile.bridged(dips), faces_outside, limits)
  Layout { faces, parts, ramps: find_ramps(profile, parts) }
}

// Where two parts meet, this is the later one.
pub fn Layout.part_at(self, station: Int) -> Part {
  @parts[@parts.partition_point(part => part.span.from <= station) - 1]
}

pub fn Layout.parts_along(self, span: Span) -> [Part] {
  first = @parts.partition_point(part => part.span.to <= span.from)
  @parts[first..@parts.partition_point(part => part.span.from < span.to)]
}
