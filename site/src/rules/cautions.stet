// What the heights can't settle. None of this changes a finding.
import ./geometry { Span, inch }
import ./limits { Limits }
import ./parts { Part }
import ./profile { Profile }

// The flats between two ramps that pass as landings, but may really be too short.
pub fn close_landings(profile: Profile, parts: [Part], limits: Limits) -> List<Span> {
  claim every last in 0..parts.size {
    every first in 0..last {
      flat = Span { from: parts[first + 1].span.from, to: parts[last - 1].span.to }
      if is_landing_between(parts, first, last) and has_little_to_spare(flat, profile, limits) {
        result.has(flat)
      }
    }
  }

  claim every flat in result { has_little_to_spare(flat, profile, limits) }

  []
}

// Whether two parts are ramps, and all that's between them is one flat that passes as a landing.
spec fn is_landing_between(parts: [Part], first: Int, last: Int) -> Bool {
  0 <= first
    and first + 1 < last < parts.size
    and parts[first].is_ramp()
    and parts[last].is_ramp()
    and every i in first + 1..last { parts[i].kind is :landing | :walkway }
}

spec fn has_little_to_spare(flat: Span, profile: Profile, limits: Limits) -> Bool {
  (points, spare) = (profile.points, flat.to - flat.from - limits.min_landing)
  any i in 1..points.size {
    flat.from <= points[i - 1].station
      and points[i].station <= flat.to
      and spare < 2 * (points[i].station - points[i - 1].station)
  }
}
