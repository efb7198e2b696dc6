import ./geometry { Span }
import ./parts { Part }
import ./profile { Profile }

// Everything from one landing to the next, however many flats and steps break it up. `first` and
// `last` are the positions of its outermost sloped parts.
pub data Ramp { first: Int, last: Int, span: Span, rise: Int }

pub spec fn is_rise_of(rise: Int, profile: Profile, span: Span) -> Bool {
  points = profile.points
  (every a in points {
    every b in points {
      if span.has(a.station) and span.has(b.station) { a.height - b.height <= rise }
    }
  })
    and (any a in points {
      any b in points {
        span.has(a.station) and span.has(b.station) and a.height - b.height == rise
      }
    })
}

pub spec fn ends_only_at_landings(ramps: [Ramp], parts: [Part]) -> Bool {
  every i in 0..parts.size {
    every j in i..parts.size {
      if parts[i].is_ramp() and parts[j].is_ramp() and has_no_landing(parts, i, j) {
        any ramp in ramps { ramp.first <= i and j <= ramp.last }
      }
    }
  }
}

pub fn find_ramps(profile: Profile, parts: [Part]) -> List<Ramp> {
  // Only a landing ends a ramp.
  claim ends_only_at_landings(result, parts)

  // And a landing always does.
  claim every ramp in result { has_no_landing(parts, ramp.first, ramp.last) }
  claim every ramp in result {
    ramp.span.from == parts[ramp.first].span.from
      and ramp.span.to == parts[ramp.last].span.to
      and is_rise_of(ramp.rise, profile, ramp.span)
  }

  var ramps = List<Ramp>(), done = 0
  for first, part in parts {
    invariant every i in 0..max(first, done) {
      every j in i..parts.size {
        if parts[i].is_ramp() and parts[j].is_ramp() and has_no_landing(parts, i, j) {
          any ramp in ramps { ramp.first <= i and j <= ramp.last }
        }
      }
    }

    if first < done or not part.is_ramp() { continue }
    last = last_slope_before_landing(parts, first)
    span = Span { from: part.span.from, to: parts[last].span.to }
    ramps.push(Ramp { first, last, span, rise: rise_within(profile, span) })
    done = last + 1
  }

  ramps
}

spec fn has_no_landing(parts: [Part], first: Int, last: Int) -> Bool {
  0 <= first <= last < parts.size and every i in first..=last { parts[i].kind != :landing }
}

fn last_slope_before_landing(parts: [Part], first: Int) -> Int {
  require 0 <= first < parts.size and parts[first].is_ramp()
  claim has_no_landing(parts, first, result)
  claim every j in result + 1..parts.size {
    if parts[j].is_ramp() { not has_no_landing(parts, result, j) }
  }

  var last = first
  for i in first..parts.size {
    if parts[i].kind == :landing { break }
    if parts[i].is_ramp() { last = i }
  }

  last
}

// From the lowest sample to the highest.
pub fn rise_within(profile: Profile, span: Span) -> Int {
  claim is_rise_of(result, profile, span)

  samples = profile.samples_along(span).filter(point => span.has(point.station))
  lowest = samples.min_by(point => point.height) else panic("a ramp starts at a sample")
  highest = samples.max_by(point => point.height) else panic("a ramp starts at a sample")
  highest.height - lowest.height
}
