// The rule that a short flat never resets a ramp's rise, stated of the samples and the findings.
// None of this runs.
import ./findings { Finding }
import ./limits { Limits }
import ./parts { Part }
import ./profile { Profile }
import ./ramps { Ramp, is_rise_of }

// Whether two sloped parts have no flat between them that's as long as a landing.
spec fn is_one_climb(parts: [Part], first: Int, last: Int, min_landing: Int) -> Bool {
  parts[first].is_ramp() and parts[last].is_ramp() and every i in first..=last {
    parts[i].is_ramp()
      or parts[i].kind == :step
      or parts[i].span.to - parts[i].span.from < min_landing
  }
}

pub spec fn covers_every_climb(ramps: [Ramp], parts: [Part], min_landing: Int) -> Bool {
  every first in 0..parts.size {
    every last in first..parts.size {
      if is_one_climb(parts, first, last, min_landing) {
        any ramp in ramps {
          ramp.span.from <= parts[first].span.from and parts[last].span.to <= ramp.span.to
        }
      }
    }
  }
}

spec fn reports_rise(findings: [Finding], from: Int, to: Int, rise: Int) -> Bool {
  any finding in findings {
    finding.kind == :tall_ramp
      and finding.span.from <= from
      and to <= finding.span.to
      and finding.worst >= rise
  }
}

pub spec fn reports_tall_ramps(findings: [Finding], ramps: [Ramp], max_rise: Int) -> Bool {
  every ramp in ramps {
    if ramp.rise > max_rise {
      reports_rise(findings, ramp.span.from, ramp.span.to, ramp.rise)
    }
  }
}

// Any two samples of a stretch whose heights differ by more than the limit are in one finding.
spec fn reports_stretch(
  findings: [Finding],
  profile: Profile,
  from: Int,
  to: Int,
  max_rise: Int,
) -> Bool {
  every high in profile.points {
    every low in profile.points {
      rise = high.height - low.height
      if from <= high.station <= to and from <= low.station <= to and rise > max_rise {
        reports_rise(findings, from, to, rise)
      }
    }
  }
}

pub spec fn reports_every_climb(
  findings: [Finding],
  profile: Profile,
  parts: [Part],
  limits: Limits,
) -> Bool {
  every first in 0..parts.size {
    every last in first..parts.size {
      if is_one_climb(parts, first, last, limits.min_landing) {
        reports_stretch(
          findings,
          profile,
          parts[first].span.from,
          parts[last].span.to,
          limits.max_rise,
        )
      }
    }
  }
}

pub proof fn follows_from_ramps(
  findings: [Finding],
  profile: Profile,
  parts: [Part],
  ramps: [Ramp],
  limits: Limits,
) {
  require covers_every_climb(ramps, parts, limits.min_landing)
  require every ramp in ramps { is_rise_of(ramp.rise, profile, ramp.span) }
  require reports_tall_ramps(findings, ramps, limits.max_rise)
  claim reports_every_climb(findings, profile, parts, limits)
}
