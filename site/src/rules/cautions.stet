// What the heights can't settle. None of this changes a finding.
import ./faces { smallest_face, smallest_uneven_face }
import ./geometry { Span, inch }
import ./landing_rule { is_needed }
import ./landings { needed_landings }
import ./limits { Limits }
import ./marks { Marks }
import ./parts { Part }
import ./profile { Profile }
import ./scatter { is_uneven_along }

// On uneven heights, a flat can read too long by nearly this much.
const uneven_margin = 4 * inch

// The close landings that are needed, even if they're inside a mark.
pub fn cautioned_landings(
  profile: Profile,
  parts: [Part],
  marks: Marks,
  limits: Limits,
) -> List<Span> {
  claim every flat: Span {
    result.has(flat)
      == (close_landings(profile, parts, limits).has(flat) and any landing: Part {
        is_needed(landing, parts, marks, limits) and flat.covers(landing.span)
      })
  }

  needed = needed_landings(parts, marks, limits)
  close_landings(profile, parts, limits)
    .filter(flat => needed.any(landing => flat.covers(landing.span)))
}

// The flats between two ramps that pass as landings, but may really be too short.
fn close_landings(profile: Profile, parts: [Part], limits: Limits) -> List<Span> {
  claim every last in 0..parts.size {
    every first in 0..last {
      if is_landing_between(parts, first, last) {
        flat = Span { from: parts[first + 1].span.from, to: parts[last - 1].span.to }
        result.has(flat) or not has_little_to_spare(flat, profile, limits)
      }
    }
  }

  claim every flat in result { has_little_to_spare(flat, profile, limits) }

  var close = List<Span>(), last_ramp: Int? = none
  for i, part in parts {
    invariant if last_ramp is some(before) { 0 <= before < i and parts[before].is_ramp() }
    invariant every k in (last_ramp else -1) + 1..i { not parts[k].is_ramp() }

    if not part.is_ramp() { continue }
    if last_ramp is some(before) {
      // Steps can leave several, and one that's surely long enough resets the rise by itself.
      flats = long_flats(parts[before + 1..i])
      if flats.all(flat => is_close(flat, profile, limits)) { close.append(flats) }
    }

    last_ramp = i
  }

  close
}

// Each flat that isn't too short, with any walkway that's between its landings.
fn long_flats(parts: [Part]) -> List<Span> {
  claim if parts.size > 0 and every part in parts { part.kind is :landing | :walkway } {
    result == [Span { from: parts[0].span.from, to: parts[parts.size - 1].span.to }]
  }

  var flats = List<Span>()
  for i, part in parts {
    if part.kind is not :landing | :walkway { continue }
    if i > 0 and parts[i - 1].kind is :landing | :walkway {
      flats[flats.size - 1].to = part.span.to
    } else {
      flats.push(part.span)
    }
  }

  flats
}

fn is_close(flat: Span, profile: Profile, limits: Limits) -> Bool {
  claim result == has_little_to_spare(flat, profile, limits)

  spare = flat.length() - limits.min_landing
  spare < 2 * profile.widest_spacing(flat)
    or (spare < uneven_margin and is_uneven_along(profile, flat))
}

// Whether two parts are ramps, and all that's between them is one flat that passes as a landing.
spec fn is_landing_between(parts: [Part], first: Int, last: Int) -> Bool {
  0 <= first
    and first + 1 < last < parts.size
    and parts[first].is_ramp()
    and parts[last].is_ramp()
    and every i in first + 1..last { parts[i].kind is :landing | :walkway }
}

spec fn has_little_to_spare(flat: Span, profile: Profile, limits: Limits) -> Bool {
  (points, spare) = (profile.points, flat.to - flat.from - limits.min_landing)
  (spare < 4 * inch and is_uneven_along(profile, flat)) or spare < 0 or any i in 1..points.size {
    flat.from <= points[i - 1].station
      and points[i].station <= flat.to
      and spare < 2 * (points[i].station - points[i - 1].station)
  }
}

// What may hide a lip that's over the limit: the surface's texture, or uneven heights.
pub type LipDoubt = texture | uneven

pub fn lip_doubt(profile: Profile, max_lip: Int) -> LipDoubt? {
  if max_lip < smallest_uneven_face and is_uneven_along(profile, profile.span()) { return :uneven }
  if max_lip < smallest_face { :texture } else { none }
}
