// What the heights can't settle. None of this changes a finding.
import ./faces { smallest_face, smallest_uneven_face }
import ./geometry { Span, inch }
import ./landing_rule { is_flat_of }
import ./landings { Flat, flats_along }
import ./limits { Limits }
import ./marks { Marks }
import ./parts { Part }
import ./profile { Profile }
import ./scatter { is_uneven_along }

// On uneven heights, a flat can read too long by nearly this much.
const uneven_margin = 4 * inch

// The flats between two ramps that pass as needed landings, even inside a mark, but may really be
// too short.
pub fn cautioned_landings(
  profile: Profile,
  parts: [Part],
  marks: Marks,
  limits: Limits,
) -> List<Span> {
  claim every flat: Flat {
    if is_flat_of(flat, parts, marks, limits) and is_between_ramps(flat, parts) {
      result.has(flat.span) or not barely_passes(flat, profile)
    }
  }

  claim every span in result {
    any flat: Flat {
      is_flat_of(flat, parts, marks, limits) and flat.span == span and barely_passes(flat, profile)
    }
  }

  var close = List<Span>(), last_ramp: Int? = none
  for i, part in parts {
    invariant if last_ramp is some(before) { 0 <= before < i and parts[before].is_ramp() }
    invariant every k in (last_ramp else -1) + 1..i { not parts[k].is_ramp() }

    if not part.is_ramp() { continue }
    if last_ramp is some(before) {
      close.append(close_among(flats_along(parts, before + 1, i, marks, limits), profile, limits))
    }

    last_ramp = i
  }

  close
}

// Steps can leave several flats between two ramps, and none is in doubt if one surely resets the
// rise by itself. Meeting just a curb ramp's limit doesn't do that.
fn close_among(flats: [Flat], profile: Profile, limits: Limits) -> List<Span> {
  if flats.any(flat => not is_close(flat.span, max(flat.limit(), limits.min_landing), profile)) {
    return []
  }

  passing = flats.filter(flat => flat.limit() > 0 and not flat.is_short())
  passing.filter(flat => is_close(flat.span, flat.limit(), profile)).map(flat => flat.span)
}

fn is_close(flat: Span, limit: Int, profile: Profile) -> Bool {
  claim result == has_little_to_spare(flat, limit, profile)

  spare = flat.length() - limit
  spare < 2 * profile.widest_spacing(flat)
    or (spare < uneven_margin and is_uneven_along(profile, flat))
}

spec fn is_between_ramps(flat: Flat, parts: [Part]) -> Bool {
  0 < flat.first <= flat.last < parts.size - 1
    and parts[flat.first - 1].is_ramp()
    and parts[flat.last + 1].is_ramp()
}

// Whether a flat needs a landing, and only just meets the limit that it's held to.
spec fn barely_passes(flat: Flat, profile: Profile) -> Bool {
  limit = max(flat.at_start, flat.at_end)
  0 < limit <= flat.span.to - flat.span.from and has_little_to_spare(flat.span, limit, profile)
}

spec fn has_little_to_spare(flat: Span, limit: Int, profile: Profile) -> Bool {
  (points, spare) = (profile.points, flat.to - flat.from - limit)
  (spare < 4 * inch and is_uneven_along(profile, flat)) or spare < 0 or any i in 1..points.size {
    flat.from <= points[i - 1].station
      and points[i].station <= flat.to
      and spare < 2 * (points[i].station - points[i - 1].station)
  }
}

// What may hide a lip that's over the limit: the surface's texture, or uneven heights.
pub type LipDoubt = texture | uneven

pub fn lip_doubt(profile: Profile, max_lip: Int) -> LipDoubt? {
  if max_lip < smallest_uneven_face and is_uneven_along(profile, profile.span()) { return :uneven }
  if max_lip < smallest_face { :texture } else { none }
}
