// Makes a mark of what the inspector enters, or says why it can't.
import ./geometry { Span, inch }
import ./marks { Mark, MarkKind, Marks, StreetGrade }
import ./parts { Part }
import ./profile { Profile }

// An end goes to the end of a ramp that's this near.
const reach = 6 * inch

// An end may be typed this far outside the route.
const leeway = inch

// A mark as it was typed. `grade` is none for a crossing.
pub data Entry { from: Int, to: Int, grade: Int? = none }

pub type Refusal = bad_grade | outside | backward | overlaps(Mark)

// `replacing` is the mark that's being edited.
pub fn enter(
  marks: Marks,
  entry: Entry,
  profile: Profile,
  parts: [Part],
  replacing: Mark? = none,
) -> Marks {
  spec route = profile.span()
  spec wanted = placed(entry, profile, parts, replacing)
  claim succeeds
    == (0 <= (entry.grade else 0) <= 3000
      and (every end in [entry.from, entry.to] { route.from - inch <= end <= route.to + inch })
      and wanted.from < wanted.to
      and every other in marks.all { replacing == other or not other.span.overlaps(wanted) })
  claim if succeeds {
    any mark in result.all { mark.span == wanted and mark.grade() == entry.grade }
  }

  // No other mark is lost or made up.
  claim if succeeds {
    every other: Mark {
      other.span == wanted or result.all.has(other) == (marks.all.has(other) and replacing != other)
    }
  }

  kind = match entry.grade {
    some(grade) => MarkKind.street(StreetGrade.of(grade) else fail Refusal.bad_grade)
    none => MarkKind.crossing
  }

  bounds = Span { from: profile.span().from - leeway, to: profile.span().to + leeway }
  if not bounds.has(entry.from) or not bounds.has(entry.to) { fail Refusal.outside }

  span = placed(entry, profile, parts, replacing)
  if span.to <= span.from { fail Refusal.backward }

  others = if replacing is some(edited) { marks.without(edited) } else { marks }
  others.with_mark(Mark { kind, span }) catch overlap { fail Refusal.overlaps(overlap.other) }
}

// An end that wasn't changed stays where it is, even if a new limit has put a ramp's end near it.
fn placed(entry: Entry, profile: Profile, parts: [Part], replacing: Mark?) -> Span {
  var span = Span { from: entry.from, to: entry.to }
  if replacing?.span.from != entry.from { span.from = moved(entry.from, profile, parts) }
  if replacing?.span.to != entry.to { span.to = moved(entry.to, profile, parts) }
  span
}

// Where an end goes when it's entered.
fn moved(end: Int, profile: Profile, parts: [Part]) -> Int {
  claim if any near: Int { is_ramp_end(near, parts) and (near - end).abs() <= 6 * inch } {
    is_ramp_end(result, parts) and every other: Int {
      if is_ramp_end(other, parts) { is_nearer(result, other, end) }
    }
  } else {
    profile.has_sample_at(result)
      and every point in profile.points { is_nearer(result, point.station, end) }
  }

  ramp_ends = parts.filter(part => part.is_ramp()).flat_map(part => [part.span.from, part.span.to])
  nearest = ramp_ends.min_by(station => ((station - end).abs(), station))
  if nearest is some(station) and (station - end).abs() <= reach { return station }
  profile.points[profile.nearest_sample(end)].station
}

spec fn is_ramp_end(station: Int, parts: [Part]) -> Bool {
  any part in parts {
    part.is_ramp() and (station == part.span.from or station == part.span.to)
  }
}

// The earlier wins a tie.
spec fn is_nearer(station: Int, other: Int, end: Int) -> Bool {
  (station - end).abs() < (other - end).abs()
    or ((station - end).abs() == (other - end).abs() and station <= other)
}
