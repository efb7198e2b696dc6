import ./clearance
import ./geometry { Line, Point, Span }
import ./profile { Profile }

// A straightedge at rest. Its underside goes through the two points that hold it up.
pub type Straightedge { pub readonly span: Span, pub readonly underside: Line }
  claim @span.from < @span.to

// Where a straightedge lies when its middle is over a sample. It never hangs off the route, since
// nothing is known of the ground there.
pub fn span_over(profile: Profile, sample: Int, length: Int) -> Span {
  require length > 0
  claim profile.span().covers(result) and result.has(profile.points[sample].station)
  claim result.length() == min(length, profile.span().length())
  claim is_centered(result, profile.points[sample].station, profile.span())

  route = profile.span()
  reach = min(length, route.length())
  from = (profile.points[sample].station - reach / 2).clamp(route.from, route.to - reach)
  Span { from, to: from + reach }
}

// Whether a span's middle is at a station, or as near to it as the end of the route allows.
pub spec fn is_centered(span: Span, station: Int, route: Span) -> Bool {
  middle = span.from + (span.to - span.from) / 2
  (middle >= station or span.to == route.to) and (middle <= station or span.from == route.from)
}

pub fn set_down(profile: Profile, span: Span) -> Straightedge {
  require span.from < span.to and profile.span().covers(span)
  claim result.span == span

  // It never passes through the surface, at a sample or anywhere between two.
  claim clearance.clears_surface(result.underside, profile, span)

  // It doesn't float or tip either: the surface holds it up on each side of its middle.
  claim clearance.is_on_surface(result.underside.left, profile)
  claim clearance.is_on_surface(result.underside.right, profile)
  claim span.from <= result.underside.left.station <= span.middle()
  claim span.middle() <= result.underside.right.station <= span.to

  ground = profile.outline(span)
  var underside = settle(ground, span.middle())

  // If it's balanced right on a peak it can rock either way, and the steeper way counts.
  if underside.left.station == span.middle() and span.from < span.middle() {
    rocked_back = settle(ground, span.middle() - 1)
    if rocked_back.is_steeper(underside) { underside = rocked_back }
  }

  proof clearance.outline_decides(profile, span, ground, profile.piece_at(span.from), underside)
  Straightedge { span, underside }
}

// Starts from the two ends, and moves a support to any point that pokes through, until none does.
// Each move lifts the line at the balance point or turns it forward about that point, so this ends.
fn settle(ground: [Point], balance: Int) -> Line {
  require ground.size >= 2 and ground[0].station <= balance < ground[ground.size - 1].station
  claim every point in ground { clearance.clears_point(result, point) }
  claim ground.has(result.left) and ground.has(result.right)
  claim result.left.station <= balance < result.right.station

  var line = Line { left: ground[0], right: ground[ground.size - 1] }
  loop {
    point = highest_above(line, ground) else return line
    line = if point.station <= balance {
      Line { left: point, right: line.right }
    } else {
      Line { left: line.left, right: point }
    }
  }
}

fn highest_above(line: Line, ground: [Point]) -> Point? {
  claim if result is some(point) { ground.has(point) }
  claim if result is none {
    every point in ground { clearance.clears_point(line, point) }
  }

  var highest: Point? = none, least = 0
  for point in ground {
    room = line.scaled_clearance(point)
    if room < least { (highest, least) = (point, room) }
  }

  highest
}
