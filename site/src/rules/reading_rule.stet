// What a reading has to be, stated of the surface and the straightedge's underside. None of this
// runs.
import ./clearance { clears_surface, is_on_surface }
import ./geometry { Line, Point, Span }
import ./profile { Profile }
import ./reading { Reading }
import ./straightedge { Straightedge, is_centered }

// The outline has every sample under the straightedge, and the surface at each of its ends.
pub spec fn is_reading_at(reading: Reading, profile: Profile, sample: Int, length: Int) -> Bool {
  if not lies_over(reading.edge, profile, sample, length) { return false }
  ground = profile.outline(reading.edge.span)
  reading.edge.underside.reads(reading.slope)
    and gives_support(reading, ground)
    and gives_gap(reading, ground)
    and gives_hollow(reading, ground)
    and gives_overhang(reading, ground)
}

// The straightedge has the right length, is over the sample, and rests on the surface there.
spec fn lies_over(edge: Straightedge, profile: Profile, sample: Int, length: Int) -> Bool {
  (span, line, route) = (edge.span, edge.underside, profile.span())
  0 <= sample < profile.points.size
    and span.from < span.to
    and route.covers(span)
    and span.to - span.from == min(length, route.to - route.from)
    and is_centered(span, profile.points[sample].station, route)
    and clears_surface(line, profile, span)
    and is_on_surface(line.left, profile)
    and is_on_surface(line.right, profile)
    and line.left.station <= span.from + (span.to - span.from) / 2 <= line.right.station
}

// It touches whatever is within two micrometers of it.
spec fn touches(line: Line, point: Point) -> Bool { line.room_over(point) <= 2 }

spec fn touches_both_ends(line: Line, ground: [Point], span: Span) -> Bool {
  (any point in ground { point.station == span.from and touches(line, point) })
    and (any point in ground { point.station == span.to and touches(line, point) })
}

// The support runs from the first point that the straightedge touches to the last.
pub spec fn gives_support(reading: Reading, ground: [Point]) -> Bool {
  line = reading.edge.underside
  touches_both_ends(line, ground, reading.support) and every point in ground {
    if touches(line, point) { reading.support.has(point.station) }
  }
}

// The gap is really there, and no point within the support has more room over it.
pub spec fn gives_gap(reading: Reading, ground: [Point]) -> Bool {
  line = reading.edge.underside
  ground.has(reading.deepest)
    and reading.support.has(reading.deepest.station)
    and reading.gap == line.room_over(reading.deepest)
    and every point in ground {
      if reading.support.has(point.station) { line.room_over(point) <= reading.gap }
    }
}

// The hollow runs from rim to rim, around that gap.
pub spec fn gives_hollow(reading: Reading, ground: [Point]) -> Bool {
  (line, hollow) = (reading.edge.underside, reading.hollow)
  hollow.has(reading.deepest.station)
    and touches_both_ends(line, ground, hollow)
    and every point in ground {
      if hollow.from < point.station < hollow.to { not touches(line, point) }
    }
}

// The overhang is the most room over any point beyond the support.
pub spec fn gives_overhang(reading: Reading, ground: [Point]) -> Bool {
  (line, support) = (reading.edge.underside, reading.support)
  (every point in ground {
    support.has(point.station) or line.room_over(point) <= reading.overhang
  })
    and (reading.overhang == 0 or any point in ground {
      not support.has(point.station) and line.room_over(point) == reading.overhang
    })
}
