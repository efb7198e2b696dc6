import ./findings { Kind }
import ./geometry { Span, one_in_one }
import ./layout { Layout, chord }
import ./limits { Limits }
import ./profile { Profile }
import ./reading { Reading }

// A reading can be over its limit just because the straightedge is propped on a lip or a step that
// has a finding of its own, or spans the foot of a ramp, which even a perfect ramp has.
pub type Outcome = within | over | across_face | across_foot

// `kind` is the finding that it makes if it's over.
pub data Verdict { kind: Kind, limit: Int, outcome: Outcome }

pub fn judge_slope(reading: Reading, layout: Layout, limits: Limits) -> Verdict {
  part = layout.part_at(reading.edge.span.from)
  (kind, limit) = if part.kind == :landing and part.span.covers(reading.edge.span) {
    (Kind.sloped_landing, limits.max_landing_slope)
  } else {
    (Kind.steep_slope, limits.max_ramp_slope)
  }

  excess = reading.slope.abs() - limit
  if excess <= 0 { return Verdict { kind, limit, outcome: :within } }

  propped = height_of_faces(reading.support, layout, limits)
  is_explained = excess * reading.support.length() <= propped * one_in_one
  Verdict { kind, limit, outcome: if is_explained { :across_face } else { :over } }
}

pub fn judge_gap(reading: Reading, profile: Profile, layout: Layout, limits: Limits) -> Verdict {
  verdict = Verdict { kind: :hollow, limit: limits.max_gap, outcome: :within }
  excess = reading.gap - limits.max_gap
  if excess <= 0 { return verdict }

  propped = height_of_faces(reading.support, layout, limits)
  if excess <= propped { return Verdict { ..verdict, outcome: :across_face } }

  is_explained = excess <= propped + gap_of_feet(reading.support, profile, layout)
  Verdict { ..verdict, outcome: if is_explained { :across_foot } else { :over } }
}

// The net height of the failing faces in a span. The two sides of a pothole cancel, so a pothole is
// still a hollow.
fn height_of_faces(span: Span, layout: Layout, limits: Limits) -> Int {
  failing =
    layout.faces.filter(face => face.span.overlaps(span) and face.height.abs() > limits.max_lip)
  failing.sum(face => face.height).abs()
}

// The gap that there would be across a span if each of its parts were perfectly straight.
fn gap_of_feet(span: Span, profile: Profile, layout: Layout) -> Int {
  parts = layout.parts.filter(part => part.span.overlaps(span))

  // A hollow that's deep enough has ramps for sides, and they don't excuse it.
  if parts.any(part => part.kind == :ramp_down) and parts.any(part => part.kind == :ramp_up) {
    return 0
  }

  var gap = 0
  for i in 1..parts.size {
    (before, after) = (parts[i - 1], parts[i])
    is_foot = before.kind == :ramp_down or after.kind == :ramp_up
    if not is_foot or before.kind == :step or after.kind == :step { continue }

    bend = chord(profile, after.span).slope() - chord(profile, before.span).slope()
    (behind, ahead) = (after.span.from - span.from, span.to - after.span.from)
    gap += behind * ahead / span.length() * max(bend, 0) / one_in_one
  }

  gap
}
