import ./failure_proofs
import ./failure_rule {
  gives_ends_of, gives_ground_of, gives_limit_missed, gives_worst_of, has_neighbors_joined,
  is_all_listed,
}
import ./failures { Evidence }
import ./findings { Finding, are_apart, merge }
import ./landing_rule
import ./landings { Landings, held_parts }
import ./layout { Layout }
import ./limits { Limits }
import ./marks { Marks }
import ./parts { has_true_landings, has_whole_flats }
import ./profile { Profile }
import ./ramps { Ramp, find_ramps }
import ./reading { Reading }
import ./rise_rule
import ./rises { counted_ramps, leveled }

// `ramps` are the layout's, with marked ground counted as level, and joined across any flat that
// misses a curb ramp's limit.
pub data Inspection {
  layout: Layout,
  landings: Landings,
  ramps: List<Ramp>,
  findings: List<Finding>,
}

// `readings` has one for each sample, in order.
pub fn inspect(
  profile: Profile,
  readings: [Reading],
  limits: Limits,
  marks: Marks = Marks(),
) -> Inspection {
  require readings.size == profile.points.size
  require limits.min_landing > 0 and limits.min_curb_landing > 0 and limits.max_rise >= 0
  spec evidence = Evidence {
    profile,
    readings,
    layout: result.layout,
    landings: result.landings,
    ramps: result.ramps,
    marks,
    limits,
  }

  spec counted = leveled(profile, marks)
  spec held = held_parts(result.layout.parts, marks, limits)
  claim result.layout == Layout(profile, limits)
  claim result.landings == Landings(result.layout, marks, limits)
  claim result.ramps
    == counted_ramps(held_ramps(profile, result.layout, marks, limits), counted, marks)

  // Every failure is inside a finding, and those that touch or are neighbors are inside the same.
  claim is_all_listed(evidence, result.findings)
  claim are_apart(result.findings) and has_neighbors_joined(evidence, result.findings)

  // A finding's start, end, worst reading and ground all come from its failures.
  claim every finding in result.findings {
    gives_ends_of(evidence, finding)
      and gives_worst_of(evidence, finding)
      and gives_ground_of(evidence, finding)
  }

  // A landing that's too short gives the limit of its flat, and falls short of that.
  claim every finding in result.findings {
    finding.kind != :short_landing
      or gives_limit_missed(finding, result.layout.parts, marks, limits)
  }

  // Where no mark bears on a flat, its landings are the ones that the heights gave it.
  claim landing_rule.keeps_unmarked_landings(
    result.landings.all, result.layout.parts, marks, limits,
  )

  // However many short flats and marks break up a climb, it's reported if it rises too far.
  claim rise_rule.reports_every_climb(result.findings, counted, marks, result.layout.parts, limits)
  claim rise_rule.reports_every_climb(result.findings, counted, marks, held, limits)
  claim rise_rule.reports_every_rise(
    result.findings, profile, counted, marks, result.layout.faces, result.layout.dips, limits,
  )

  layout = Layout(profile, limits)
  landings = Landings(layout, marks, limits)
  proof landing_rule.needs_the_unmarked_landings(
    landings.all,
    layout.parts,
    profile.span(),
    marks,
    limits,
  )
  uncounted = held_ramps(profile, layout, marks, limits)
  ramps = counted_ramps(uncounted, leveled(profile, marks), marks)
  found = Evidence { profile, readings, layout, landings, ramps, marks, limits }
  failures = found.failures()
  findings = merge(failures)
  proof failure_proofs.follows_from_merging(found, failures, findings)
  prove every finding in findings { gives_ends_of(found, finding) } by {
    failure_proofs.ends_follow(found, findings, finding)
  }

  proof rise_rule.follows_from_ramps(
    findings, profile, counted, marks, layout.parts, uncounted, ramps, limits,
  )
  proof rise_rule.follows_from_ramps(
    findings,
    profile,
    counted,
    marks,
    held_parts(layout.parts, marks, limits),
    uncounted,
    ramps,
    limits,
  )
  proof rise_rule.follows_from_slopes(findings, profile, counted, marks, layout, limits)
  Inspection { layout, landings, ramps, findings }
}

// A flat that's too short to be a landing never resets a rise, whichever limit it misses.
fn held_ramps(profile: Profile, layout: Layout, marks: Marks, limits: Limits) -> List<Ramp> {
  proved require has_true_landings(layout.parts, limits.min_landing)
    and has_whole_flats(layout.parts)
  proved require rise_rule.covers_every_climb(layout.ramps, layout.parts, limits.min_landing)
  claim if limits.min_curb_landing <= limits.min_landing { result == layout.ramps }
  claim rise_rule.covers_every_climb(result, layout.parts, limits.min_landing)
  claim rise_rule.covers_every_climb(
    result,
    held_parts(layout.parts, marks, limits),
    limits.min_landing,
  )

  held = held_parts(layout.parts, marks, limits)
  if held == layout.parts { return layout.ramps }

  ramps = find_ramps(profile, held)
  proof rise_rule.follows_from_landings(ramps, held, limits.min_landing)
  ramps
}
