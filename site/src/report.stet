// The findings as they're listed.
import fields
import ./rules/findings { Finding, Kind }
import ./rules/limits { Limits }
import ./units { System }

pub data FindingRow { number: Int, finding: Text, from: Int, to: Int, worst: Text, limit: Text }
pub FindingRow is fields.Fields

pub fn finding_rows(findings: [Finding], limits: Limits, system: System) -> List<FindingRow> {
  List.filled_by(findings.size, i => {
    finding = findings[i]
    limit = limit_for(finding.kind, limits)
    FindingRow {
      number: i + 1,
      finding: finding.kind.title,
      from: finding.span.from,
      to: finding.span.to,
      worst: system.reading(finding.kind, finding.worst, limit),
      limit: "{bound_for(finding.kind)} {system.unit_for(finding.kind).brief(limit)}",
    }
  })
}

fn limit_for(kind: Kind, limits: Limits) -> Int {
  match kind {
    :steep_slope => limits.max_ramp_slope
    :tall_ramp => limits.max_rise
    :short_landing => limits.min_landing
    :sloped_landing => limits.max_landing_slope
    :step | :lip => limits.max_lip
    :hollow => limits.max_gap
  }
}

fn bound_for(kind: Kind) -> Str {
  if kind == :short_landing { "at least" } else { "at most" }
}
