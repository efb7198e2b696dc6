// The findings, the parts and the marks, as they're listed.
import csv
import fields
import ./rules/findings { Finding, Kind }
import ./rules/landings { flat_at }
import ./rules/layout { Layout }
import ./rules/limits { Limits }
import ./rules/marks { Marks }
import ./rules/parts { Part, PartKind }
import ./rules/profile { Profile }
import ./rules/ramps { Ramp }
import ./units { System, Unit }

pub data FindingRow { number: Int, finding: Text, from: Int, to: Int, worst: Text, limit: Text }
pub FindingRow is fields.Fields

pub fn finding_rows(findings: [Finding], limits: Limits, system: System) -> List<FindingRow> {
  claim result.size == findings.size
  claim every i, row in result {
    row.number == i + 1 and row.from == findings[i].span.from and row.to == findings[i].span.to
  }

  List.filled_by(findings.size, i => {
    finding = findings[i]
    limit = limit_for(finding, limits)
    FindingRow {
      number: i + 1,
      finding: finding.kind.title,
      from: finding.span.from,
      to: finding.span.to,
      worst: system.reading(finding.kind, finding.worst, limit),
      limit: "{bound_for(finding.kind)} {system.unit_for(finding.kind).brief(limit)}",
    }
  })
}

fn limit_for(finding: Finding, limits: Limits) -> Int {
  match finding.kind {
    :steep_slope => limits.max_ramp_slope
    :steep_crossing => limits.max_crossing_slope
    :steep_street | :short_landing => finding.own_limit
    :tall_ramp => limits.max_rise
    :sloped_landing => limits.max_landing_slope
    :step | :lip => limits.max_lip
    :hollow => limits.max_gap
  }
}

fn bound_for(kind: Kind) -> Str {
  if kind == :short_landing { "at least" } else { "at most" }
}

// `ramp_rise` is the total for the ramp that the part belongs to.
pub data PartRow {
  kind: PartKind,
  from: Int,
  to: Int,
  length: Int,
  slope: Int?,
  rise: Int,
  ramp_rise: Int?,
}

pub PartRow is fields.Fields

pub fn part_rows(profile: Profile, layout: Layout, parts: [Part], ramps: [Ramp]) -> List<PartRow> {
  parts.map(part => {
    line = layout.line_of(part, profile)
    PartRow {
      kind: part.kind,
      from: part.span.from,
      to: part.span.to,
      length: line.run(),
      slope: if part.kind == :step { none } else { line.slope().abs() },
      rise: line.rise(),
      ramp_rise: ramps.first_where(ramp => ramp.span.covers(part.span))?.rise,
    }
  })
}

// The limit that a part's length must never be rounded across. Of two landings on one flat, each is
// just as long as its own.
pub fn length_limit(part: Part, layout: Layout, marks: Marks, limits: Limits) -> Int {
  index = layout.index_at(part.span.from)
  if flat_at(layout.parts, index, marks, limits) is some(flat) and flat.needed().has(part) {
    if flat.is_short() { flat.limit() } else { min(flat.limit(), part.span.length()) }
  } else {
    limits.min_landing
  }
}

pub data MarkRow { kind: PartKind, from: Int, to: Int, grade: Int?, limit: Int }
pub MarkRow is fields.Fields

pub fn mark_rows(marks: Marks, limits: Limits) -> List<MarkRow> {
  claim result.size == marks.all.size
  claim every i, row in result {
    mark = marks.all[i]
    row.from == mark.span.from and row.to == mark.span.to and row.limit == mark.limit(limits)
  }

  marks.all.map(mark => MarkRow {
    kind: mark.part_kind(),
    from: mark.span.from,
    to: mark.span.to,
    grade: mark.grade(),
    limit: mark.limit(limits),
  })
}

// Units have a column of their own, so that a spreadsheet takes the readings for numbers.
pub fn findings_csv(findings: [Finding], marks: Marks, limits: Limits, system: System) -> Text {
  var out = csv.Writer.for_programs(',')
  along = system.long.suffix.trim()
  out.write_row([
    "No.",
    "Finding",
    "Start ({along})",
    "End ({along})",
    "Worst reading",
    "Limit",
    "Unit",
  ])
  for i, finding in findings {
    (unit, limit) = (system.unit_for(finding.kind), limit_for(finding, limits))
    out.write_row([
      "{i + 1}",
      finding.kind.title,
      system.long.digits(finding.span.from, 3),
      system.long.digits(finding.span.to, 3),
      system.reading_digits(finding.kind, finding.worst, limit),
      unit.brief_digits(limit),
      unit.suffix.trim(),
    ])
  }

  for row in mark_rows(marks, limits) {
    out.write_row([
      "",
      "Marked: {row.kind.title.lower_ascii()}",
      system.long.digits(row.from, 3),
      system.long.digits(row.to, 3),
      "",
      Unit.percent.brief_digits(row.limit),
      Unit.percent.suffix,
    ])
  }

  out.take_text()
}
