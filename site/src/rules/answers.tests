// What the rules make of a route, in each form that the tests compare. Fixed routes come from
// surfaces.tests, drawn ones from lots.tests, and marked ones from streets.tests.
import ../report { finding_rows }
import ../units { Unit }
import ./findings { Finding, Kind }
import ./geometry { Span, inch }
import ./inspection { Inspection, inspect }
import ./layout { Layout }
import ./limits { Limits }
import ./marks { Mark }
import ./naming { named_parts }
import ./profile { Profile }
import ./reading { read_all }
import ./streets { marks_of }
import ./surfaces { surface }

pub fn inspected(ground: Profile, all: [Mark] = [], entered: Limits = Limits {}) -> Inspection {
  inspect(ground, read_all(ground, entered.straightedge), entered, marks: marks_of(all))
}

pub fn found(ground: Profile, all: [Mark] = [], entered: Limits = Limits {}) -> List<Finding> {
  inspected(ground, all: all, entered: entered).findings
}

// Each finding's kind, span and worst reading.
pub fn cited(ground: Profile, entered: Limits = Limits {}) -> List<(Kind, Span, Int)> {
  found(ground, entered: entered).map(citation)
}

pub fn citation(finding: Finding) -> (Kind, Span, Int) {
  (finding.kind, finding.span, finding.worst)
}

// The findings, in the order and the words of the page's list.
pub fn listed(corners: [(F64, F64)], all: [Mark], entered: Limits = Limits {}) -> List<Text> {
  findings = found(surface(corners), all: all, entered: entered)
  finding_rows(findings.sorted_by(one => one.span.from), entered, :customary).map(row => {
    (from, to) = (Unit.feet.digits(row.from, 2), Unit.feet.digits(row.to, 2))
    "{row.finding}, {from} to {to}, {row.worst}, {row.limit}"
  })
}

// Each part of the page's list, and where it ends, in feet and inches.
pub fn described(corners: [(F64, F64)], all: [Mark], entered: Limits = Limits {}) -> Text {
  named = named_parts(Layout(surface(corners), entered).parts, marks_of(all), entered)
  named
    .map(part => {
      (whole, left) = (part.span.to / inch / 12, part.span.to / inch % 12)
      if left == 0 { "{part.kind.name} {whole}" } else { "{part.kind.name} {whole}'{left}" }
    })
    .join(", ")
}

// Each part of an unmarked route, and where it starts, in inches.
pub fn starts(ground: Profile) -> Text {
  parts = Layout(ground, Limits {}).parts
  parts.map(part => "{part.kind.name} {part.span.from / inch}").join(", ")
}

pub fn kinds_of_parts(report: Inspection) -> Text {
  report.layout.parts.map(part => part.kind.name).join(" ")
}
