import ./rules/answers { found }
import ./rules/layout { Layout }
import ./rules/limits { Limits }
import ./rules/marking { Entry, enter }

fn faults(example: Example) -> Text {
  findings = found(example.profile(), all: example.marks().all)
  findings.sorted_by(finding => finding.span.from).map(finding => finding.kind.name).join(" ")
}

test "each example has the faults that were built into it, and no others" {
  expect faults(:library) == "hollow lip tall_ramp short_landing steep_slope sloped_landing step"
  expect faults(:sidewalk) == "steep_slope lip lip hollow hollow steep_slope short_landing"
  expect faults(:rebuilt) == ""
  expect faults(:block) == "lip steep_street"
}

test "the block's marks are where they'd go if they were entered" {
  ground = Example.block.profile()
  divided = Layout(ground, Limits {})
  var entered = Marks()
  for mark in Example.block.marks().all {
    entry = Entry { from: mark.span.from, to: mark.span.to, grade: mark.grade() }
    entered = enter(entered, entry, ground, divided.parts)
  }

  expect entered.all.size == 3 and entered == Example.block.marks()
}
