import ./rules/inspection { inspect }
import ./rules/layout { Layout }
import ./rules/limits { Limits }
import ./rules/marking { Entry, enter }
import ./rules/reading { read_all }

fn faults(example: Example) -> Text {
  (ground, entered) = (example.profile(), Limits {})
  found = inspect(
    ground,
    read_all(ground, entered.straightedge),
    entered,
    marks: example.marks(),
  ).findings
  found.sorted_by(finding => finding.span.from).map(finding => finding.kind.name).join(" ")
}

test "each example has the faults that were built into it, and no others" {
  expect faults(:library) == "hollow lip tall_ramp short_landing steep_slope sloped_landing step"
  expect faults(:sidewalk) == "steep_slope lip lip hollow hollow steep_slope short_landing"
  expect faults(:rebuilt) == ""
  expect faults(:block) == "lip steep_street"
}

test "the block's marks are where they'd go if they were entered" {
  ground = Example.block.profile()
  divided = Layout(ground, Limits {})
  var entered = Marks()
  for mark in Example.block.marks().all {
    entry = Entry { from: mark.span.from, to: mark.span.to, grade: mark.grade() }
    entered = enter(entered, entry, ground, divided.parts)
  }

  expect entered.all.size == 3 and entered == Example.block.marks()
}
