import ./rules/inspection { inspect }
import ./rules/limits { Limits }
import ./rules/reading { read_all }

fn faults(example: Example) -> Text {
  (ground, entered) = (example.profile(), Limits {})
  found = inspect(ground, read_all(ground, entered.straightedge), entered).findings
  found.sorted_by(finding => finding.span.from).map(finding => finding.kind.name).join(" ")
}

test "each example has the faults that were built into it, and no others" {
  expect faults(:library) == "hollow lip tall_ramp short_landing steep_slope sloped_landing step"
  expect faults(:sidewalk) == "steep_slope lip lip hollow hollow steep_slope short_landing"
  expect faults(:rebuilt) == ""
}
