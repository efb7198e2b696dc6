// The units that a file is opened in.
import test_tabs { BrowserTab, css, open_tab }
import ./rules/streets { graded }
import ./rules/surfaces { surface }
import ./steps { rows }
import ./units { Unit }

with test_tabs

// Ten feet of ramp at 12%, with level ground at each end.
fn steep_ramp(heading: Str, unit: Unit) -> Text {
  points = surface(graded([(10.0, 0.0), (10.0, 12.0), (10.0, 0.0)])).points
  lines = points.map(point => "{unit.digits(point.station, 6)},{unit.digits(point.height, 6)}")
  "{heading}\n{lines.join("\n")}"
}

fn pasted(text: Str) -> BrowserTab {
  tab = open_tab("/")
  tab.click("Open heights")
  tab.paste("Or paste the heights", text)
  tab
}

fn expect_steep_ramp(tab: BrowserTab) {
  steep: List<Text> = ["1 | Slope too steep | 9.92 ft | 20.00 ft | 12.00% | at most 8.33%"]
  tab.click("Inspect this route")
  expect rows(tab, "findings") == steep
  tab.reload()
  expect rows(tab, "findings") == steep
}

test "a heading that names one unit sets it, whatever else is in it or above it" {
  set_time_limit(120s)
  heading = each(
    "Station (ft),Elevation (ft) above M.S.L.",
    "Station (ft),Elevation (ft a.m.s.l.)",
    ",\ndistance_ft,height_ft",
  )
  expect_steep_ramp(pasted(steep_ramp(heading, :feet)))
}

test "under one that names none or several, the route can't be opened until the unit is chosen" {
  set_time_limit(120s)
  (heading, unit, field, question) = each(
    (
      "Station (ft),Elevation",
      Unit.feet,
      "Heights are in",
      "The heading of the heights names no unit.",
    ),
    (
      "Station (ft),Elevation (ft ±0.04 in)",
      :feet,
      "Heights are in",
      "The heading of the heights names several units.",
    ),
    (
      "Distance (m),Height (m ±1 mm)",
      :meters,
      "Heights are in",
      "The heading of the heights names several units.",
    ),
    (
      "Distance (in) from foot of ramp,Height (in)",
      :inches,
      "Distances are in",
      "The heading of the distances names several units.",
    ),
  )
  tab = pasted(steep_ramp(heading, unit))
  expect tab.is_disabled("Inspect this route")
  expect tab.texts(css(".open-route [role=alert]"))
    == ["{question} Choose the one that they're in."]
  tab.type(field, unit.name)
  expect_steep_ramp(tab)
}
