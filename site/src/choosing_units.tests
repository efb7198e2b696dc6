// The units that a file is opened in.
import json
import test_tabs { BrowserTab, css, open_tab }
import ./rules/streets { graded }
import ./rules/surfaces { surface }
import ./source { Source, Upload }
import ./steps { route_heading, rows }
import ./units { Unit }

with test_tabs

// Ten feet of ramp at 12%, with level ground at each end.
fn steep_ramp(heading: Str, unit: Unit) -> Text {
  points = surface(graded([(10.0, 0.0), (10.0, 12.0), (10.0, 0.0)])).points
  lines = points.map(point => "{unit.digits(point.station, 6)},{unit.digits(point.height, 6)}")
  "{heading}\n{lines.join("\n")}"
}

fn pasted(text: Str) -> BrowserTab {
  tab = open_tab("/")
  tab.click("Open heights")
  tab.paste("Or paste the heights", text)
  tab
}

fn expect_steep_ramp(tab: BrowserTab) {
  steep: List<Text> = ["1 | Slope too steep | 9.42 ft | 20.00 ft | 12.00% | at most 8.33%"]
  tab.click("Inspect this route")
  expect rows(tab, "findings") == steep
  tab.reload()
  expect rows(tab, "findings") == steep
}

test "a heading that names one unit sets it, whatever else is in it or above it" {
  set_time_limit(120s)
  heading = each(
    "Station (ft),Elevation (ft) above M.S.L.",
    "Station (ft),Elevation (ft a.m.s.l.)",
    ",\ndistance_ft,height_ft",
  )
  expect_steep_ramp(pasted(steep_ramp(heading, :feet)))
}

test "under one that names none or several, the route can't be opened until the unit is chosen" {
  set_time_limit(120s)
  (heading, unit, field, question) = each(
    (
      "Station (ft),Elevation",
      Unit.feet,
      "Heights are in",
      "The heading of the heights names no unit.",
    ),
    (
      "Station (ft),Elevation (ft ±0.04 in)",
      :feet,
      "Heights are in",
      "The heading of the heights names several units.",
    ),
    (
      "Distance (m),Height (m ±1 mm)",
      :meters,
      "Heights are in",
      "The heading of the heights names several units.",
    ),
    (
      "Distance (in) from foot of ramp,Height (in)",
      :inches,
      "Distances are in",
      "The heading of the distances names several units.",
    ),
  )
  tab = pasted(steep_ramp(heading, unit))
  expect tab.is_disabled("Inspect this route")
  expect tab.texts(css(".open-route [role=alert]"))
    == ["{question} Choose the unit that they're in."]
  tab.type(field, unit.name)
  expect_steep_ramp(tab)
}

fn units_shown(tab: BrowserTab) -> List<Text> {
  ["Distances are in", "Heights are in"].map(field => tab.value(field))
}

fn replace_text(tab: BrowserTab, text: Str) {
  tab.press_in("Or paste the heights", "ctrl+a")
  tab.paste("Or paste the heights", text)
}

test "the page's own unit can be the one that's chosen, and it outlasts more typing" {
  tab = pasted("x,z\n0,0\n1,1")
  expect units_shown(tab) == ["", ""] and tab.count(css(".open-route [role=alert]")) == 2
  tab.type("Distances are in", "feet")
  expect tab.is_disabled("Inspect this route")
  tab.type("Heights are in", "inches")
  tab.press_in("Or paste the heights", "0")
  expect tab.texts(css(".open-route .alert"))
    == ["2 heights along 1.00 ft, with 10.00 in from lowest to highest."]
}

test "no unit is carried over from another file to a heading that doesn't name one" {
  tab = pasted(each("x_m,z_mm\n0,0\n1,1", "x_m,z\n0,0\n1,1", "0,0\n1,1"))
  tab.type("Heights are in", "centimeters")
  replace_text(tab, "Station,Elevation\n0,0\n1,1")
  expect units_shown(tab) == ["", ""] and tab.is_disabled("Inspect this route")
}

test "one that's chosen before there's any file stays" {
  tab = open_tab("/")
  tab.click("Open heights")
  tab.type("Heights are in", "centimeters")
  tab.paste("Or paste the heights", "x_m,z\n0,0\n1,1")
  expect units_shown(tab) == ["meters", "centimeters"] and tab.is_enabled("Inspect this route")
}

test "a file with no headings opens in the units that are showing" {
  tab = pasted("0,0\n1,1")
  expect units_shown(tab) == ["feet", "inches"] and tab.is_enabled("Inspect this route")
  replace_text(tab, "x_m,z_mm\n0,0\n1,1")
  replace_text(tab, "0,0\n1,1")
  expect units_shown(tab) == ["meters", "millimeters"] and tab.is_enabled("Inspect this route")
}

test "a saved route opens in its saved units, whatever its headings say" {
  text = "Station,Height (m ±1 mm)\n0,0\n3,1"
  upload = Upload { name: "Old", text, station_unit: :feet, height_unit: :millimeters }
  tab = open_tab("/")
  tab.store(:local, "route", json.encode(Source.upload(upload)))
  tab.reload()
  expect route_heading(tab) == ["Old", "2 heights along 3.00 ft"]
}

test "headings with only spaces between them settle neither unit, and Escape discards the paste" {
  tab = pasted("Distance (mm) Height (mm)\n0 0\n3000 0\n6000 360\n9000 360")
  expect tab.texts(css(".open-route [role=alert]")) == [
    "It isn't clear which heading the distances have. Choose the unit that they're in.",
    "It isn't clear which heading the heights have. Choose the unit that they're in.",
  ]
  expect tab.is_disabled("Inspect this route")
  tab.press("escape")
  expect route_heading(tab)[0] == "Library entrance"
  tab.click("Open heights")
  expect tab.value("Or paste the heights") == ""
}
