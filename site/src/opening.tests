import json
import test_tabs { css, open_tab }
import ./source { Source, Upload }
import ./steps { enter, heights, open_route, paste_route, route_heading, rows, walkway }

with test_tabs

test "a dropped file is previewed, opened, and still there after a reload" {
  tab = open_tab("/")
  tab.add_file("Oak Lane.csv", "text/csv", heights(walkway).bytes)
  tab.click("Open heights")
  tab.drop_files(css(".drop"), ["Oak Lane.csv"])
  expect tab.is_visible("241 heights along 20.00 ft, with 0.88 in from lowest to highest.")
  tab.click("Inspect this route")
  expect route_heading(tab) == ["Oak Lane", "241 heights along 20.00 ft"]
  tab.reload()
  expect route_heading(tab) == ["Oak Lane", "241 heights along 20.00 ft"]
}

test "a mistake is explained, and canceling keeps the route that was open" {
  tab = open_tab("/")
  tab.add_file("book.xlsx", "application/zip", [0x50, 0xff, 0xfe])
  tab.click("Open heights")
  expect tab.is_disabled("Inspect this route")
  tab.drop_files(css(".drop"), ["book.xlsx"])
  expect tab.is_visible("That file isn't plain text. Save it as CSV.")
  tab.paste("Or paste the heights", "0,0\n1,x")
  expect tab.is_visible("Line 2 has “x” where a number should be.")
  expect tab.is_disabled("Inspect this route")
  tab.click("Cancel")
  expect route_heading(tab)[0] == "Library entrance"
}

test "a unit that's chosen by hand outlasts more typing" {
  tab = open_tab("/")
  tab.click("Open heights")
  tab.paste("Or paste the heights", "x_in,z_in\n0,0\n12,1")
  tab.type("Distances are in", "feet")
  tab.press_in("Or paste the heights", "0")
  expect tab.is_visible("2 heights along 12.00 ft, with 10.00 in from lowest to highest.")
}

test "a route that's sparse or very short gets a caution" {
  tab = open_route(walkway)
  expect tab.count(css(".caution")) == 0
  paste_route(tab, "0,0\n1,0")
  expect tab.texts(css(".caution")) == [
    "Some heights are 12.00 in apart, so lips and hollows between them may be missed.",
    "This route is shorter than the straightedge, which has been cut to fit.",
  ]
}

test "a route opens even if there's no room to save it" {
  tab = open_tab("/")
  tab.set_storage_full(true)
  paste_route(tab, heights(walkway))
  expect route_heading(tab) == ["Unnamed route", "241 heights along 20.00 ft"]
}

test "an example opens in one tab, and leaves another tab's route alone" {
  (first, second) = (open_route(walkway), open_tab("/"))
  second.click("Examples")
  second.click("Elm Street sidewalk")
  expect route_heading(second)[0] == "Elm Street sidewalk"
  expect route_heading(second)[1].starts_with("A made-up example · ")
  expect route_heading(first)[0] == "Unnamed route"
}

test "a mile of heights opens, and each of its lips is found" {
  set_time_limit(120s)
  var corners = List<(F64, F64)>()
  for slab in 0..132 {
    (start, height) = (480.0 * F64(slab), 0.4 * F64(slab % 2))
    corners.extend([(start, height), (start + 479.0, height)])
  }

  tab = open_tab("/")
  tab.add_file("Mile.csv", "text/csv", heights(corners).bytes)
  tab.click("Open heights")
  tab.drop_files(css(".drop"), ["Mile.csv"])
  tab.click("Clear these heights")
  expect tab.value("Or paste the heights") == ""
  tab.drop_files(css(".drop"), ["Mile.csv"])
  tab.click("Inspect this route")
  expect route_heading(tab) == ["Mile", "63,360 heights along 5279.92 ft"]
  expect tab.is_visible("131 findings")
}

const thousands = "distance_mm;height_mm\n0;998\n25;999\n50;1,000\n75;1,002"

const doubtful_comma =
  "Line 4 has “1,000”, whose comma could mark thousands. Remove the commas, or use a decimal point."

test "heights whose commas could mark thousands can't be opened" {
  tab = open_tab("/")
  tab.click("Open heights")
  tab.paste("Or paste the heights", thousands)
  expect tab.is_visible(doubtful_comma) and tab.is_disabled("Inspect this route")
}

test "such heights that were saved before still open, with a caution" {
  upload = Upload {
    name: "Old",
    text: thousands,
    station_unit: :millimeters,
    height_unit: :millimeters,
  }

  tab = open_tab("/")
  tab.store(:local, "route", json.encode(Source.upload(upload)))
  tab.reload()
  expect route_heading(tab) == ["Old", "4 heights along 0.25 ft"]
  expect tab.texts(css(".caution"))[0] == "This saved route may have been misread. {doubtful_comma}"
}

test "the example in README.md has the findings and the caution that it says" {
  tab = open_tab("/")
  paste_route(tab, "distance_ft,height_in\n0,0\n10,0\n30,18\n34,18\n54,36\n64,36")
  expect rows(tab, "findings") == [
    "1 | Ramp rises too far | 10.00 ft | 54.00 ft | 36.00 in | at most 30 in",
    "2 | Landing too short | 30.00 ft | 34.00 ft | 48.00 in | at least 60 in",
  ]
  expect tab.texts(css(".caution"))
    == ["Some heights are 240.00 in apart, so lips and hollows between them may be missed."]
  enter(tab, "Shortest landing", "48")
  expect tab.is_visible("No findings")
}
