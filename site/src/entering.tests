import test_tabs { css, open_tab }
import ./settings { Field }
import ./steps { enter, gauge, kinds, open_route, position, ramp, rows, walkway }

with test_tabs

test "once the flat is long enough to be a landing, it resets the rise" {
  tab = open_route(ramp)
  enter(tab, "Shortest landing", "48.01")
  expect kinds(tab) == ["Ramp rises too far", "Landing too short", "Slope too steep"]
  enter(tab, "Shortest landing", "48")
  expect kinds(tab) == ["Slope too steep"]
  enter(tab, "Steepest slope", "10")
  tab.reload()
  expect tab.is_visible("No findings") and tab.value("Shortest landing") == "48"
}

test "a longer straightedge covers more ground" {
  tab = open_route(walkway)
  enter(tab, "Straightedge length", "48")
  tab.press_in("Straightedge", "home")
  expect position(tab) == "0.00 ft to 4.00 ft"
}

test "a limit that's out of range, blank or not a number changes nothing" {
  tab = open_route(walkway)
  enter(tab, "Straightedge length", "0")
  expect tab.is_visible("That wasn't changed. Enter 6 in to 240 in.")
  for text in ["", "long", "-3"] {
    enter(tab, "Tallest lip", text)
    tab.press("tab")
  }

  expect tab.value("Straightedge length") == "24" and tab.value("Tallest lip") == "0.25"
  expect tab.is_disabled("Reset")
}

test "metric shows the same findings, and takes limits in millimeters" {
  tab = open_route(walkway)
  tab.click("m, mm")
  expect tab.value("Shortest landing") == "1524"
  expect rows(tab, "findings")[0] == "1 | Hollow | 1.22 m | 1.52 m | 10.2 mm | at most 6.35 mm"
  enter(tab, "Deepest hollow", "11")
  expect rows(tab, "findings") == ["1 | Lip | 3.66 m | 3.68 m | 12.2 mm | at most 6.35 mm"]
}

test "a reset can be undone" {
  tab = open_route(walkway)
  enter(tab, "Deepest hollow", "0.5")
  tab.click("Reset")
  expect kinds(tab) == ["Hollow", "Lip"]
  tab.click("Undo")
  expect kinds(tab) == ["Lip"]
}

test "undoing a reset keeps a limit that was entered since" {
  tab = open_route(walkway)
  enter(tab, "Deepest hollow", "0.5")
  tab.click("Reset")
  enter(tab, "Steepest slope", "7")
  tab.click("Undo")
  expect tab.value("Deepest hollow") == "0.5" and tab.value("Steepest slope") == "7"
}

test "undoing a reset keeps any limit that another tab has entered since" {
  set_time_limit(120s)
  (first, second) = (open_tab("/"), open_tab("/"))
  enter(first, "Deepest hollow", "0.5")
  first.click("Reset")
  for field in Field.all { enter(second, field.label, "7") }
  first.click("Undo")
  for field in Field.all { expect second.value(field.label) == "7" }
}

test "limits that are entered in two tabs are both kept" {
  (first, second) = (open_tab("/"), open_tab("/"))
  first.type("Steepest slope", "9")
  enter(second, "Tallest lip", "0.5")
  first.press_in("Steepest slope", "enter")
  expect first.value("Tallest lip") == "0.5" and second.value("Steepest slope") == "9"
}

test "damaged storage gives the defaults" {
  tab = open_tab("/")
  tab.store(:local, "settings", `{"limits":{"straightedge":0}}`)
  tab.store(:local, "route", "[")
  tab.reload()
  expect tab.value("Straightedge length") == "24" and tab.is_visible("7 findings")
}

test "limits that were saved before crossings had one are kept" {
  tab = open_tab("/")
  tab.store(:local, "settings", `{"limits":{"max_ramp_slope":900},"system":"customary"}`)
  tab.reload()
  expect tab.value("Steepest slope") == "9" and tab.value("Steepest crossing") == "5"
}

test "so are those from before curb ramps had one" {
  tab = open_tab("/")
  tab.store(:local, "settings", `{"limits":{"min_landing":914400},"system":"customary"}`)
  tab.reload()
  expect tab.value("Shortest landing") == "36" and tab.value("Shortest curb-ramp landing") == "48"
}

test "a curb ramp's landing takes the same lengths as any other" {
  tab = open_tab("/")
  enter(tab, "Shortest curb-ramp landing", "0.9")
  expect tab.is_visible("That wasn't changed. Enter 1 in to 12000 in.")
  enter(tab, "Shortest curb-ramp landing", "72")
  expect tab.value("Shortest landing") == "60" and tab.value("Shortest curb-ramp landing") == "72"
}

test "a hollow and a lip each have their own limit" {
  tab = open_route(walkway)
  enter(tab, "Deepest hollow", "0.3")
  expect tab.texts(css("#findings tbody td:last-child")) == ["at most 0.3 in", "at most 0.25 in"]
}

test "a landing has its own limit on slope" {
  tab = open_route([(0.0, 0.0), (70.0, 2.1), (190.0, 11.1)])
  expect rows(tab, "findings")
    == ["1 | Landing not level | 0.00 ft | 5.83 ft | 3.00% | at most 2.08%"]
  expect gauge(tab, "slope")[..2] == ["3.00%", "Over the 2.08% landing limit"]
  enter(tab, "Steepest landing", "3")
  expect tab.is_visible("No findings")
}
