import test_tabs { css }
import ./rules/streets { block }
import ./steps { add_mark, enter, gauge, kinds, marked_block, open_route, rows }

with test_tabs

const rows_of_block: List<Text> = [
  "Crossing | 0.00 ft | 17.00 ft | – | at most 5% | ",
  "Along a street | 30.00 ft | 130.00 ft | 7% | at most 7% | ",
]

test "marks clear a sound block and rename its parts, and removing them brings its findings back" {
  tab = marked_block()
  expect tab.is_visible("No findings") and rows(tab, "marks") == rows_of_block
  tab.click("Parts of the route")
  expect rows(tab, "parts") == [
    "Crossing | 0.00 ft | 17.00 ft | 204.00 in | 2.24% | -4.56 in | –",
    "Ramp up | 17.00 ft | 24.00 ft | 84.00 in | 7.50% | 6.30 in | 6.30 in",
    "Landing | 24.00 ft | 28.00 ft | 48.00 in | 1.00% | 0.48 in | –",
    "Walkway | 28.00 ft | 30.00 ft | 24.00 in | 1.00% | 0.24 in | –",
    "Along a street | 30.00 ft | 130.00 ft | 1200.00 in | 7.00% | 84.00 in | –",
    "Walkway | 130.00 ft | 140.00 ft | 120.00 in | 0.00% | 0.00 in | –",
  ]
  tab.click("Findings")
  tab.click("Remove the mark at 0.00 ft")
  tab.click("Remove the mark at 30.00 ft")
  expect kinds(tab) == ["Landing not level", "Ramp rises too far"]
}

test "typed ends move to the ramps', and a mark that's refused says why and changes nothing" {
  set_time_limit(120s)
  tab = open_route(block())
  add_mark(tab, "0", "16.6")
  add_mark(tab, "30.4", "129.5", grade: "7")
  for (from, to, grade, reason) in [
    ("15", "20", none, "It would overlap the mark from 0.00 ft to 17.00 ft."),
    (
      "26",
      "25",
      none,
      "It has to end after its start, once each end has moved to a sample or a ramp's end.",
    ),
    ("135", "141", none, "The route only runs from 0.00 ft to 140.00 ft."),
    ("132", "138", some("31"), "A street's grade is 0% to 30%."),
    ("132", "138", some(""), "Enter the street's grade."),
    ("", "138", none, "Enter its start and its end."),
  ] {
    add_mark(tab, from, to, grade: grade)
    expect tab.texts(css(".mark-form [role=alert]")) == ["That wasn't saved. {reason}"]
    expect rows(tab, "marks") == rows_of_block
    tab.click("Cancel")
  }

  add_mark(tab, "130", "140")
  expect rows(tab, "marks")[2] == "Crossing | 130.00 ft | 140.00 ft | – | at most 5% | "
}

test "a mark is edited, and the gauges go by it" {
  tab = marked_block()
  tab.click("Edit the mark at 30.00 ft")
  expect tab.value("Start of the mark") == "30" and tab.value("Grade of the street") == "7"
  enter(tab, "Grade of the street", "6")
  expect rows(tab, "findings")
    == ["1 | Steeper than the street | 30.00 ft | 130.00 ft | 7.00% | at most 6%"]
  tab.click("Show 1: Steeper than the street")
  expect gauge(tab, "slope") == ["7.00%", "Over the 6% limit", "Rising"]
  expect gauge(tab, "rise") == ["–", "Not on a ramp"]

  tab.click("Edit the mark at 30.00 ft")
  tab.type("Grade of the street", "7")
  enter(tab, "End of the mark", "90")
  tab.click("Show 1: Ramp rises too far")
  expect gauge(tab, "rise") == ["33.60 in", "Over the 30 in limit", "16.80 in to this point"]
}

test "the rise so far leaves out marked ground" {
  tab = open_route(block())
  add_mark(tab, "50", "110", grade: "7")
  tab.click("Show the mark at 50.00 ft")
  expect gauge(tab, "rise") == ["33.60 in", "Over the 30 in limit", "16.80 in to this point"]
}

test "each end is taken from the level's middle, and stays put if the units change" {
  tab = open_route(block())
  tab.click("Add a mark")
  tab.press_in("Straightedge", "home")
  tab.click("Start at the level")
  tab.click("m, mm")
  tab.press_in("Straightedge", "shift+right")
  tab.click("End at the level")
  expect tab.value("Start of the mark") == "0.305"
  tab.click("ft, in")
  tab.click("Save the mark")
  expect rows(tab, "marks") == ["Crossing | 1.00 ft | 1.83 ft | – | at most 5% | "]
}

test "a crossing has a limit of its own" {
  tab = open_route(block(gutter: -6.0))
  add_mark(tab, "0", "17")
  expect rows(tab, "findings")[0]
    == "1 | Crossing too steep | 15.00 ft | 17.00 ft | 6.00% | at most 5%"
  enter(tab, "Steepest crossing", "6")
  expect kinds(tab) == ["Hollow", "Ramp rises too far"]
  expect rows(tab, "marks") == ["Crossing | 0.00 ft | 17.00 ft | – | at most 6% | "]
}

test "a close landing loses its caution once it isn't needed" {
  tab = open_route(block(flat: 5.0))
  add_mark(tab, "29", "129", grade: "7")
  expect tab.count(css(".caution")) == 1
  add_mark(tab, "24", "29")
  expect tab.count(css(".caution")) == 0
}

test "on a phone, the form fits, and a mark's two buttons don't cover each other" {
  tab = marked_block()
  tab.resize(360, 760)
  tab.click("Edit the mark at 30.00 ft")
  expect tab.is_visible("Save the mark") and not tab.overflows_horizontally(css("html"))
  pencil = tab.bounding_box("Edit the mark at 0.00 ft")
  expect pencil.x + pencil.width <= tab.bounding_box("Remove the mark at 0.00 ft").x
}

test "an edit that's refused at Enter says why, and one that isn't a number changes nothing" {
  tab = marked_block()
  tab.click("Edit the mark at 0.00 ft")
  enter(tab, "End of the mark", "40")
  expect tab.texts(css(".mark-form [role=alert]"))
    == ["That wasn't saved. It would overlap the mark from 30.00 ft to 130.00 ft."]
  enter(tab, "End of the mark", "99999999999999999999")
  expect tab.count(css(".mark-form [role=alert]")) == 1
  tab.type("End of the mark", "10")
  tab.type("Start of the mark", "near")
  tab.click("Save the mark")
  expect tab.is_visible("Save the mark") and rows(tab, "marks") == rows_of_block
}
