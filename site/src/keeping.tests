import test_tabs { BrowserTab, css, open_tab }
import ./rules/streets { block }
import ./steps {
  add_mark, enter, heights, marked_block, open_route, paste_route, route_heading, rows, walkway,
}

with test_tabs

fn ends(tab: BrowserTab) -> List<Text> {
  tab.texts(css("#marks td:is(:nth-child(2), :nth-child(3))"))
}

fn choose(tab: BrowserTab, example: Str) {
  tab.click("Examples")
  tab.click(example)
}

test "marks outlast a reload, a switch of units and a reset of the limits" {
  tab = marked_block(grade: "6")
  before = rows(tab, "marks") + rows(tab, "findings")
  tab.reload()
  tab.click("m, mm")
  expect ends(tab) == ["0.00 m", "5.18 m", "9.14 m", "39.62 m"]
  tab.click("ft, in")
  enter(tab, "A ramp is steeper than", "8")
  tab.click("Reset")
  expect before.size == 3 and rows(tab, "marks") + rows(tab, "findings") == before
}

test "two tabs with the same route share its marks" {
  set_time_limit(120s)
  first = open_route(block())
  second = open_tab("/")
  first.click("Add a mark")
  first.type("Start of the mark", "0")
  add_mark(second, "30", "130", grade: "7")
  enter(first, "End of the mark", "17")
  for tab in [first, second] {
    expect ends(tab) == ["0.00 ft", "17.00 ft", "30.00 ft", "130.00 ft"]
  }
}

test "two tabs with different routes each keep their own marks" {
  set_time_limit(120s)
  first = open_tab("/")
  second = open_route(block())
  add_mark(second, "0", "17")
  add_mark(first, "1", "2")
  expect ends(first) == ["1.00 ft", "2.00 ft"] and ends(second) == ["0.00 ft", "17.00 ft"]

  third = open_tab("/")
  expect route_heading(third)[0] == "Library entrance" and ends(third) == ends(first)
}

test "marks still work if they can't be saved" {
  tab = open_route(block())
  tab.set_storage_full(true)
  add_mark(tab, "0", "17")
  add_mark(tab, "30", "130", grade: "7")
  expect tab.is_visible("No findings")
}

test "saved marks that overlap or leave their route are ignored" {
  set_time_limit(120s)
  tab = marked_block()
  saved = tab.stored(:local, "marks") else panic("they were saved")
  (good, bad) = each(("5181600", "9999999"), ("39624000", "99999999"))
  tab.store(:local, "marks", saved.replace(good, bad))
  tab.reload()
  expect ends(tab).is_empty() and tab.is_visible("2 findings")
}

test "choosing an example asks first, and the marks go only if she agrees" {
  set_time_limit(120s)
  tab = marked_block(grade: "6")
  choose(tab, "Library entrance")
  expect tab.is_visible(
    "Opening Library entrance discards the marks that you entered on Unnamed route."
  )
  tab.click("Keep them")
  tab.reload()
  expect route_heading(tab)[0] == "Unnamed route" and ends(tab).size == 4

  choose(tab, "Library entrance")
  tab.click("Discard and open")
  expect tab.is_visible("7 findings") and ends(tab).is_empty()
  paste_route(tab, heights(block()))
  expect tab.is_visible("2 findings") and ends(tab).is_empty()
}

test "so does opening other heights, which stay in their box if she declines" {
  tab = marked_block()
  paste_route(tab, heights(walkway))
  tab.click("Keep them")
  expect ends(tab).size == 4
  tab.click("Inspect this route")
  tab.click("Discard and open")
  expect route_heading(tab)[1] == "241 heights along 20.00 ft" and ends(tab).is_empty()
  expect not tab.is_visible("Inspect this route")
}

test "opening the same route again keeps its marks, without a question" {
  tab = marked_block()
  paste_route(tab, heights(block()))
  expect not tab.is_visible("Keep them") and ends(tab).size == 4
}

test "it asks about another tab's marks too, which that tab goes on showing" {
  set_time_limit(120s)
  first = open_tab("/")
  second = marked_block()
  choose(first, "Clinic ramp, rebuilt")
  first.click("Discard and open")
  expect ends(first).is_empty() and ends(second).size == 4

  choose(second, "Library entrance")
  expect second.is_visible("Keep them")
}

test "a mark that's half entered doesn't carry over to another route" {
  tab = open_tab("/")
  tab.click("Add a mark")
  expect tab.is_visible("Save the mark")
  choose(tab, "Clinic ramp, rebuilt")
  expect not tab.is_visible("Save the mark")
}

test "an example's own marks go without a question, until one is edited" {
  set_time_limit(120s)
  tab = open_tab("/")
  choose(tab, "Hill Street block, marked")
  tab.click("Remove the mark at 0.00 ft")
  tab.reload()
  expect ends(tab) == ["31.00 ft", "106.04 ft", "120.04 ft", "137.04 ft"]
  choose(tab, "Library entrance")
  expect tab.is_visible("7 findings") and ends(tab).is_empty()

  choose(tab, "Hill Street block, marked")
  tab.click("Edit the mark at 0.00 ft")
  enter(tab, "End of the mark", "15")
  choose(tab, "Library entrance")
  expect tab.is_visible("Keep them")
}
