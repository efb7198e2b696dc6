import json
import test_tabs { css, open_tab }
import ./rules/streets { block, crossing }
import ./steps { add_mark, marked_block, open_route }

with test_tabs

test "the download has a row for each mark, after the findings" {
  tab = marked_block(grade: "6")
  tab.click("Download findings")
  expect tab.downloads()[0].text().lines()[1..] == [
    "1,Steeper than the street,30.000,130.000,7.00,6,%",
    ",Marked: crossing,0.000,17.000,,5,%",
    ",Marked: along a street,30.000,130.000,,6,%",
  ]
}

test "the printout has every mark, whichever list is showing, and none that's half entered" {
  set_time_limit(120s)
  tab = marked_block(grade: "3")
  listing = each("Findings", "Parts of the route")
  tab.click(listing)
  tab.click("Edit the mark at 30.00 ft")
  tab.type("Grade of the street", "9")
  expect tab.is_visible(css(".mark-form"))
  tab.set_printing(true)
  expect tab.texts(css("#marks tbody td:not(:last-child)"))
      .chunks(5)
      .map(cells => cells.join(" | "))
    == [
      "Crossing | 0.00 ft | 17.00 ft | – | at most 5%",
      "Along a street | 30.00 ft | 130.00 ft | 3% | at most 5%",
    ]
  expect tab.is_visible(css("#marks")) and not tab.is_visible(css(".mark-form"))
  expect tab.texts(css("#results h2")) == [listing]
}

test "the printout has a key to its colors, and no view box or tabs" {
  tab = open_tab("/")
  shown = [css(".frame"), css("[role=tablist]"), css("#marking"), css(".color-key")]
  expect shown.map(target => tab.is_visible(target)) == [true, true, true, false]
  tab.set_printing(true)
  expect shown.map(target => tab.is_visible(target)) == [false, false, false, true]
  expect tab.texts(css(".color-key li")) == [
    "Walkway",
    "Landing",
    "Short flat",
    "Ramp",
    "Step",
    "Crossing",
    "Along a street",
    "Finding",
    "Where the level lies",
  ]
}

test "the printout has all of more marks than fit on the screen" {
  set_time_limit(120s)
  tab = open_route(block())
  add_mark(tab, "0", "1")
  saved = tab.stored(:local, "marks") else panic("it was saved")
  one = json.encode(crossing(0.0, 1.0))
  many = List.filled_by(120, i => json.encode(crossing(F64(i), F64(i + 1))))
  tab.store(:local, "marks", saved.replace(one, many.join(",")))
  tab.set_printing(true)
  expect tab.texts(css("#marks tbody td:nth-child(2)")) == List.filled_by(120, i => "{i}.00 ft")
  expect not tab.overflows_horizontally(css("#marks"))
}
