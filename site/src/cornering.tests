// What the page shows of a curb ramp's landing.
import test_tabs { BrowserTab, css, wait }
import ./rules/streets { corner }
import ./steps { add_mark, enter, gauge, open_route, rows }

with test_tabs

const limit = "Shortest curb-ramp landing"

fn marked_corner(flat: F64 = 54.0) -> BrowserTab {
  tab = open_route(corner(flat: flat))
  add_mark(tab, "0", "17")
  add_mark(tab, "{24.0 + flat / 12.0}", "{124.0 + flat / 12.0}", grade: "7")
  tab
}

test "a tight corner passes, and its landing is listed, drawn and gauged" {
  tab = marked_corner()
  expect tab.is_visible("No findings") and tab.count(css(".caution")) == 0
  tab.click("Parts of the route")
  expect rows(tab, "parts")[1..4] == [
    "Ramp up | 17.00 ft | 24.00 ft | 84.00 in | 7.50% | 6.30 in | 6.84 in",
    "Landing | 24.00 ft | 28.00 ft | 48.00 in | 1.00% | 0.48 in | 6.84 in",
    "Walkway | 28.00 ft | 28.50 ft | 6.00 in | 1.00% | 0.06 in | 6.84 in",
  ]
  tab.click("Show Landing at 24.00 ft")
  expect tab.texts(css(".part-landing text")) == ["Landing · 48.00 in"]
  expect gauge(tab, "slope")[..2] == ["1.00%", "Within the 2.08% landing limit"]
}

test "a flat of just 48 in gets a caution" {
  tab = marked_corner(flat: 48.0)
  expect tab.is_visible("No findings")
  expect tab.texts(css(".caution")) == [
    "These heights can't settle whether the landing from 24.00 ft to 28.00 ft is long enough. "
      + "Measure it on site.",
  ]
}

test "a shorter one gives the limit that it missed, on the page, in the download and in print" {
  tab = marked_corner(flat: 47.0)
  cited = "1 | Landing too short | 24.00 ft | 27.92 ft | 47.00 in | at least 48 in"
  expect rows(tab, "findings") == [cited]
  tab.click("Download findings")
  expect tab.downloads()[0].text().lines()[1] == "1,Landing too short,24.000,27.917,47.00,48,in"
  tab.set_printing(true)
  expect rows(tab, "findings") == [cited] and tab.is_visible("at least 48 in")
}

test "the limit is printed, outlasts a reload, and is reset" {
  set_time_limit(120s)
  tab = marked_corner()
  enter(tab, limit, "60")
  tab.reload()
  expect rows(tab, "findings")
    == ["1 | Landing too short | 24.00 ft | 28.50 ft | 54.00 in | at least 60 in"]
  tab.set_printing(true)
  expect tab.is_visible(limit) and tab.value(limit) == "60"
  tab.set_printing(false)
  wait(1s)  // The drawings are resized for the screen again.
  tab.click("Reset")
  expect tab.value(limit) == "48" and tab.is_visible("No findings")
}

test "a landing's length has enough digits to compare with its own limit" {
  set_time_limit(120s)
  tab = marked_corner()
  enter(tab, limit, "48.005")
  tab.click("Parts of the route")
  tab.click("Show Landing at 24.00 ft")
  expect rows(tab, "parts")[2].starts_with("Landing | 24.00 ft | 28.00 ft | 48.005 in")
  expect tab.texts(css(".part-landing text")) == ["Landing · 48.005 in"]
}
