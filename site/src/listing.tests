import test_tabs { css, open_tab }
import ./rules/surfaces { flawed, raised, span, surveyed }
import ./steps { file_of, gauge, open_route, paste_route, position, ramp, rows, walkway }

with test_tabs

test "each finding is listed with its start, its end and its worst reading" {
  tab = open_route(walkway)
  expect rows(tab, "findings") == [
    "1 | Hollow | 4.00 ft | 5.00 ft | 0.40 in | at most 0.25 in",
    "2 | Lip | 12.00 ft | 12.08 ft | 0.48 in | at most 0.25 in",
  ]
  expect tab.texts(css(".tally")) == ["2 findings"]
  expect tab.texts(css("#overview .tag")) == ["1", "2"]
  expect tab.texts(css("#close-up .tag")) == ["1 · Hollow 0.40 in"]
}

// The slope first fails with 21 in of the straightedge on the ramp, and its low end at 285 in.
test "a short flat doesn't reset the rise, and a steep run is one finding" {
  expect rows(open_route(ramp), "findings") == [
    "1 | Ramp rises too far | 0.00 ft | 36.50 ft | 33.00 in | at most 30 in",
    "2 | Landing too short | 20.00 ft | 24.00 ft | 48.00 in | at least 60 in",
    "3 | Slope too steep | 23.75 ft | 36.50 ft | 10.00% | at most 8.33%",
  ]
}

test "choosing a finding sets the straightedge on its worst reading, however the list is sorted" {
  tab = open_route(ramp)
  tab.click(css("th button", text: "Finding"))
  tab.click("Show 3: Slope too steep")
  expect gauge(tab, "slope")[..2] == ["10.00%", "Over the 8.33% limit"]
  tab.click("Show 2: Landing too short")
  expect position(tab) == "21.00 ft to 23.00 ft" and tab.is_focused("Straightedge")
  expect tab.texts(css("[aria-current=true]")) == ["Landing too short"]
}

test "a route that passes says so" {
  tab = open_route([(0.0, 0.0), (120.0, 10.0)])
  expect tab.is_visible("No findings")
    and tab.is_visible("Nothing on this route breaks your limits.")
}

test "the parts are listed, and each can be shown" {
  tab = open_route(ramp)
  tab.click("Parts of the route")
  expect rows(tab, "parts") == [
    "Ramp up | 0.00 ft | 20.00 ft | 240.00 in | 7.50% | 18.00 in | 33.00 in",
    "Short flat | 20.00 ft | 24.00 ft | 48.00 in | 0.00% | 0.00 in | 33.00 in",
    "Ramp up | 24.00 ft | 36.50 ft | 150.00 in | 10.00% | 15.00 in | 33.00 in",
    "Landing | 36.50 ft | 42.50 ft | 72.00 in | 0.00% | 0.00 in | –",
  ]
  tab.click("Show Landing at 36.50 ft")
  expect position(tab) == "38.50 ft to 40.50 ft" and gauge(tab, "rise") == ["–", "Not on a ramp"]
  expect tab.texts(css(".part-landing text")) == ["Landing · 72.00 in"]
}

test "the download has the findings" {
  tab = open_route(ramp)
  tab.click("Download findings")
  expect tab.downloads()[0].text().lines() == [
    "No.,Finding,Start (ft),End (ft),Worst reading,Limit,Unit",
    "1,Ramp rises too far,0.000,36.500,33.00,30,in",
    "2,Landing too short,20.000,24.000,48.00,60,in",
    "3,Slope too steep,23.750,36.500,10.00,8.33,%",
  ]
}

test "heights that are rounded to 0.1 in are divided as the ground is" {
  corners = [(0.0, 0.0), (100.0, 0.0), (340.0, 18.0), (388.0, 18.0), (628.0, 36.0), (728.0, 36.0)]
  tab = open_tab("/")
  paste_route(tab, file_of(surveyed(corners, [0.5], :rounded(0.1))))
  expect rows(tab, "findings") == [
    "1 | Ramp rises too far | 8.33 ft | 52.33 ft | 36.00 in | at most 30 in",
    "2 | Landing too short | 28.33 ft | 32.33 ft | 48.00 in | at least 60 in",
  ]
  tab.click("Show 2: Landing too short")
  expect gauge(tab, "rise")[..2] == ["36.00 in", "Over the 30 in limit"]
}

test "the gap at a domed ramp's foot is put down to the foot, on heights to the millimeter" {
  plain = surveyed([(0.0, 0.96), (24.0, 0.0), (108.0, 6.3), (180.0, 7.02)], [0.5], :exact)
  domed = raised(plain, span(24.0, 48.0), [0.0, 0.0, 0.2, 0.2])
  tab = open_tab("/")
  paste_route(tab, file_of(flawed(domed, :rounded(1.0 / 25.4))))
  expect rows(tab, "findings").is_empty()
  for key in ["home", "shift+right"] { tab.press_in("Straightedge", key) }
  expect gauge(tab, "gap")[..2] == ["0.62 in", "Due to the foot of a ramp"]
}

test "a dip in a landing is listed as a hollow, and the landing is listed whole" {
  tab = open_route([
    (0.0, 0.0), (240.0, 18.0), (270.0, 18.0), (274.0, 17.4), (282.0, 18.0), (312.0, 18.0),
    (552.0, 36.0),
  ])
  expect rows(tab, "findings") == ["1 | Hollow | 22.50 ft | 23.50 ft | 0.60 in | at most 0.25 in"]
  tab.click("Parts of the route")
  expect rows(tab, "parts") == [
    "Ramp up | 0.00 ft | 20.00 ft | 240.00 in | 7.50% | 18.00 in | 18.00 in",
    "Landing | 20.00 ft | 26.00 ft | 72.00 in | 0.00% | 0.00 in | –",
    "Ramp up | 26.00 ft | 46.00 ft | 240.00 in | 7.50% | 18.00 in | 18.00 in",
  ]
}

const ramp_to_a_step = [(0.0, 0.0), (100.0, 0.0), (200.0, 9.0), (201.0, 15.09), (300.0, 15.09)]

test "a slope is listed, drawn and downloaded without the step that it ends at" {
  tab = open_route(ramp_to_a_step)
  expect rows(tab, "findings") == [
    "1 | Slope too steep | 8.25 ft | 16.75 ft | 9.00% | at most 8.33%",
    "2 | Step | 16.67 ft | 16.75 ft | 6.00 in | at most 0.25 in",
  ]
  tab.click("Show 1: Slope too steep")
  expect tab.texts(css("#close-up .tag")).has("1 · Slope too steep 9.00%")
  expect gauge(tab, "slope") == ["9.00%", "Over the 8.33% limit", "Rising"]
  tab.click("Download findings")
  expect tab.downloads()[0].text().lines()[1] == "1,Slope too steep,8.250,16.750,9.00,8.33,%"
}

test "across a step, the level shows its true tilt, and the gauge gives the slope that's cited too" {
  tab = open_route(ramp_to_a_step)
  tab.click("Show 2: Step")
  tab.press_in("Straightedge", "shift+left")
  tab.press_in("Straightedge", "left")
  expect position(tab) == "14.75 ft to 16.75 ft" and tab.texts(css(".digits")) == ["34.00%"]
  expect gauge(tab, "slope")
    == ["34.00%", "Over the 8.33% limit", "9.00% without the lip or step", "Rising"]
  tab.press_in("Straightedge", "left")
  expect gauge(tab, "slope") == ["9.00%", "Over the 8.33% limit", "Rising"]
}

test "on a phone, the gauge has room for the slope that's cited" {
  tab = open_route(ramp_to_a_step)
  tab.resize(360, 760)
  tab.click("Show 2: Step")
  expect tab.is_visible(css("#slope p + p"))
  (whole, last_line) = (tab.bounding_box(css("#slope")), tab.bounding_box(css("#slope p + p")))
  expect last_line.y + last_line.height <= whole.y + whole.height
}
