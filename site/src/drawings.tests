// Reads the drawings back, and checks them against the heights that were opened.
import test_tabs { BrowserTab, css }
import ./rules/streets { graded }
import ./steps { add_mark, open_route, ramp, stage_width, walkway }

with test_tabs

fn numbers(tab: BrowserTab, selector: Str, attribute: Str) -> List<F64> {
  text = tab.attribute(css(selector), attribute) else panic("it has that attribute")
  digits = text.bytes.map(byte => if byte is '0'..='9' | '.' | '-' { byte } else { ' ' })
  digits.utf8_lossy().words().list().filter_map(word => word.to_float())
}

fn corners(tab: BrowserTab, selector: Str) -> List<(F64, F64)> {
  numbers(tab, selector, "d").chunks(2).map(pair => (pair[0], pair[1]))
}

test "the hollow is drawn where it is, as deep as the stated scale says" {
  tab = open_route(walkway)
  inch = stage_width(tab) / 96.0
  surface = corners(tab, "#close-up .surface")
  expect tab.is_visible("Heights ×6.0")
  expect (surface[54].0 - 54.0 * inch).abs() < 0.2
  expect (surface[54].1 - surface[0].1 - 0.4 * 6.0 * inch).abs() < 0.2
}

test "as it crosses the hollow and the lip, it's drawn on the surface and never in it" {
  tab = open_route(walkway)
  for _ in 0..12 {
    [_, tilt, _, _, left, left_y] = numbers(tab, ".level", "transform") else panic("it's a matrix")
    width = numbers(tab, ".beam", "width")[0]
    under =
      corners(tab, "#close-up .surface").filter(((x, _)) => left - 0.1 <= x <= left + width + 0.1)
    least_room =
      under.map(((x, y)) => y - left_y - tilt * (x - left)).min() else panic("it's in view")
    expect least_room.abs() < 0.2 and (width - stage_width(tab) / 4.0).abs() < 0.2
    tab.press_in("Straightedge", "shift+right")
  }
}

// The inches at which a trace is above zero, when the whole walkway is in view.
fn raised(tab: BrowserTab, selector: Str) -> List<F64> {
  drawn = corners(tab, selector)
  width = stage_width(tab)
  drawn[..drawn.size - 1].filter(((_, y)) => y < 73.0).map(((x, _)) => (x * 240.0 / width).round())
}

// It bridges the hollow while its middle is between the rims, at 48 in and 60 in.
test "the traces are red in just the positions that fail" {
  tab = open_route(walkway)
  tab.click("Whole route")
  expect raised(tab, "#gap-trace .failures") == List.filled_by(13, i => F64(48 + i))
  expect raised(tab, "#slope-trace .failures").is_empty()
  expect raised(tab, "#slope-trace .readings").filter(at => at > 100.0)
    == List.filled_by(13, i => F64(133 + i))
}

test "a finding's bracket and its red ground run from its start to its end" {
  tab = open_route(walkway)
  inch = stage_width(tab) / 96.0
  bracket = numbers(tab, ".bracket", "d")
  red = corners(tab, "#close-up .failing-ground")
  drawn = [bracket[0], bracket[3], red[0].0, red[red.size - 1].0]
  expect drawn.map(x => (x / inch).round()) == [48.0, 60.0, 48.0, 60.0]
}

test "the level's own display shows the slope, and is red only if that fails" {
  tab = open_route(ramp)
  tab.click("Show 3: Slope too steep")
  expect tab.texts(css(".digits")) == ["10.00%"] and numbers(tab, ".bubble", "cx")[0] > 0.0
  expect tab.count(css(".display.over")) == 1 and tab.count(css(".daylight.over")) == 0
  expect tab.is_visible("Ramp up · 12.50 ft at 10.00%")
}

test "a reading that's at its limit is charted on the dashed line" {
  tab = open_route([(0.0, 0.0), (120.0, 10.0)])
  limit_y = corners(tab, "#slope-trace .limit")[0].1
  expect (numbers(tab, "#slope-trace .here", "cy")[0] - limit_y).abs() < 0.1
}

test "the overview frames the close-up, and marks the straightedge" {
  tab = open_route(walkway)
  tab.press_in("Straightedge", "end")
  drawn = [(".frame", "x"), (".frame", "width"), ("#overview .here", "cx")]
  inch = stage_width(tab) / 240.0
  expect drawn.map(((shape, name)) => (numbers(tab, shape, name)[0] / inch).round())
    == [144.0, 96.0, 228.0]
}

test "both drawings show each mark from end to end, even over a landing that keeps its name" {
  tab = open_route(ramp)
  add_mark(tab, "20", "30", grade: "12")
  add_mark(tab, "38", "42")
  tab.click("Whole route")
  inch = stage_width(tab) / 510.0
  for drawing in ["#overview", "#close-up"] {
    drawn = [("street", "x"), ("street", "width"), ("crossing", "x"), ("crossing", "width")].map(
      ((kind, name)) => (numbers(tab, "{drawing} .mark.part-{kind} rect", name)[0] / inch).round()
    )
    expect drawn == [240.0, 120.0, 456.0, 48.0]
    expect tab.texts(css("{drawing} .mark text")) == ["Along a street · at most 12%", "Crossing"]
  }

  expect tab.is_visible("Short flat")
}

test "the chart's dashed line is a mark's limit, and is in view however steep the street is" {
  tab = open_route(graded([(20.0, 25.0)]))
  add_mark(tab, "0", "20", grade: "25")
  limit_y = corners(tab, "#slope-trace .limit")[0].1
  expect limit_y > 22.0 and (numbers(tab, "#slope-trace .here", "cy")[0] - limit_y).abs() < 0.1
  expect raised(tab, "#slope-trace .failures").is_empty()
}
