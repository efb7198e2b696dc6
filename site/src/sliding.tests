import test_tabs { css, wait }
import ./steps { gauge, open_route, point, position, stage_width, walkway }

with test_tabs

// The walkway opens with its first 8 ft in view.
test "a click sets it down over the hollow, and a drag takes it off again" {
  tab = open_route(walkway)
  point(tab, 4.5 / 8.0, y: 60.0)
  tab.pointer_down()
  tab.pointer_up()
  expect position(tab) == "3.50 ft to 5.50 ft"
  expect gauge(tab, "slope") == ["0.00%", "Within the 8.33% limit", "Dead level"]
  expect gauge(tab, "gap") == ["0.40 in", "Over the 0.25 in limit", "Supports are 24.00 in apart"]

  // It's taken hold of off center, and doesn't jump.
  point(tab, 5.0 / 8.0)
  tab.pointer_down()
  point(tab, 2.0 / 8.0)
  tab.pointer_up()
  point(tab, 6.0 / 8.0)
  expect position(tab) == "0.50 ft to 2.50 ft"
  expect gauge(tab, "gap")[..2] == ["0.00 in", "Within the 0.25 in limit"]
}

test "the keys move it a sample at a time, and it stops at the ends" {
  tab = open_route(walkway)
  for key in ["home", "left", "right"] { tab.press_in("Straightedge", key) }
  expect position(tab) == "0.08 ft to 2.08 ft"
  for key in ["end", "right", "shift+left"] { tab.press_in("Straightedge", key) }
  expect position(tab) == "17.17 ft to 19.17 ft"

  // It now rests at 126 in and on the lip at 145 in, and 0.48 in 19 is 2.53%.
  for _ in 0..8 { tab.press_in("Straightedge", "shift+left") }
  expect gauge(tab, "slope") == ["2.53%", "Within the 8.33% limit", "Rising"]
  expect gauge(tab, "gap")[..2] == ["0.45 in", "Due to a listed lip or step"]

  // With its middle past the lip it lies level, and its back end sticks out.
  tab.press_in("Straightedge", "shift+right")
  expect gauge(tab, "gap")
    == ["0.48 in", "Under a free end, not judged", "0.00 in between its supports"]
}

test "held at the edge, it travels on to the end of the route" {
  tab = open_route(walkway)
  point(tab, 0.5)
  tab.pointer_down()
  point(tab, 1.0)
  wait(3s)
  expect position(tab) == "18.00 ft to 20.00 ft"
}

test "a touch that's interrupted lets go" {
  tab = open_route(walkway)
  tab.finger_down("Straightedge", stage_width(tab) / 2.0, 165.0)
  expect tab.count(css(".holding")) == 1
  tab.cancel_touch()
  expect tab.count(css(".holding")) == 0
}

test "the rise carries on over a short flat" {
  tab = open_route([(0.0, 0.0), (240.0, -20.0), (288.0, -20.0), (468.0, -35.0)])
  tab.press_in("Straightedge", "end")
  expect gauge(tab, "slope") == ["8.33%", "Within the 8.33% limit", "Falling"]
  expect gauge(tab, "rise") == ["35.00 in", "Over the 30 in limit", "34.00 in to this point"]
}
