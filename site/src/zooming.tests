import test_tabs { css }
import ./steps { open_route, point, position, ruler, stage_width, walkway }

with test_tabs

test "the buttons zoom in to a limit, and out to the whole route" {
  tab = open_route(walkway)
  expect ruler(tab) == "0 ft to 8 ft"
  for _ in 0..4 { tab.click("Zoom in") }
  expect tab.is_disabled("Zoom in")
  tab.click("Whole route")
  expect ruler(tab) == "0 ft to 20 ft" and tab.is_disabled("Zoom out")
  tab.scroll_by("Straightedge", 0.0, -300.0)
  expect not tab.is_disabled("Zoom out")
}

test "dragging the ground moves the view, and leaves the straightedge where it lies" {
  tab = open_route(walkway)
  before = position(tab)
  point(tab, 0.8, y: 320.0)
  tab.pointer_down()
  point(tab, 0.1, y: 320.0)
  tab.pointer_up()
  expect ruler(tab) == "6 ft to 13 ft" and position(tab) == before
}

test "a second finger turns a drag into a pinch" {
  tab = open_route(walkway)
  (before, width) = (position(tab), stage_width(tab))
  tab.finger_down("Straightedge", 0.5 * width, 165.0)
  tab.finger_down("Straightedge", 0.9 * width, 165.0, finger: 2)
  tab.finger_move("Straightedge", 0.6 * width, 165.0, finger: 2)
  expect ruler(tab) == "0 ft to 20 ft" and position(tab) == before
}

test "a click on the overview takes the straightedge and the view there" {
  tab = open_route(walkway)
  tab.point_at(css("#overview"), stage_width(tab) * 14.5 / 20.0, 80.0)
  tab.pointer_down()
  tab.pointer_up()
  tab.point_at(css("#overview"), 10.0, 80.0)
  expect position(tab) == "13.50 ft to 15.50 ft" and ruler(tab) == "11 ft to 18 ft"
}
