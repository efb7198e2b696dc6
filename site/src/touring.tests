import test_tabs { BrowserTab, css, wait }
import ./steps { open_route, point, position, ramp, ruler, walkway }

with test_tabs

fn chosen(tab: BrowserTab) -> Text { tab.texts(css("[aria-current=true]")).join("") }

test "the keys go round the findings" {
  tab = open_route(ramp)
  tab.click("Show 1: Ramp rises too far")
  var visited = List<Text>()
  for key in ["n", "n", "n", "p"] {
    tab.press(key)
    visited.push(chosen(tab))
  }

  expect visited
    == ["Landing too short", "Slope too steep", "Ramp rises too far", "Slope too steep"]
}

test "once it has been moved by hand, the buttons go on from where it lies" {
  tab = open_route(walkway)
  tab.click("Show 1: Hollow")
  tab.press("home")
  tab.click("Next finding")
  expect chosen(tab) == "Hollow"
  tab.press_in("Straightedge", "end")
  tab.click("Previous finding")
  expect chosen(tab) == "Lip"
}

test "it slides to the end by itself, starts over, and stops when it's moved by hand" {
  tab = open_route(walkway)
  tab.set_frame_rate(10)
  tab.press("0")
  expect ruler(tab) == "0 ft to 20 ft"
  tab.click("Slide")
  wait(5s)
  expect position(tab) == "18.00 ft to 20.00 ft"
  tab.click("Slide")
  wait(1s)
  expect tab.is_visible("Stop")
  tab.press_in("Straightedge", "home")
  wait(1s)
  expect position(tab) == "0.00 ft to 2.00 ft" and tab.is_visible("Slide")
}

test "a digit that's typed in a limit isn't a shortcut, and the help opens and closes" {
  tab = open_route(walkway)
  tab.press_in("Shortest landing", "0")
  expect ruler(tab) == "0 ft to 8 ft"
  tab.click("How it measures")
  expect tab.is_visible("Keys")
  tab.click("Close")
  expect not tab.is_visible("Keys")
}

test "taking hold of it stops it sliding" {
  tab = open_route(walkway)
  tab.click("Slide")
  point(tab, 0.55)
  tab.pointer_down()
  expect tab.is_visible("Slide")
}
