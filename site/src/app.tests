import test_tabs { css, open_tab }

with test_tabs

test "the page opens on a close-up of an example" {
  tab = open_tab("/")
  expect tab.count(css(".level")) == 1
  expect tab.texts(css(".ruler text")).has("8 ft")
}

test "it fits a phone" {
  tab = open_tab("/")
  tab.resize(360, 760)
  expect not tab.overflows_horizontally(css("html"))
  tab.click("Parts of the route")
  expect not tab.overflows_horizontally(css("html"))
}

test "no column of the parts is cut off on a laptop" {
  tab = open_tab("/")
  tab.resize(1280, 800)
  tab.click("Parts of the route")
  expect not tab.overflows_horizontally(css("#parts"))
}

test "random use doesn't break it" {
  set_time_limit(120s)
  open_tab("/").run_random_steps(60)
}
