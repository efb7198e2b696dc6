import test_tabs { css, open_tab }

with test_tabs

test "the page opens on a close-up of an example" {
  tab = open_tab("/")
  expect tab.count(css(".level")) == 1
  expect tab.texts(css(".ruler text")).has("8 ft")
}
