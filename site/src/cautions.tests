import test_tabs { BrowserTab, css, open_tab }
import ./rules/profile { Profile }
import ./rules/surfaces { surface, surveyed }
import ./steps { file_of, paste_route }

with test_tabs

fn open_survey(ground: Profile) -> BrowserTab {
  tab = open_tab("/")
  paste_route(tab, file_of(ground))
  tab
}

fn cautions(tab: BrowserTab) -> List<Text> { tab.texts(css(".caution")) }

fn two_runs(flat: F64, spacing: F64) -> Profile {
  corners = [
    (0.0, 0.0),
    (100.0, 0.0),
    (340.0, 18.0),
    (340.0 + flat, 18.0),
    (580.0 + flat, 36.0),
    (680.0 + flat, 36.0),
  ]
  surveyed(corners, [spacing], :exact)
}

test "a landing that's too close to call gets a caution, and no finding" {
  tab = open_survey(each(two_runs(58.0, 4.0), two_runs(60.0, 1.0)))
  expect tab.is_visible("No findings")
  expect cautions(tab) == [
    "These heights can't settle whether the landing from 28.33 ft to 33.33 ft is long enough. "
      + "Measure it on site.",
  ]
}

test "a landing with two spacings to spare gets none" {
  tab = open_survey(each(two_runs(68.0, 4.0), two_runs(62.0, 1.0)))
  expect tab.is_visible("No findings") and cautions(tab).is_empty()
}

test "one caution names each such landing, is printed, and isn't in the download" {
  tab = open_survey(surface([
    (0.0, 0.0), (48.0, 3.6), (108.0, 3.6), (156.0, 7.2), (228.0, 7.2), (276.0, 10.8), (337.0, 10.8),
    (385.0, 14.4),
  ]))
  tab.click("Download findings")
  expect tab.downloads()[0].text().lines().size == 1
  tab.set_printing(true)
  expect tab.is_visible(
    "These heights can't settle whether the landings from 4.00 ft to 9.00 ft, "
      + "from 23.00 ft to 28.08 ft are long enough. Measure each on site."
  )
}
