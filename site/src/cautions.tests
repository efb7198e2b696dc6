import test_tabs { BrowserTab, css, open_tab }
import ./rules/profile { Profile }
import ./rules/surfaces { surface, surveyed, two_runs }
import ./steps { enter, file_of, paste_route, rows }

with test_tabs

fn open_survey(ground: Profile) -> BrowserTab {
  tab = open_tab("/")
  paste_route(tab, file_of(ground))
  tab
}

fn cautions(tab: BrowserTab) -> List<Text> { tab.texts(css(".caution")) }

test "a landing that's too close to call gets a caution, and no finding" {
  (flat, spacing) = each((58.0, 4.0), (60.0, 1.0))
  tab = open_survey(surveyed(two_runs(flat), [spacing], :exact))
  expect tab.is_visible("No findings")
  expect cautions(tab) == [
    "These heights can't settle whether the landing from 28.33 ft to 33.33 ft is long enough. "
      + "Measure it on site.",
  ]
}

test "a landing with two spacings to spare gets none" {
  (flat, spacing) = each((68.0, 4.0), (62.0, 1.0))
  tab = open_survey(surveyed(two_runs(flat), [spacing], :exact))
  expect tab.is_visible("No findings") and cautions(tab).is_empty()
}

test "one caution names each such landing, is printed, and isn't in the download" {
  tab = open_survey(surface([
    (0.0, 0.0), (48.0, 3.6), (108.0, 3.6), (156.0, 7.2), (228.0, 7.2), (276.0, 10.8), (337.0, 10.8),
    (385.0, 14.4),
  ]))
  tab.click("Download findings")
  expect tab.downloads()[0].text().lines().size == 1
  tab.set_printing(true)
  expect tab.is_visible(
    "These heights can't settle whether the landings from 4.00 ft to 9.00 ft, "
      + "from 23.00 ft to 28.08 ft are long enough. Measure each on site."
  )
}

const small_lip = [(0.0, 0.0), (100.0, 0.0), (101.0, 0.17), (200.0, 0.17)]

test "on uneven heights, a lip limit below 3/16 in gets a caution" {
  tab = open_survey(surveyed(small_lip, [1.0], :added([0.0, 0.02])))
  expect cautions(tab).is_empty()
  enter(tab, "Tallest lip", "0.125")
  tab.set_printing(true)
  expect tab.is_visible("No findings")
    and tab.is_visible("Some heights are uneven, so lips of up to 3/16 in (4.8 mm) may be missed.")
}

test "on exact heights, only a lip limit below 2 mm does" {
  tab = open_survey(surface(small_lip))
  enter(tab, "Tallest lip", "0.125")
  expect rows(tab, "findings") == ["1 | Lip | 8.33 ft | 8.42 ft | 0.17 in | at most 0.125 in"]
  expect cautions(tab).is_empty()
  enter(tab, "Tallest lip", "0.05")
  expect cautions(tab) == ["Lips of up to 2 mm (0.08 in) may be missed, whatever your limit."]
  expect rows(tab, "findings") == ["1 | Lip | 8.33 ft | 8.42 ft | 0.17 in | at most 0.05 in"]
}
