// Steps and routes that the page tests share.
import test_tabs { BrowserTab, css, open_tab }
import ./rules/profile { Profile }
import ./rules/streets { block }
import ./rules/surfaces { surface }
import ./units { Unit }

// Twenty feet of level walkway. It has a hollow of 0.4 in at 4.5 ft, and a lip of 0.48 in at 12 ft.
pub const walkway = [
  (0.0, 0.0), (48.0, 0.0), (54.0, -0.4), (60.0, 0.0), (144.0, 0.0), (145.0, 0.48), (240.0, 0.48),
]

// The corners are in inches, and the file has a height at every inch.
pub fn heights(corners: [(F64, F64)]) -> Text { file_of(surface(corners)) }

pub fn file_of(profile: Profile) -> Text {
  rows = profile.points.map(
    point => "{Unit.inches.brief_digits(point.station)},{Unit.inches.brief_digits(point.height)}"
  )
  "distance_in,height_in\n{rows.join("\n")}"
}

pub fn paste_route(tab: BrowserTab, text: Str) {
  tab.click("Open heights")
  tab.paste("Or paste the heights", text)
  tab.click("Inspect this route")
}

pub fn open_route(corners: [(F64, F64)]) -> BrowserTab {
  tab = open_tab("/")
  paste_route(tab, heights(corners))
  tab
}

pub fn enter(tab: BrowserTab, label: Str, text: Str) {
  tab.type(label, text)
  tab.press("enter")
}

// With a grade it's along a street, and otherwise a crossing.
pub fn add_mark(tab: BrowserTab, from: Str, to: Str, grade: Str? = none) {
  tab.click("Add a mark")
  tab.type("Start of the mark", from)
  tab.type("End of the mark", to)
  if grade is some(percent) {
    tab.type("Kind", "Along a street")
    tab.type("Grade of the street", percent)
  }

  tab.click("Save the mark")
}

pub fn marked_block(grade: Str = "7") -> BrowserTab {
  tab = open_route(block())
  add_mark(tab, "0", "17")
  add_mark(tab, "30", "130", grade: grade)
  tab
}

pub fn route_heading(tab: BrowserTab) -> List<Text> { tab.texts(css(".route-heading hgroup > *")) }

pub fn position(tab: BrowserTab) -> Text { tab.texts(css(".position")).join("") }

// A gauge's figure, its verdict and its note.
pub fn gauge(tab: BrowserTab, id: Str) -> List<Text> { tab.texts(css("#{id} > :not(h3)")) }

pub fn stage_width(tab: BrowserTab) -> F64 {
  box = tab.attribute("Straightedge", "viewBox") else panic("it's an SVG")
  box.words().list()[2].to_float() else panic("that's the width")
}

// Points at a share of the close-up's width. On level ground, the straightedge is at y = 165.
pub fn point(tab: BrowserTab, share: F64, y: F64 = 165.0) {
  tab.point_at("Straightedge", share * stage_width(tab), y)
}

// The first and last marks on the close-up's ruler.
pub fn ruler(tab: BrowserTab) -> Text {
  marks = tab.texts(css(".ruler text"))
  "{marks[0]} to {marks[marks.size - 1]}"
}

// Two runs with a flat of 48 in between them. The second rises 15 in along 150, which is 10%.
pub const ramp = [(0.0, 0.0), (240.0, 18.0), (288.0, 18.0), (438.0, 33.0), (510.0, 33.0)]

// The kind of each finding in the list.
pub fn kinds(tab: BrowserTab) -> List<Text> { tab.texts(css("#findings .row-link")) }

// Each row of a table, with bars between its cells.
pub fn rows(tab: BrowserTab, id: Str) -> List<Text> {
  columns = tab.count(css("#{id} thead th"))
  tab.texts(css("#{id} tbody td")).chunks(columns).map(cells => cells.join(" | "))
}
