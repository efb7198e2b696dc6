// Where the straightedge lies, and which stretch of the route is in the close-up.
import ../drawing/viewport
import ../rules/geometry { Span }
import ../source { Source }
import ./survey

var station = opening_station()
var wanted_view = view_around(opening_station())

pub live shown = viewport.fit(@wanted_view, survey.profile.span())
pub live sample = survey.profile.nearest_sample(@station)
pub live reading = survey.readings[@sample]

// A route opens with the straightedge on its first finding.
fn opening_station() -> Int {
  survey.report.findings.map(finding => finding.worst_at).min() else survey.profile.span().from
}

fn view_around(middle: Int) -> Span { viewport.around(middle, 4 * survey.limits.straightedge) }

pub fn open(source: Source) {
  survey.open(source)
  @station = opening_station()
  @wanted_view = view_around(@station)
}
