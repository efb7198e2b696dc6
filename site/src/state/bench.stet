// Where the straightedge lies, and which stretch of the route is in the close-up.
import ../drawing/viewport
import ../rules/geometry { Span }
import ../rules/verdicts { judge_gap, judge_slope }
import ../source { Source }
import ./survey

var station = opening_station()
var wanted_view = view_around(opening_station())

pub live shown = viewport.fit(@wanted_view, survey.profile.span())
pub live sample = within_reach(survey.profile.nearest_sample(@station))
pub live reading = survey.readings[@sample]
pub live middle = @reading.edge.span.middle()
pub live slope_verdict = judge_slope(@reading, survey.report.layout, survey.limits)
pub live gap_verdict = judge_gap(@reading, survey.profile, survey.report.layout, survey.limits)

// Near each end of the route, many samples give the same position. Skipping those means that a key
// always moves the straightedge if it can be moved.
fn within_reach(index: Int) -> Int {
  profile = survey.profile
  first = profile.piece_at(survey.readings[0].edge.span.middle())
  last_middle = survey.readings[profile.piece_count()].edge.span.middle()
  index.clamp(first, profile.points.partition_point(point => point.station < last_middle))
}

// A route opens with the straightedge on its first finding.
fn opening_station() -> Int {
  survey.report.findings.map(finding => finding.worst_at).min() else survey.profile.span().from
}

fn view_around(middle: Int) -> Span { viewport.around(middle, 4 * survey.limits.straightedge) }

pub fn open(source: Source) {
  survey.open(source)
  @station = opening_station()
  @wanted_view = view_around(@station)
}

pub fn look_at(span: Span) { @wanted_view = span }

// It always lands on a sampled position, so a reading by hand can't disagree with the findings.
pub fn set_down_at(wanted: Int) { @station = wanted }

// Moves it by a number of samples, and keeps it in view.
pub fn slide_by(samples: Int) {
  @station = survey.profile.points[within_reach(@sample + samples)].station
  look_at(viewport.revealing(@shown, @reading.edge.span))
}

// Zooms about the straightedge, if that's in view.
pub fn zoom(scale: F64) {
  anchor = if @shown.has(@middle) { @middle } else { @shown.middle() }
  look_at(viewport.zoomed(@shown, anchor, scale, survey.profile.span()))
}

pub fn show_whole_route() { look_at(survey.profile.span()) }
