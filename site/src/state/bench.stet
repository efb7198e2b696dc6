// Where the straightedge lies, and which stretch of the route is in the close-up.
import ../drawing/viewport
import ../rules/findings { Finding }
import ../rules/geometry { Span }
import ../rules/verdicts { judge_gap, judge_slope }
import ../source { Source }
import ./survey

var station = opening_station()
var wanted_view = view_around(opening_station())
var last_shown: Finding? = none

// A change of limits can renumber that finding, or do away with it.
pub live chosen = survey.findings.find_where(finding => @last_shown == finding)

pub live shown = viewport.fit(@wanted_view, survey.profile.span())
pub live sample = sample_for(@station)
pub live reading = survey.readings[@sample]
pub live middle = @reading.edge.span.middle()
pub live slope_verdict = judge_slope(@reading, survey.layout, survey.limits)
pub live gap_verdict = judge_gap(@reading, survey.profile, survey.layout, survey.limits)

// Near each end of the route, many samples give the same position. Skipping those means that a key
// always moves the straightedge if it can be moved.
fn sample_for(wanted: Int) -> Int {
  profile = survey.profile
  first = survey.readings[0].edge.span.middle()
  last = survey.readings[profile.piece_count()].edge.span.middle()
  if wanted <= first { return profile.piece_at(first) }
  if wanted >= last {
    return profile.points.partition_point(point => point.station < last)
  }

  profile.nearest_sample(wanted)
}

// A route opens with the straightedge on its first finding.
fn opening_station() -> Int {
  survey.findings.map(finding => finding.worst_at).min() else survey.profile.span().from
}

fn view_around(middle: Int) -> Span { viewport.around(middle, 4 * survey.limits.straightedge) }

pub fn open(source: Source) {
  survey.open(source)
  @last_shown = none
  @station = opening_station()
  @wanted_view = view_around(@station)
}

pub fn look_at(span: Span) { @wanted_view = span }

// It always lands on a sampled position, so a reading by hand can't disagree with the findings.
pub fn set_down_at(wanted: Int) { @station = wanted }

// Moves it by a number of samples, and keeps it in view.
pub fn slide_by(samples: Int) {
  @station =
    survey.profile.points[(@sample + samples).clamp(0, survey.profile.piece_count())].station
  look_at(viewport.revealing(@shown, @reading.edge.span))
}

// Zooms about the straightedge, if that's in view.
pub fn zoom(scale: F64) {
  anchor = if @shown.has(@middle) { @middle } else { @shown.middle() }
  look_at(viewport.zoomed(@shown, anchor, scale, survey.profile.span()))
}

pub fn show_whole_route() { look_at(survey.profile.span()) }

pub fn show_finding(index: Int) {
  finding = survey.findings.get(index) else return
  show_span(finding.span)
  @last_shown = finding
  @station = finding.worst_at
}

pub fn show_span(span: Span) {
  @last_shown = none
  @station = span.middle()
  length = max(span.length() + 2 * survey.limits.straightedge, 4 * survey.limits.straightedge)
  look_at(viewport.around(span.middle(), length))
}
