// Where the straightedge lies, and which stretch of the route is in the close-up.
import ../drawing/scales { whole }
import ../drawing/viewport
import ../rules/findings { Finding }
import ../rules/geometry { Span }
import ../rules/verdicts { cited_slope, judge_gap, judge_slope }
import ../source { Route }
import ./survey

var station = opening_station()
var wanted_view = view_around(opening_station())
var last_shown: Finding? = none
pub var is_sweeping = false

// A change of limits can renumber that finding, or do away with it.
pub live chosen = survey.findings.find_where(finding => @last_shown == finding)

pub live shown = viewport.fit(@wanted_view, survey.profile.span())
pub live sample = sample_for(@station)
pub live reading = survey.readings[@sample]
pub live middle = @reading.edge.span.middle()

pub live slope_verdict =
  judge_slope(@reading, survey.layout, survey.landings, survey.marks, survey.limits)

pub live gap_verdict = judge_gap(@reading, survey.profile, survey.layout, survey.limits)

pub live slope_cited =
  cited_slope(@reading, survey.layout, survey.landings, survey.marks, survey.limits)

// Near each end of the route, many samples give the same position. Skipping those means that a key
// always moves the straightedge if it can be moved.
fn sample_for(wanted: Int) -> Int {
  profile = survey.profile
  first = survey.readings[0].edge.span.middle()
  last = survey.readings[profile.piece_count()].edge.span.middle()
  if wanted <= first { return profile.piece_at(first) }
  if wanted >= last {
    return profile.points.partition_point(point => point.station < last)
  }

  profile.nearest_sample(wanted)
}

// A route opens with the straightedge on its first finding.
fn opening_station() -> Int {
  survey.findings.map(finding => finding.worst_at).min() else survey.profile.span().from
}

fn view_around(middle: Int) -> Span { viewport.around(middle, close_view()) }

// A phone shows less of the route, so that the straightedge is still large enough to read.
fn close_view() -> Int {
  survey.limits.straightedge * (if Window.size().0 < 600 { 2 } else { 4 })
}

pub fn open(route: Route) {
  survey.open(route)
  set_down_at(opening_station())
  @wanted_view = view_around(@station)
}

pub fn look_at(span: Span) { @wanted_view = span }

// It always lands on a sampled position, so a reading by hand can't disagree with the findings.
pub fn set_down_at(wanted: Int) {
  @station = wanted
  @last_shown = none
  @is_sweeping = false
}

// Moves it by a number of samples, and keeps it in view.
pub fn slide_by(samples: Int) {
  index = (@sample + samples).clamp(0, survey.profile.piece_count())
  set_down_at(survey.profile.points[index].station)
  look_at(viewport.revealing(@shown, @reading.edge.span))
}

// Zooms about the straightedge, if that's in view.
pub fn zoom(scale: F64) {
  anchor = if @shown.has(@middle) { @middle } else { @shown.middle() }
  look_at(viewport.zoomed(@shown, anchor, scale, survey.profile.span()))
}

pub fn show_whole_route() { look_at(survey.profile.span()) }

pub fn show_finding(index: Int) {
  finding = survey.findings.get(index) else return
  show_span(finding.span)
  @last_shown = finding
  @station = finding.worst_at
}

pub fn show_span(span: Span) {
  set_down_at(span.middle())
  length = max(span.length() + 2 * survey.limits.straightedge, close_view())
  look_at(viewport.around(span.middle(), length))
}

// Goes on from the finding that was last shown, or else from where the straightedge lies.
pub fn step_through_findings(direction: Int) {
  count = survey.findings.size
  if count == 0 { return }
  next = match @chosen {
    some(index) => index + direction
    none if direction > 0 => survey.findings.count(finding => finding.span.from <= @middle)
    none => survey.findings.find_last_where(finding => finding.span.to < @middle) else -1
  }

  show_finding(next.floor_mod(count))
}

pub fn toggle_sweep() {
  if @is_sweeping {
    @is_sweeping = false
  } else {
    route = survey.profile.span()
    set_down_at(
      if @reading.edge.span.to == route.to {
        survey.readings[0].edge.span.middle()
      } else {
        @middle
      }
    )
    @is_sweeping = true
  }
}

const milliseconds_to_cross_view = 4000.0

task sweep {
  run while @is_sweeping

  var last_frame = await Window.next_frame()
  while @reading.edge.span.to < survey.profile.span().to {
    now = await Window.next_frame()
    @station += whole(
      F64(@shown.length()) * min(now - last_frame, 100.0) / milliseconds_to_cross_view
    )
    look_at(viewport.revealing(@shown, @reading.edge.span))
    last_frame = now
  }

  @is_sweeping = false
}
