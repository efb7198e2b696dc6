// Charts of what the straightedge reads in every position, lined up under the close-up.
import ../drawing/scales { Across, Plot }
import ../rules/geometry { Point }
import ../rules/reading { Reading }
import ../rules/verdicts { Verdict, judge_gap, judge_slope }
import ../state/bench
import ../state/survey
import ./strip { Strip }

const height = 74.0
const label_room = 22.0

// `failures` has the readings that fail, and zero for the rest.
data Series {
  readings: List<Point> = [],
  failures: List<Point> = [],
  limits: List<Point> = [],
  ceiling: Int,
}

live slopes = series(
  survey.readings,
  max(
    survey.marks.steepest_along(survey.profile.span(), survey.limits),
    survey.limits.max_ramp_slope,
  ) * 3 / 2,
  reading => judge_slope(reading, survey.layout, survey.landings, survey.marks, survey.limits),
)

live gaps = series(
  survey.readings,
  survey.limits.max_gap * 2,
  reading => judge_gap(reading, survey.profile, survey.layout, survey.limits),
)

// Readings are cut off at the ceiling, or one step would flatten all the others.
fn series(readings: [Reading], ceiling: Int, judge: fn(Reading) -> Verdict) -> Series {
  var all = Series { ceiling: max(ceiling, 1) }
  for reading in readings {
    verdict = judge(reading)
    point = Point { station: reading.edge.span.middle(), height: min(verdict.value, all.ceiling) }
    all.readings.push(point)
    all.failures.push(if verdict.outcome == :over { point } else { Point { ..point, height: 0 } })
    all.limits.push(Point { ..point, height: verdict.limit })
  }

  all
}

pub view Traces(across: Across) {
  <Trace id="slope-trace" title="Slope in every position" values={@slopes} across={across}/>
  <Trace id="gap-trace" title="Gap in every position" values={@gaps} across={across}/>
}

view Trace(title: Str, values: Series, across: Across, ...svg) {
  live plot = Plot {
    across,
    datum: 0,
    datum_y: height - 1.0,
    gain: (height - label_room) / F64(values.ceiling),
  }

  <Strip
    width={across.width}
    height={height}
    class="trace"
    aria-label={title}
    on.scrub={bench.set_down_at(across.station(value))}
    ...
  >
    <path class="readings" d={@plot.area(values.readings, height)}/>
    <path class="failures" d={@plot.area(values.failures, @plot.datum_y)}/>
    <path class="limit" d={@plot.line(values.limits)}/>
    <text x="10" y="15">"{title} · dashed is the limit, red fails"</text>
    if values.readings.get(bench.sample) is some(point) {
      <circle class="here" cx={@plot.x(point.station)} cy={@plot.y(point.height)} r="4"/>
    }
  </Strip>
}
