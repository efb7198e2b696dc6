import ../rules/verdicts { Verdict }
import ../state/bench
import ../state/survey

// What the straightedge reads where it lies now.
pub view Gauges() {
  (reading, system) = (bench.reading, survey.system)

  <section class="gauges" aria-label="Readings">
    <p class="position">
      "{system.station(reading.edge.span.from)} to {system.station(reading.edge.span.to)}"
    </p>
    <Gauge id="slope" title="Slope" verdict={bench.slope_verdict} cited={bench.slope_cited}>
      if reading.slope > 0 {
        "Rising"
      } else if reading.slope < 0 {
        "Falling"
      } else {
        "Dead level"
      }
    </Gauge>
    <Gauge id="gap" title="Gap beneath" verdict={bench.gap_verdict}>
      if bench.gap_verdict.outcome == :overhanging {
        "{system.length(reading.gap)} between its supports"
      } else {
        "Supports are {system.length(reading.support.length())} apart"
      }
    </Gauge>
    <RiseGauge/>
  </section>
}

view RiseGauge() {
  if survey.ramps.first_where(ramp => ramp.span.has(bench.middle)) is some(ramp) {
    verdict = Verdict(:tall_ramp, ramp.rise, survey.limits.max_rise)
    so_far =
      survey.leveled.point_at(bench.middle).height - survey.leveled.point_at(ramp.span.from).height

    <Gauge id="rise" title="Ramp's total rise" verdict={verdict}>
      "{survey.system.length(so_far.abs())} to this point"
    </Gauge>
  } else {
    <div id="rise" class="gauge">
      <h3>"Ramp's total rise"</h3><strong class="muted">"–"</strong><small>"Not on a ramp"</small>
    </div>
  }
}

// `cited` is the figure that the findings go by, which may be lower than the one that's read.
view Gauge(title: Str, verdict: Verdict, cited: Int? = none, children: view(), ...div) {
  limit = survey.system.unit_for(verdict.kind).brief(verdict.limit)
  which = if verdict.kind == :sloped_landing { "landing limit" } else { "limit" }

  <div class="gauge gauge-{verdict.outcome.name}" ...>
    <h3>{title}</h3>
    <strong>{survey.system.reading(verdict.kind, verdict.value, verdict.limit)}</strong>
    <p>
      match verdict.outcome {
        :within => "Within the {limit} {which}"
        :over => "Over the {limit} {which}"
        :across_face => "Due to a listed lip or step"
        :across_foot => "Due to the foot of a ramp"
        :overhanging => "Under a free end, not judged"
      }
    </p>
    if cited is some(figure) and figure < verdict.value {
      <p>"{survey.system.reading(verdict.kind, figure, verdict.limit)} without the lip or step"</p>
    }
    <small>children()</small>
  </div>
}
