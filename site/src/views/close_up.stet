import ../drawing/scales { Across, Plot }
import ../rules/geometry { Point }
import ../rules/reading { Reading }
import ../state/bench
import ../state/hand
import ../state/survey
import ../units { Unit }
import ./finding_tags { Brackets, FailingGround }
import ./level { Level }
import ./mark_bars { MarkBars }
import ./scenery { Ground, PartBands, Ruler }

const height = 372.0
const floor = 348.0

// The top of the straightedge in each position. Leaving room for all that are in view keeps it in
// the picture, and keeps the picture still while it's dragged.
live highest_ends = survey.readings.map(highest_end)

fn highest_end(reading: Reading) -> Point {
  (span, line) = (reading.edge.span, reading.edge.underside)
  Point {
    station: span.middle(),
    height: line.point_at(if reading.slope > 0 { span.to } else { span.from }).height,
  }
}

fn plot_for(across: Across) -> Plot {
  points = survey.profile.outline(across.span) + across.visible(@highest_ends)
  Plot.fitting(across, points.map(point => point.height), 76.0, floor - 78.0, 6.0)
}

// The margins give a finger something to take hold of, even when the level is drawn very small.
fn is_on_level(event: PointerEvent, plot: Plot) -> Bool {
  edge = bench.reading.edge
  nearest =
    edge.underside.point_at(plot.across.station(event.x).clamp(edge.span.from, edge.span.to))
  (event.x - plot.x(nearest.station)).abs() <= 16.0
    and -56.0 <= event.y - plot.y(nearest.height) <= 20.0
}

fn spoken(reading: Reading) -> Text {
  slope = Unit.percent.text(reading.slope, 2)
  "{survey.system.station(bench.middle)}, slope {slope}, gap {survey.system.length(reading.gap)}"
}

pub view CloseUp(across: Across) {
  live plot = plot_for(across)

  <svg
    id="close-up"
    viewBox="0 0 {across.width} {height}"
    class.holding={hand.is_holding}
    role="slider"
    tabindex="0"
    aria-label="Straightedge"
    aria-valuemin={0}
    aria-valuemax={survey.profile.piece_count()}
    aria-valuenow={bench.sample}
    aria-valuetext={spoken(bench.reading)}
    on.pointerdown={hand.press(event, across, is_on_level(event, @plot))}
    on.pointermove={hand.move(event, across)}
    on.pointerup={hand.lift(event, across)}
    on.pointercancel={hand.cancel(event)}
    on.wheel={hand.turn_wheel(event, across)}
    on.keydown={hand.press_key(event)}
  >
    <PartBands across={across} floor={floor}/>
    <Ground plot={@plot} floor={floor}/>
    <Ruler across={across} floor={floor}/>
    <MarkBars across={across} y={26.0}/>
    <FailingGround plot={@plot}/>
    <Brackets plot={@plot} floor={floor}/>
    <text class="stretch" x="10" y={if survey.marks.all.is_empty() { 44 } else { 62 }}>
      "Heights ×{@plot.stretch().to_fixed(1)}"
    </text>
    <Level
      reading={bench.reading}
      profile={survey.profile}
      plot={@plot}
      is_steep={bench.slope_verdict.outcome == :over}
      is_hollow={bench.gap_verdict.outcome == :over}
    />
  </svg>
}
