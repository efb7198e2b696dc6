import ../drawing/scales { Across, Plot }
import ../rules/geometry { Point }
import ../rules/reading { Reading }
import ../state/bench
import ../state/survey
import ./level { Level }
import ./scenery { Ground, PartBands, Ruler }

const height = 372.0
const floor = 348.0

// The top of the straightedge in each position. Leaving room for all that are in view keeps it in
// the picture, and keeps the picture still while it's dragged.
live highest_ends = survey.readings.map(highest_end)

fn highest_end(reading: Reading) -> Point {
  (span, line) = (reading.edge.span, reading.edge.underside)
  Point {
    station: span.middle(),
    height: line.point_at(if reading.slope > 0 { span.to } else { span.from }).height,
  }
}

fn plot_for(across: Across) -> Plot {
  points = survey.profile.outline(across.span) + across.visible(@highest_ends)
  Plot.fitting(across, points.map(point => point.height), 76.0, floor - 78.0, 6.0)
}

pub view CloseUp(across: Across) {
  live plot = plot_for(across)

  <svg id="close-up" viewBox="0 0 {across.width} {height}" role="img" aria-label="Straightedge">
    <PartBands across={across} floor={floor}/>
    <Ground plot={@plot} floor={floor}/>
    <Ruler across={across} floor={floor}/>
    <text class="stretch" x="10" y="44">"Heights ×{@plot.stretch().to_fixed(1)}"</text>
    <Level
      reading={bench.reading}
      profile={survey.profile}
      plot={@plot}
      is_steep={false}
      is_hollow={false}
    />
  </svg>
}
