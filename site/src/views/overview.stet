import ../drawing/scales { Across, Plot }
import ../drawing/viewport
import ../state/bench
import ../state/survey
import ./finding_tags { FailingGround, Flags }
import ./mark_bars { MarkBars }
import ./strip { Strip }

const height = 96.0
const floor = 89.0

// The whole route, with a frame around what's in the close-up.
pub view Overview(width: F64) {
  live across = Across { span: survey.profile.span(), width }
  live plot = Plot.fitting(
    @across,
    survey.profile.points.map(point => point.height),
    28.0,
    floor - 8.0,
    100.0,
  )
  live frame = @across.edges(bench.shown)

  fn go_to(x: F64) {
    bench.set_down_at(@across.station(x))
    bench.look_at(viewport.around(@across.station(x), bench.shown.length()))
  }

  <Strip
    id="overview"
    width={width}
    height={height}
    aria-label="The whole route from the side"
    on.scrub={go_to(value)}
  >
    <path class="ground" d={@plot.area(survey.profile.points, floor)}/>
    <path class="surface" d={@plot.line(survey.profile.points)}/>
    <FailingGround plot={@plot}/>
    for part in survey.parts key part.span.from {
      <rect
        class="part part-{part.kind.name}"
        x={@across.x(part.span.from)}
        y={floor}
        width={@across.pixels(part.span.length())}
        height={height - floor}
      />
    }
    <MarkBars across={@across} y={0.0}/>
    <rect
      class="frame"
      x={@frame.0}
      y="1"
      width={max(@frame.1 - @frame.0, 2.0)}
      height={height - 2.0}
      rx="4"
    />
    <Flags plot={@plot}/>
    <circle
      class="here"
      cx={@across.x(bench.middle)}
      cy={@plot.y(survey.profile.point_at(bench.middle).height)}
      r="4"
    />
  </Strip>
}
