// What the close-up shows around the straightedge.
import ../drawing/scales { Across, Plot }
import ../rules/parts { Part }
import ../state/survey
import ../units { Unit }

// A rough width for one letter of a label, in pixels.
pub const letter_width = 6.8

pub view Ground(plot: Plot, floor: F64) {
  live area = plot.area(survey.profile.points, floor)

  <pattern id="aggregate" width="46" height="38" patternUnits="userSpaceOnUse" x={plot.x(0) % 46.0}>
    <path
      class="aggregate"
      d="M5,6l4,1-3,3ZM30,24l3,-3 1,4ZM21,9h1M39,11h1M12,27h1M24,34h1M42,33h1"
    />
  </pattern>
  <path class="ground" d={@area}/>
  <path class="grain" d={@area}/>
  <path class="surface" d={plot.line(survey.profile.points)}/>
}

// A band of color for each part, with its name along the top.
pub view PartBands(across: Across, floor: F64) {
  for part in survey.parts.filter(part => part.span.overlaps(across.span)) key part.span.from {
    (left, right) = across.edges(part.span)
    labels: List<Text> = ["{part.kind.title} · {size_of(part)}", part.kind.title]

    <g class="part part-{part.kind.name}">
      <rect class="wash" x={left} width={right - left} height={floor}/>
      <rect class="band" x={left} width={right - left} height="26"/>
      if labels.first_where(label => F64(label.size) * letter_width < right - left) is some(label) {
        <text x={(left + right) / 2.0} y="17">{label}</text>
      }
    </g>
  }
}

fn size_of(part: Part) -> Text {
  line = survey.layout.line_of(part, survey.profile)
  match part.kind {
    :step => survey.system.length(line.rise().abs())
    :landing | :short_flat => survey.length_of(part)
    :walkway | :ramp_up | :ramp_down | :crossing | :street =>
      "{survey.system.station(line.run())} at {Unit.percent.text(line.slope().abs(), 2)}"
  }
}

pub view Ruler(across: Across, floor: F64) {
  <g class="ruler">
    <rect y={floor} width={across.width} height="24"/>
    for station in across.ticks(survey.system.long.size) {
      <path d="M{across.x(station)},26V{floor + 24.0}"/>
      <text x={across.x(station) + 5.0} y={floor + 16.0}>{survey.system.long.brief(station)}</text>
    }
  </g>
}
