import ../drawing/scales { Plot }
import ../rules/profile { Profile }
import ../rules/reading { Reading }

// The level is designed at this size, and then scaled to its length on the screen.
const design_width = 240.0
const design_height = 26.0

// The straightedge, the daylight under it, and the points that it rests on.
pub view Level(reading: Reading, profile: Profile, plot: Plot, is_steep: Bool, is_hollow: Bool) {
  (span, line) = (reading.edge.span, reading.edge.underside)
  (left, right) = (plot.x(span.from), plot.x(span.to))
  left_y = plot.y(line.point_at(span.from).height)
  right_y = plot.y(line.point_at(span.to).height)
  tilt = (right_y - left_y) / (right - left)

  <path class="daylight" d="{plot.whole_line(profile.outline(span))}V{right_y}L{left},{left_y}Z"/>
  <path
    class="daylight"
    class.over={is_hollow}
    d="{plot.whole_line(profile.outline(reading.support))}Z"
  />

  <path
    class="feeler"
    d="M{plot.x(reading.deepest.station)},{plot.y(reading.deepest.height)}v{-F64(reading.gap) * plot.gain}"
  />

  // It's sheared and not turned, so that its ends stay upright and never lean into a step.
  <g class="level" transform="matrix(1 {tilt} 0 1 {left} {left_y})">
    <Body width={right - left} slope={reading.slope} is_steep={is_steep}/>
  </g>

  // From far enough away it would be too small to find.
  if right - left < 10.0 { <circle class="here" cx={left} cy={left_y - 6.0} r="6"/> }
  for i, station in [reading.support.from, reading.support.to] key i {
    <path class="contact" d="M{plot.x(station)},{plot.y(line.point_at(station).height)}l5,9h-10Z"/>
  }
}

view Body(width: F64, slope: Int, is_steep: Bool) {
  scale = (width / design_width).clamp(0.45, 1.5)
  height = design_height * scale
  cap = min(7.0 * scale, width / 4.0)

  <rect class="beam" y={-height} width={width} height={height}/>
  <rect class="rail" y={-3.0 * scale} width={width} height={3.0 * scale}/>
  <rect class="rail" y={-height} width={width} height={2.0 * scale}/>
  <rect class="cap" y={-height} width={cap} height={height}/>
  <rect class="cap" x={width - cap} y={-height} width={cap} height={height}/>
  if width > 105.0 {
    <g transform="translate({width / 2.0} {-height / 2.0}) scale({scale})">
      <rect class="cap" x="-100" y="-5" width="44" height="9" rx="4.5"/>
      <Vial slope={slope}/>
      <rect class="display" class.over={is_steep} x="44" y="-8.5" width="58" height="16" rx="2"/>
      <text class="digits" x="73" y="4">"{(F64(slope.abs()) / 100.0).to_fixed(2)}%"</text>
    </g>
  }
}

// The bubble floats toward the high end.
view Vial(slope: Int) {
  <rect class="vial" x="-27" y="-7" width="54" height="13" rx="6.5"/>
  <ellipse class="bubble" cx={(F64(slope) / 55.0).clamp(-19.0, 19.0)} cy="-1.5" rx="6" ry="3.5"/>
  <path class="vial-marks" d="M-8,-7v13M8,-7v13"/>
}
