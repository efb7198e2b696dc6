// The findings, as they're tagged on the drawings.
import ../drawing/pins { place_pins }
import ../drawing/scales { Plot }
import ../rules/findings { Kind }
import ../state/survey
import ./scenery { letter_width }

// Kinds that often share ground have different lanes, which count up from the bottom.
table lane_of(kind: Kind) -> Int {
  :tall_ramp                                        => 0
  :steep_slope or :short_landing or :sloped_landing => 1
  :steep_crossing or :steep_street                  => 1
  :step or :lip or :hollow                          => 2
}

// A labeled bracket under each finding in the close-up.
pub view Brackets(plot: Plot, floor: F64) {
  for lane in 0..3 {
    y = floor - 15.0 - 22.0 * F64(lane)

    for pin in place_pins(survey.findings, plot.across, finding => lane_of(finding.kind) == lane) {
      row = survey.rows.get(pin.index) else continue
      label = "{row.number} · {row.finding} {row.worst}"
      <path class="bracket" d={bracket(plot, row.from, row.to, y)}/>
      <Tag
        x={pin.x}
        y={y}
        label={if tag_width(label) < pin.room { label } else { "{row.number}" }}
      />
    }
  }
}

// Drops from the surface to `y`, runs along, and comes back up.
fn bracket(plot: Plot, from: Int, to: Int, y: F64) -> Text {
  start_y = plot.y(survey.profile.point_at(from).height)
  end_y = plot.y(survey.profile.point_at(to).height)
  "M{plot.x(from)},{start_y + 4.0}V{y}H{plot.x(to)}V{end_y + 4.0}"
}

// A numbered flag over each finding in the overview. A whole ramp's goes under the surface, since
// it would often cover the flag of the short flat that caused it.
pub view Flags(plot: Plot) {
  for is_under in [false, true] {
    for pin in place_pins(
      survey.findings,
      plot.across,
      finding => (finding.kind == :tall_ramp) == is_under,
    ) {
      finding = survey.findings.get(pin.index) else continue
      y = plot.y(survey.profile.point_at(finding.span.middle()).height)
      <Tag x={pin.x} y={if is_under { y + 15.0 } else { y - 15.0 }} label="{pin.index + 1}"/>
    }
  }
}

// The failing ground, in red.
pub view FailingGround(plot: Plot) {
  live failing = survey.findings.filter(
    finding => finding.kind != :tall_ramp and finding.span.overlaps(plot.across.span)
  )

  <path
    class="failing-ground"
    d={@failing.map(finding => plot.line(survey.profile.outline(finding.span))).join("")}
  />
}

fn tag_width(label: Str) -> F64 { F64(label.char_count()) * letter_width + 11.2 }

view Tag(x: F64, y: F64, label: Str) {
  <g class="tag" transform="translate({x} {y})">
    <rect x={-tag_width(label) / 2.0} y="-9" width={tag_width(label)} height="18" rx="9"/>
    <text y="4">{label}</text>
  </g>
}
