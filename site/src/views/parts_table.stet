import extra/data_table
import ../report { PartRow, part_rows }
import ../rules/geometry { Span }
import ../rules/parts { Part }
import ../state/bench
import ../state/survey
import ../units { Unit }
import ./long_table { LongTable }
import ./stage { return_to_stage }

pub view PartsTable() {
  live rows = part_rows(survey.profile, survey.layout, survey.parts, survey.ramps)
  live columns = [
    data_table.column("kind", "Part", width: 144, cell_class: "card-top"),
    data_table.column("from", "Start", width: 100),
    data_table.column("to", "End", width: 100),
    data_table.column("length", "Length", width: 120),
    data_table.column("slope", "Mean slope", width: 124),
    data_table.column("rise", "Rise", width: 108),
    data_table.column("ramp_rise", "Ramp total", width: 120),
  ]
  live table =
    data_table.table(@rows, row => "{row.from}", @columns, default_sort: "from", is_paged: false)

  fn show(row: PartRow) {
    bench.show_span(Span { from: row.from, to: row.to })
    return_to_stage()
  }

  <LongTable table={@table} label="Parts of the route" id="parts" class="in-pane">
    view cell(row, field) {
      (system, limits) = (survey.system, survey.limits)
      match field {
        "kind" => <button
          class="plain row-link swatch part-{row.kind.name}"
          aria-label="Show {row.kind.title} at {system.station(row.from)}"
          on.click={show(row)}
        >
          {row.kind.title}
        </button>
        "from" => "{system.station(row.from)}"
        "to" => "{system.station(row.to)}"
        "length" => "{survey.length_of(Part { kind: row.kind, span: Span { from: row.from, to: row.to } })}"
        "rise" => "{system.length(row.rise)}"
        "slope" if row.slope is some(slope) => "{Unit.percent.text(slope, 2)}"
        "ramp_rise"
          if row.ramp_rise is some(rise) => "{system.reading(:tall_ramp, rise, limits.max_rise)}"
        else => "–"
      }
    }
  </LongTable>
}
