import extra/data_table
import ../state/bench
import ../state/survey
import ./long_table { LongTable }
import ./stage { return_to_stage }

pub view FindingsTable() {
  live columns = [
    data_table.column("number", "No.", width: 64, cell_class: "card-top"),
    data_table.column("finding", "Finding", width: 210, cell_class: "card-top"),
    data_table.column("from", "Start"),
    data_table.column("to", "End"),
    data_table.column("worst", "Worst reading", sortable: false, numeric: true),
    data_table.column("limit", "Limit", sortable: false, numeric: true),
  ]
  live table = data_table.table(
    survey.rows,
    row => "{row.number}",
    @columns,
    default_sort: "number",
    is_paged: false,
  )

  <LongTable
    table={@table}
    label="Findings"
    id="findings"
    empty="Nothing on this route breaks your limits."
  >
    view cell(row, field) {
      match field {
        "number" => <span class="pin-number">"{row.number}"</span>
        "finding" => <button
          class="plain row-link"
          aria-label="Show {row.number}: {row.finding}"
          aria-current={bench.chosen == row.number - 1}
          on.click={show(row.number - 1)}
        >
          {row.finding}
        </button>
        "from" => "{survey.system.station(row.from)}"
        "to" => "{survey.system.station(row.to)}"
        "worst" => <strong class="failing">{row.worst}</strong>
        else => "{row.limit}"
      }
    }
  </LongTable>
}

fn show(index: Int) {
  bench.show_finding(index)
  return_to_stage()
}
