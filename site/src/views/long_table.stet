import fields
import extra/data_table

// A data table prints no more rows than this, and leaves empty sheets in place of the rest.
const most_rows_printed = 10_000

var is_printing = false

task follow_printing {
  loop {
    await Window.wait_for(["beforeprint"])
    @is_printing = true
    await Window.wait_for(["afterprint"])
    @is_printing = false
  }
}

// A data table in one long list, whose rows are all printed, however many there are.
pub view LongTable<T: fields.Fields + Owned + Copy>(
  table: data_table.table<T>,
  label: Str,
  empty: Str = "",
  cell: view(T, Text),
  ...div,
) {
  <data_table.Table table={table} label={label} empty={empty} ...>
    view body() {
      if @is_printing and table.positions.size > most_rows_printed {
        for index, row in table.page key row.id {
          <data_table.TableRow table={table} index={index} row={row} cell={cell}/>
        }
      } else {
        <data_table.Rows table={table}>
          view row(index, row) {
            <data_table.TableRow table={table} index={index} row={row} cell={cell}/>
          }
        </data_table.Rows>
      }
    }
  </data_table.Table>
}
