import icons { Icon }
import extra/data_table
import ../report { mark_rows }
import ../rules/marks { Mark }
import ../state/bench
import ../state/survey
import ../units { Unit }
import ./long_table { LongTable }
import ./mark_form { MarkForm }
import ./stage { return_to_stage }
import ./toolbar { IconButton }

type Form = closed | adding | editing(Mark)

pub view MarksPanel() {
  var form = Form.closed

  task close_with_route {
    restart on survey.route

    @form = :closed
  }

  fn close() {
    @form = :closed
    Window.focus("add-mark")
  }

  fn remove(mark: Mark) {
    survey.set_marks(survey.marks.without(mark))
    if @form == :editing(mark) { @form = :closed }
    Window.focus("add-mark")
  }

  <section
    id="marking"
    class="panel"
    class.unmarked={survey.marks.all.is_empty()}
    aria-label="Marks"
  >
    <header>
      <h2>"Marks"</h2>
      <p>"Mark each street crossing, and each sidewalk that follows a hill."</p>
      <button id="add-mark" class="small" on.click={@form = :adding}>
        <Icon name={icons.plus}/>"Add a mark"
      </button>
    </header>
    match @form {
      :closed => {}
      :adding => <MarkForm on.close={close()}/>
      :editing(mark) => <MarkForm key={mark.span.from} edited={mark} on.close={close()}/>
    }
    if not survey.marks.all.is_empty() {
      <MarksTable on.edit={@form = :editing(value)} on.remove={remove(value)}/>
    }
  </section>
}

view MarksTable(on.edit: Mark, on.remove: Mark) {
  live rows = mark_rows(survey.marks, survey.limits)
  live columns = [
    data_table.column("kind", "Mark", width: 160, cell_class: "card-top"),
    data_table.column("from", "Start", width: 104),
    data_table.column("to", "End", width: 104),
    data_table.column("grade", "Street's grade", sortable: false, width: 140),
    data_table.column("limit", "Limit", sortable: false, width: 132),
    data_table.actions_column("Edit or remove", width: 96),
  ]
  live table =
    data_table.table(@rows, row => "{row.from}", @columns, default_sort: "from", is_paged: false)

  fn show(mark: Mark) {
    bench.show_span(mark.span)
    return_to_stage()
  }

  <LongTable table={@table} label="Marks" id="marks" class="in-pane">
    view cell(row, field) {
      mark = survey.marks.at(row.from) else return
      which = "the mark at {survey.system.station(row.from)}"
      match field {
        "kind" => <button
          class="plain row-link swatch part-{row.kind.name}"
          aria-label="Show {which}"
          on.click={show(mark)}
        >
          {row.kind.title}
        </button>
        "from" => "{survey.system.station(row.from)}"
        "to" => "{survey.system.station(row.to)}"
        "grade" if row.grade is some(grade) => "{Unit.percent.brief(grade)}"
        "grade" => "–"
        "limit" => "at most {Unit.percent.brief(row.limit)}"
        else => <span class="mark-actions">
          <IconButton label="Edit {which}" icon={icons.pencil} on.click={on.edit(mark)}/>
          <IconButton label="Remove {which}" icon={icons.trash_2} on.click={on.remove(mark)}/>
        </span>
      }
    }
  </LongTable>
}
