import icons { Icon }
import uploads
import widgets/dialog
import ../column_unit { ColumnUnit }
import ../headings { headings_of }
import ../source { Source, Upload }
import ../state/opening
import ../state/survey
import ../units { length_units }

// A browser's text box is slow with more than this in it, so a longer file isn't shown.
const most_bytes_shown = 100_000

type Preview = empty | good(Text) | bad(Text)

pub view OpenDialog(on.close) {
  var name = ""
  var text = ""
  var stations = ColumnUnit(survey.system.long)
  var heights = ColumnUnit(survey.system.short)
  var is_unreadable = false
  live source = source_of(@name, @text, @stations, @heights)
  live preview = if @is_unreadable {
    Preview.bad("That file isn't plain text. Save it as CSV.")
  } else {
    preview_of(@source)
  }

  fn set_text(changed: Str) {
    (headings, is_first) = (headings_of(changed), @text.is_blank())
    @stations.follow(headings?.0, is_first)
    @heights.follow(headings?.1, is_first)
    @text = changed
    @is_unreadable = false
  }

  action read_first(files: List<File>) {
    restart if running

    file = files.first() else return
    content = await Files.read_text(file)
    set_text(content else "")
    @is_unreadable = content is none
    @name = Files.name(file).cut_last('.').0
  }

  action submit() {
    skip if running

    if @preview is not :good(_) { return }
    if @source is some(source) and await opening.open(source) { await on.close() }
  }

  <dialog.Dialog aria-label="Open a route" class="open-route" on.close={on.close()}>
    <form on.submit={submit()}>
      <h2>"Open a route"</h2>
      <p class="muted">
        "Give two columns: the distance along the route, and the height there. A height every inch or closer works best. Nothing leaves your browser."
      </p>
      <uploads.DropZone class="row drop" on.files={read_first(value)}>
        <uploads.FileButton accept=".csv,.tsv,.txt" multiple={false} on.files={read_first(value)}>
          <Icon name={icons.file_up}/>"Choose a file"
        </uploads.FileButton>
        <span class="muted">"or drop one here"</span>
      </uploads.DropZone>
      if @text.size <= most_bytes_shown {
        <label>
          "Or paste the heights"
          <textarea
            spellcheck="false"
            placeholder="distance_in,height_in\n0,0.00\n1,0.02"
            value={@text}
            on.input={set_text(value)}
          ></textarea>
        </label>
      } else {
        <button type="button" on.click={set_text("")}>"Clear these heights"</button>
      }
      <div class="pair">
        <UnitChoice label="Distances are in" column={edit @stations}/>
        <UnitChoice label="Heights are in" column={edit @heights}/>
      </div>
      <UnitQuestion subject="distances" column={@stations}/>
      <UnitQuestion subject="heights" column={@heights}/>
      <label>"Name" <input value={edit @name}/></label>
      match @preview {
        :empty => {}
        :good(summary) => <p class="alert success" role="status">{summary}</p>
        :bad(problem) => <p class="alert danger" role="alert">{problem}</p>
      }
      <footer>
        <button type="button" on.click={on.close()}>"Cancel"</button>
        <button class="primary" disabled={@preview is not :good(_)}>"Inspect this route"</button>
      </footer>
    </form>
  </dialog.Dialog>
}

view UnitChoice(label: Str, edit column: ColumnUnit) {
  <label>
    {label}
    <select value={@column.unit()} on.change={@column.choose(value)}>
      if @column.unit() is none { <option value="">"Choose a unit"</option> }
      for choice in length_units { <option value={choice.name}>{choice.name}</option> }
    </select>
  </label>
}

view UnitQuestion(subject: Str, column: ColumnUnit) {
  if column.unit() is not none { return }

  <p class="alert warning" role="alert">
    match column.heading?.names {
      some(:several) => "The heading of the {subject} names several units. "
      some(:unmatched) => "It isn't clear which heading the {subject} have. "
      else => "The heading of the {subject} names no unit. "
    }
    "Choose the unit that they're in."
  </p>
}

// There's nothing to open until there are heights, and both units are known.
fn source_of(name: Str, text: Str, stations: ColumnUnit, heights: ColumnUnit) -> Source? {
  if text.is_blank() { return none }
  :upload(Upload { name, text, station_unit: try stations.unit(), height_unit: try heights.unit() })
}

// The totals make a wrong unit easy to spot.
fn preview_of(source: Source?) -> Preview {
  given = source else return :empty
  route = given.route() catch problem { return :bad(problem.message) }
  heights = route.profile.points.map(point => point.height)
  length = survey.system.station(route.profile.span().length())
  relief = survey.system.length((heights.max() else 0) - (heights.min() else 0))
  :good(
    "{heights.size.with_commas()} heights along {length}, with {relief} from lowest to highest."
  )
}
