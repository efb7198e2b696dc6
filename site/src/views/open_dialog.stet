import icons { Icon }
import uploads
import widgets/dialog
import ../heights_file { named_units }
import ../source { Source, Upload }
import ../state/opening
import ../state/survey
import ../units { Unit, length_units }

// A browser's text box is slow with more than this in it, so a longer file isn't shown.
const most_bytes_shown = 100_000

type Preview = empty | good(Text) | bad(Text)

pub view OpenDialog(on.close) {
  var draft = Upload {
    name: "",
    text: "",
    station_unit: survey.system.long,
    height_unit: survey.system.short,
  }

  var is_unreadable = false
  live preview = if @is_unreadable {
    Preview.bad("That file isn't plain text. Save it as CSV.")
  } else {
    preview_of(@draft)
  }

  // Units that were chosen by hand stay, until the headings name others.
  fn set_text(text: Str) {
    named = named_units(text)
    if named != named_units(@draft.text) {
      @draft.station_unit = named.0 else @draft.station_unit
      @draft.height_unit = named.1 else @draft.height_unit
    }

    @draft.text = text
    @is_unreadable = false
  }

  action read_first(files: List<File>) {
    restart if running

    file = files.first() else return
    text = await Files.read_text(file)
    set_text(text else "")
    @is_unreadable = text is none
    @draft.name = Files.name(file).cut_last('.').0
  }

  action submit() {
    skip if running

    if @preview is not :good(_) { return }
    if await opening.open(:upload(@draft)) { await on.close() }
  }

  <dialog.Dialog aria-label="Open a route" class="open-route" on.close={on.close()}>
    <form on.submit={submit()}>
      <h2>"Open a route"</h2>
      <p class="muted">
        "Give two columns: the distance along the route, and the height there. A height every inch or closer works best. Nothing leaves your browser."
      </p>
      <uploads.DropZone class="row drop" on.files={read_first(value)}>
        <uploads.FileButton accept=".csv,.tsv,.txt" multiple={false} on.files={read_first(value)}>
          <Icon name={icons.file_up}/>"Choose a file"
        </uploads.FileButton>
        <span class="muted">"or drop one here"</span>
      </uploads.DropZone>
      if @draft.text.size <= most_bytes_shown {
        <label>
          "Or paste the heights"
          <textarea
            spellcheck="false"
            placeholder="distance_in,height_in\n0,0.00\n1,0.02"
            value={@draft.text}
            on.input={set_text(value)}
          ></textarea>
        </label>
      } else {
        <button type="button" on.click={set_text("")}>"Clear these heights"</button>
      }
      <div class="pair">
        <UnitChoice label="Distances are in" unit={edit @draft.station_unit}/>
        <UnitChoice label="Heights are in" unit={edit @draft.height_unit}/>
      </div>
      <label>"Name" <input value={edit @draft.name}/></label>
      match @preview {
        :empty => {}
        :good(summary) => <p class="alert success" role="status">{summary}</p>
        :bad(problem) => <p class="alert danger" role="alert">{problem}</p>
      }
      <footer>
        <button type="button" on.click={on.close()}>"Cancel"</button>
        <button class="primary" disabled={@preview is not :good(_)}>"Inspect this route"</button>
      </footer>
    </form>
  </dialog.Dialog>
}

view UnitChoice(label: Str, edit unit: Unit) {
  <label>
    {label}
    <select value={edit @unit}>
      for choice in length_units { <option value={choice.name}>{choice.name}</option> }
    </select>
  </label>
}

// The totals make a wrong unit easy to spot.
fn preview_of(upload: Upload) -> Preview {
  if upload.text.is_blank() { return :empty }
  route = Source.upload(upload).route() catch problem { return :bad(problem.message) }
  heights = route.profile.points.map(point => point.height)
  length = survey.system.station(route.profile.span().length())
  relief = survey.system.length((heights.max() else 0) - (heights.min() else 0))
  :good(
    "{heights.size.with_commas()} heights along {length}, with {relief} from lowest to highest."
  )
}
