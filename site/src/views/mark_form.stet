import ../rules/marking { Entry, Refusal, enter }
import ../rules/marks { Mark, steepest_street }
import ../rules/parts { PartKind }
import ../state/bench
import ../state/survey
import ../units { Unit }

// It isn't a dialog, since the level has to be moved while it's open.
pub view MarkForm(edited: Mark? = none, on.close) {
  var kind = edited?.part_kind() else PartKind.crossing
  var from = edited?.span.from
  var to = edited?.span.to
  var grade = edited?.grade()
  var problem: Text? = none

  task take_focus { Window.focus("mark-kind") }

  task forget_problem {
    restart on @kind, @from, @to, @grade, survey.system

    @problem = none
  }

  fn save() {
    (some(start), some(end)) = (@from, @to) else {
      @problem = "Enter its start and its end."
      return
    }

    if @kind == :street and @grade is none {
      @problem = "Enter the street's grade."
      return
    }

    entry = Entry { from: start, to: end, grade: if @kind == :street { @grade } else { none } }
    changed = enter(
      survey.marks,
      entry,
      survey.profile,
      survey.layout.parts,
      replacing: edited,
    ) catch refusal {
      @problem = reason_for(refusal)
      return
    }

    survey.set_marks(changed)
    on.close()
  }

  <form class="mark-form" aria-label="Mark" on.submit={save()} on.keydown.escape={on.close()}>
    <label>
      "Kind"
      <select id="mark-kind" value={edit @kind}>
        for choice in [PartKind.crossing, :street] {
          <option value={choice.name}>{choice.title}</option>
        }
      </select>
    </label>
    <EndField label="Start of the mark" title="Start" station={edit @from}/>
    <EndField label="End of the mark" title="End" station={edit @to}/>
    if @kind == :street {
      <Amount
        label="Grade of the street"
        title="Street's grade"
        unit={:percent}
        amount={edit @grade}
      />
    }
    <footer>
      if @problem is some(reason) {
        <p class="failing" role="alert">"That wasn't saved. {reason}"</p>
      }
      <button type="button" on.click={on.close()}>"Cancel"</button>
      <button class="primary">"Save the mark"</button>
    </footer>
  </form>
}

fn reason_for(refusal: Refusal) -> Text {
  (system, route) = (survey.system, survey.profile.span())
  match refusal {
    :bad_grade => "A street's grade is 0% to {Unit.percent.brief(steepest_street)}."
    :outside =>
      "The route only runs from {system.station(route.from)} to {system.station(route.to)}."
    :backward =>
      "It has to end after its start, once each end has moved to a sample or a ramp's end."
    :overlaps(other) => "It would overlap the mark from {system.station(other.span.from)} to {system.station(other.span.to)}."
  }
}

view EndField(label: Str, title: Str, edit station: Int?) {
  <div class="mark-end">
    <Amount label={label} title={title} unit={survey.system.long} amount={edit @station}/>
    <button
      type="button"
      aria-label="{title} at the level"
      data-tip="Take it from the level's middle"
      on.click={@station = bench.middle}
    >
      "At the level"
    </button>
  </div>
}

// The amount is kept exactly, so a change of units doesn't move it.
view Amount(label: Str, title: Str, unit: Unit, edit amount: Int?) {
  <label>
    {title}
    <span class="input">
      <input
        inputmode="decimal"
        aria-label={label}
        value={@amount.map(exact => unit.amount(exact))}
        on.change={@amount = if value is some(typed) { unit.read(typed) } else { none }}
      />
      <span class="muted">{unit.suffix.trim()}</span>
    </span>
  </label>
}
