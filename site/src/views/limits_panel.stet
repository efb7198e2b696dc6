import widgets/toasts
import ../rules/limits { Limits }
import ../settings { Field, value_of }
import ../state/survey

const measuring: List<Field> = [:straightedge, :ramp_above, :step_above]

pub view LimitsPanel() {
  <section class="panel limits" aria-label="Limits">
    <header>
      <h2>"Your limits"</h2>
      <button class="ghost small" disabled={survey.limits == Limits {}} on.click={reset()}>
        "Reset"
      </button>
    </header>
    for field in Field.all.filter(field => not measuring.has(field)) { <LimitField field={field}/> }
    <h3>"Measuring"</h3>
    for field in measuring { <LimitField field={field}/> }
  </section>
}

action reset() {
  restart if running

  before = copy survey.limits
  survey.reset_limits()
  if await toasts.show_with_button("The limits are back to their defaults.", "Undo") {
    survey.undo_reset(before)
  }
}

view LimitField(field: Field) {
  var was_refused = false
  live unit = field.unit(survey.system)
  live current = value_of(survey.limits, field)

  task forget_refusal {
    restart on @current

    @was_refused = false
  }

  fn enter(amount: F64) {
    if @unit.read(amount) is some(value) and field.allows(value) {
      survey.set_limit(field, value)
    } else {
      @was_refused = true
    }
  }

  <label>
    {field.label}
    <span class="input">
      <input
        inputmode="decimal"
        aria-label={field.label}
        value={@unit.amount(@current)}
        on.change={enter(value)}
      />
      <span class="muted">{@unit.suffix.trim()}</span>
    </span>
  </label>
  if @was_refused {
    <p class="failing" role="alert">
      "That wasn't changed. Enter {@unit.brief(field.least)} to {@unit.brief(field.most)}."
    </p>
  }
}
