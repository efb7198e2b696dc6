// The route that's open, and all that has been worked out about it.
import storage
import ../report { finding_rows, length_limit }
import ../rules/inspection { inspect }
import ../rules/limits { Limits }
import ../rules/marks { Marks }
import ../rules/naming { named_parts }
import ../rules/parts { Part }
import ../rules/reading { read_all }
import ../rules/rises
import ../saved_marks { SavedMarks, id_of, with_marks }
import ../settings { Field, Settings, value_of, with_value }
import ../source { Route, Source, example_route }
import ../units { System }

live last_opened = storage.slot("route", Source.example(:library))

// This doesn't follow the slot, so two tabs can each have a route of their own.
pub var route = route_from(@last_opened.value)
pub live profile = @route.profile

live kept = storage.slot("marks", SavedMarks {}, on.outside_change: follow_other_tab())

// Nor do these, so they stay with this tab's route when another tab opens a new one.
pub var marks = @kept.value.marks_for(@route) else @route.own_marks()

live saved = storage.slot("settings", Settings {})
pub live limits = @saved.value.limits
pub live system = @saved.value.system

// Resting the straightedge is the slow part, and no other limit makes it start again.
live length = @limits.straightedge
pub live readings = read_all(@profile, @length)
live inspected = inspect(@profile, @readings, @limits, marks: @marks)
pub live layout = @inspected.layout
pub live landings = @inspected.landings
pub live parts = named_parts(@layout.parts, @marks, @limits)
pub live ramps = @inspected.ramps
pub live leveled = rises.leveled(@profile, @marks)
pub live findings = @inspected.findings.sorted_by(finding => finding.span.from)
pub live rows = finding_rows(@findings, @limits, @system)

pub fn length_of(part: Part) -> Text {
  @system.reading(:short_landing, part.span.length(), length_limit(part, @layout, @marks, @limits))
}

// An upload is checked before it's opened, so this only fails if the saved one has been damaged.
pub fn route_from(source: Source) -> Route {
  source.reopened() catch _ { example_route(:library) }
}

// The names of the routes whose entered marks would go if this one were opened. Another tab may
// have saved some of them.
pub fn losing_marks_to(next: Route) -> List<Text> {
  var all = copy @kept.value
  all.keep(with_marks(@route, @marks))
  id = id_of(next)
  all.routes.filter(other => other.has_entered and other.id != id).map(other => other.id.name)
}

pub fn open(next: Route) {
  id = id_of(next)
  if id != id_of(@route) { @marks = @kept.value.marks_for(next) else next.own_marks() }
  @route = next
  @kept.change(it => it.routes.retain(other => other.id == id))
  @last_opened.set(next.source)
}

// Another tab may have saved a different route since, and these marks need theirs on the next
// visit.
pub fn set_marks(changed: Marks) {
  @marks = changed
  marked = with_marks(@route, changed)
  @kept.change(it => it.keep(marked))
  if @last_opened.value != @route.source { @last_opened.set(@route.source) }
}

fn follow_other_tab() { @marks = @kept.value.marks_for(@route) else return }

pub fn set_limit(field: Field, value: Int) {
  @saved.change(it => it.limits = with_value(it.limits, field, value))
}

pub fn reset_limits() { @saved.change(it => it.limits = Limits {}) }

// A limit that has been entered since the reset, here or in another tab, stays.
pub fn undo_reset(before: Limits) {
  @saved.change(it => {
    for field in Field.all {
      if value_of(it.limits, field) != value_of(Limits {}, field) { continue }
      it.limits = with_value(it.limits, field, value_of(before, field))
    }
  })
}

pub fn set_system(chosen: System) { @saved.change(it => it.system = chosen) }
