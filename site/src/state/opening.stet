// Every route that the inspector opens comes through here.
import widgets/dialog
import ../source { Source }
import ./bench
import ./survey

// Returns false if she chooses to keep the marks that it would discard.
pub fn open(source: Source) -> Bool {
  next = survey.route_from(source)
  names = survey.losing_marks_to(next)
  if not names.is_empty() {
    agrees = await dialog.confirm(
      "Discard your marks?",
      detail: "Opening {next.name} discards the marks that you entered on {names.join(" and ")}.",
      accept: "Discard and open",
      decline: "Keep them",
      is_destructive: true,
    )
    if not agrees { return false }
  }

  bench.open(next)
  true
}
