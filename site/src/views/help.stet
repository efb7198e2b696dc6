import widgets/dialog
import widgets/shortcuts
import ../state/commands

pub view Help(on.close) {
  <dialog.Dialog aria-label="How it measures" class="help" on.close={on.close()}>
    <h2 tabindex="-1" autofocus>"How it measures"</h2>
    <p>
      <strong>"The straightedge "</strong>
      "rests on the high points on each side of its middle, which the small triangles mark. "
      "The page sets it down over every measured height, and joins adjoining failures of one "
      "kind into a single finding."
    </p>
    <p>
      <strong>"A slope "</strong>
      "is listed without what a listed lip or step adds to it. The level still shows its true tilt."
    </p>
    <p>
      <strong>"A hollow "</strong>
      "is a gap between the points that it rests on. The gap at the foot of a ramp, or beside a "
      "listed lip or step, only counts if it's deeper than that explains by more than your limit. "
      "The gap under an end that sticks out isn't judged. Such readings stay blue on the charts."
    </p>
    <p>
      <strong>"A dip "</strong>
      "of up to 48 in long and 2 in deep is part of the flat or the slope that it lies in. Its "
      "sides aren't ramps or flats, so only the straightedge judges it."
    </p>
    <p>
      <strong>"Warning domes "</strong>
      "are measured from the ground that they stand on, and are only listed as lips if they're "
      "taller than your limit. A ramp's foot that has them explains its whole gap, if the heights on "
      "each side are straight to within your deepest hollow."
    </p>
    <p>
      <strong>"A ramp's rise "</strong>
      "is counted from one landing to the next. A flat that's shorter than your shortest landing "
      "doesn't start it again."
    </p>
    <p>
      <strong>"A mark "</strong>
      "says that a stretch is a crossing, or is along a street. Its slope then has a limit of its "
      "own, and it counts as level in a ramp's rise. A ramp needs no landing at a marked end, or "
      "right beside a crossing. No mark changes a lip, a step or a hollow."
    </p>
    <p>
      <strong>"A curb ramp "</strong>
      "is a slope of up to 15 ft with a crossing at one end. The landing at its other end has a "
      "limit of its own, but only starts the rise again if it meets your shortest landing too."
    </p>
    <h3>"Keys"</h3>
    <p>"Click the close-up, and the arrow keys move the straightedge. Shift makes that faster."</p>
    <shortcuts.Sheet commands={commands.all}/>
    <button on.click={on.close()}>"Close"</button>
  </dialog.Dialog>
}
