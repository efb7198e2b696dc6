// The unit that a column of a file is read in, while it's being opened.
import ./headings { Heading }
import ./units { Unit }

// `usual` is only for a file with no headings.
pub type ColumnUnit { pub readonly heading: Heading? = none, chosen: Unit? = none, usual: Unit }

pub fn ColumnUnit.new(usual: Unit) -> ColumnUnit {
  claim result.chosen is none

  ColumnUnit { usual }
}

// This is none until the inspector chooses one, if the heading doesn't settle it.
pub fn ColumnUnit.unit(self) -> Unit? {
  // No column with a heading is read in a unit that the page only guessed.
  claim if @heading is some(heading) and result is some(unit) {
    @chosen == unit or heading.names == :one(unit)
  }

  claim (result is none)
    == (@chosen is none and @heading is some(heading) and heading.names is not :one(_))
  claim @chosen is none or result == @chosen

  if @chosen is some(unit) { return unit }
  heading = @heading else return @usual
  if heading.names is :one(unit) { unit } else { none }
}

pub fn ColumnUnit.choose(edit self, unit: Unit?) {
  claim @chosen == unit and @heading == old @heading

  @chosen = unit
}

// Takes the heading of the text as it now is. `is_first` is whether there was no text before.
pub fn ColumnUnit.follow(edit self, heading: Heading?, is_first: Bool) {
  claim @heading == heading and (@chosen is none or @chosen == old @chosen)

  // A choice for one file is no more than a guess for another, whose heading doesn't give its unit.
  claim if heading is some(now) and now.names is not :one(_) and @chosen is not none {
    heading == old @heading or is_first
  }

  keeps_choice = match heading {
    none => false
    some(now) if now.names is :one(_) => now.names == @heading?.names
    some(_) => heading == @heading or is_first
  }

  @usual = @unit() else @usual
  @heading = heading
  if not keeps_choice { @chosen = none }
}
