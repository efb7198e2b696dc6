// Reads the unit of each column of a heights file from its heading.
import unicode
import ./heights_file { heading_cells }
import ./units { Unit }

// What a heading says of its column's unit. It's `unmatched` if there are more headings than
// columns.
pub type NamedUnits = one(Unit) | no_unit | several | unmatched

pub data Heading { text: Text, names: NamedUnits }

// The headings of the distances and the heights, if the file has any.
pub fn headings_of(text: Str) -> (Heading, Heading)? {
  match try heading_cells(text) {
    [station] => (heading_of(station), heading_of(""))
    [station, height] => (heading_of(station), heading_of(height))
    cells => {
      both = Heading { text: cells.join(" "), names: :unmatched }
      (both, both)
    }
  }
}

// A heading names a unit as "distance_ft" or "Height (mm)" does.
fn heading_of(text: Str) -> Heading {
  words = words_of(text)
  var named = List<Unit?>()
  for i, dotted in words {
    word = dotted.strip_suffix(".") else dotted

    // "In" is a common word too, so it only means inches if it ends the heading or follows a
    // bracket.
    if word == "in" and i + 1 < words.size and words.get(i - 1) != "(" { continue }
    if are_initials(words, i - 1) or are_initials(words, i) { continue }

    unit = unit_called(word)
    if (unit is not none or other_units.has(word)) and not named.has(unit) { named.push(unit) }
  }

  names = match named {
    [some(unit)] => NamedUnits.one(unit)
    [] | [none] => :no_unit
    else => :several
  }

  Heading { text, names }
}

// Each word keeps a dot that follows it. An opening bracket is a word, and so is a sign such as ±.
fn words_of(heading: Str) -> List<Text> {
  var spaced = "", is_in_word = false
  for char in heading.lower_ascii().chars {
    is_sign = char.utf8_size() > 1 and unicode.is_punctuation_or_symbol(char)
    is_letter = char is 'a'..='z' or (char.utf8_size() > 1 and not is_sign and not char.is_space())
    spaced.add(match char {
      '(' | '[' => " ( "
      '.' if is_in_word => ". "
      _ if is_sign => " {char} "
      _ if is_letter => "{char}"
      else => " "
    })

    is_in_word = is_letter
  }

  spaced.words().list().map(word => Text(word))
}

// Whether a word and the next are single letters with a dot between them, as in "M.S.L.".
fn are_initials(words: [Text], first: Int) -> Bool {
  (one, next) = (words.get(first) else return false, words.get(first + 1) else return false)
  one.strip_suffix(".")?.char_count() == 1 and (next.strip_suffix(".") else next).char_count() == 1
}

// No column can be read in these, but with another unit they still make several.
const other_units: List<Text> = ["km", "dm", "µm", "μm", "yd", "yard", "yards"]

table unit_called(word: Str) -> Unit? {
  "ft" or "feet" or "foot"              => :feet
  "in" or "inch" or "inches"            => :inches
  "m" or "meter" or "meters"            => :meters
  "metre" or "metres"                   => :meters
  "cm" or "centimeter" or "centimeters" => :centimeters
  "centimetre" or "centimetres"         => :centimeters
  "mm" or "millimeter" or "millimeters" => :millimeters
  "millimetre" or "millimetres"         => :millimeters
  else                                  => none
}
