// Reads a table of distances and heights, as a profiler or a spreadsheet writes it.
import csv
import ./rules/geometry { Point, meter }
import ./rules/profile { Profile }
import ./units { Unit }

// No real route comes near these, and they keep every product of two lengths within an Int.
const furthest_station = 1_000_000 * meter
const furthest_height = 10_000 * meter
const widest_spacing = 100 * meter

const signs = ascii_set("+-")
const digits = ascii_set("0123456789")
const empty_cells = ascii_set(" \t\r\n,;\"")

pub data Problem { message: Text }

// Unless it `checks_commas`, every comma in a number is taken for a decimal mark.
pub fn read_heights(
  text: Str,
  station_unit: Unit,
  height_unit: Unit,
  checks_commas: Bool = true,
) -> Profile {
  all_rows = rows_of(text)
  rows = all_rows[if all_rows.first()?.is_heading() == true { 1 } else { 0 }..]
  is_doubtful = [(0, station_unit), (1, height_unit)].map(((column, unit)) => {
    checks_commas and unit != :meters and has_only_thousands_marks(rows, column)
  })

  var points = List<Point>()
  for row in rows {
    [station, height] =
      row.cells else fail row.problem("should have two columns, a distance and a height")
    for column, cell in row.cells {
      if is_doubtful[column] and cell.has(',') { fail row.doubtful_comma(cell) }
    }

    point = Point {
      station: row.length(station, station_unit, furthest_station),
      height: row.length(height, height_unit, furthest_height),
    }

    if points.last() is some(last) {
      spacing = point.station - last.station
      if spacing <= 0 { fail row.problem("isn't further along than the line before") }
      if spacing > widest_spacing { fail row.problem("is over 100 m past the line before") }
    }

    points.push(point)
  }

  Profile.of(points) else fail Problem { message: "A route needs at least two heights." }
}

// The cells of the row that `read_heights` skips as a heading, if there is one.
pub fn heading_cells(text: Str) -> List<Text>? {
  first = try (rows_of(text, most: 1) catch _ { return none }).first()
  if not first.is_heading() { return none }

  // A heading may have a separator of its own, unless it's quoted over several lines.
  alone = rows_of(text[start_of_rows(text)..].cut('\n').0, most: 1) catch _ { [first] }
  (alone.first() else first).cells
}

data Row { line: Int, cells: List<Text> }

// A row that has no separator is split at its spaces. If the last row is two numbers that way, any
// comma is part of a number.
fn separator_in(text: Str) -> u8 {
  if text.has(';') { return ';' }
  (before, after) = text.trim().cut_last('\n')
  words = (after else before).words().list()
  is_spaced = words.size == 2 and words.all(word => is_number(word) and not word.ends_with(","))
  if is_spaced or text.has('\t') { '\t' } else { ',' }
}

// Where the first line that isn't empty begins. Those above it say nothing of the separator.
fn start_of_rows(text: Str) -> Int {
  start = text.size - (text.strip_prefix("\u{feff}") else text).size
  line_break = text.bytes[..text.bytes.skip(start, empty_cells)].find_last('\n') else return 0
  line_break + 1
}

fn rows_of(text: Str, most: Int = Int.max_value()) -> List<Row> {
  start = start_of_rows(text)
  skipped = text.bytes[..start].count(byte => byte == '\n')
  var reader = csv.reader(text[start..], separator_in(text[start..]))
  var rows = List<Row>()
  while rows.size < most {
    has_row = reader.next() catch e {
      fail Problem { message: "Line {skipped + e.line} can't be read as CSV." }
    }

    if not has_row { break }

    var cells = List<Text>()
    for cell in reader.row { cells.push(cell.trim()) }
    if reader.row is [only] { cells = only.words().list().map(word => Text(word)) }
    while cells.last() == "" { _ = cells.pop() }
    if not cells.is_empty() { rows.push(Row { line: skipped + reader.line, cells }) }
  }

  rows
}

// A comma that's still in a cell is a decimal mark.
fn number_in(cell: Str) -> F64? { cell.replace(",", ".").to_float() }

// This includes one that's refused for its thousands marks.
fn is_number(cell: Str) -> Bool {
  number_in(if could_mark_thousands(cell) { cell.replace(",", "") } else { Text(cell) }) is not none
}

fn has_only_thousands_marks(rows: [Row], column: Int) -> Bool {
  rows.all(row => row.cells.get(column) is not some(cell) or could_mark_thousands(cell))
}

// Whether each comma in a number could, as in "-1,002" or "12,345,678.5".
fn could_mark_thousands(cell: Str) -> Bool {
  if not cell.has(',') { return true }
  groups = cell[cell.bytes.skip(0, signs)..].split(',').list()
  1 <= groups[0].size <= 3
    and groups[0].bytes.all(byte => byte.is_digit())
    and not groups[0].starts_with("0")
    and groups[1..].all(group => group.bytes.skip(0, digits) == 3)
}

fn Row.is_heading(self) -> Bool { not @cells.any(cell => is_number(cell)) }

fn Row.length(self, cell: Str, unit: Unit, most: Int) -> Int {
  amount =
    number_in(cell) else fail @problem("has “{cell.first_bytes(24)}” where a number should be")
  if unit.read(amount) is some(length) and -most <= length <= most { return length }
  fail @problem("has a number that's too large to be a measurement")
}

fn Row.doubtful_comma(self, cell: Str) -> Problem {
  advice = "Remove the commas, or use a decimal point"
  @problem("has “{cell.first_bytes(24)}”, whose comma could mark thousands. {advice}")
}

fn Row.problem(self, what: Str) -> Problem { Problem { message: "Line {@line} {what}." } }
