import json { Json }
import ./rules/findings { Kind }
import ./rules/geometry { foot, inch, meter, millimeter, one_in_one }

pub table Unit | suffix: Str | size: Int {
  feet         | " ft"       | foot
  inches       | " in"       | inch
  meters       | " m"        | meter
  centimeters  | " cm"       | 10 * millimeter
  millimeters  | " mm"       | millimeter
  percent      | "%"         | one_in_one / 100
}

pub Unit is Json

pub const length_units: List<Unit> = [:feet, :inches, :meters, :centimeters, :millimeters]

// Stations are in the `long` unit, and all other lengths in the `short` one.
pub table System | title: Str | long: Unit | short: Unit  | short_places: Int {
  customary      | "ft, in"   | :feet      | :inches      | 2
  metric         | "m, mm"    | :meters    | :millimeters | 1
}

pub System is Json

// Returns none for an amount that's far too large to be a measurement. A half always rounds up, so
// the difference between two heights doesn't depend on their signs.
pub fn Unit.read(self, amount: F64) -> Int? { (amount * F64(@size) + 0.5).floor().to_int() }

// To three places, for a field that someone edits.
pub fn Unit.amount(self, value: Int) -> F64 { (F64(value) * 1000.0 / F64(@size)).round() / 1000.0 }

pub fn Unit.digits(self, value: Int, places: Int) -> Text {
  scale = 10.pow(places)
  rounded = (2 * value.abs() * scale + @size) / (2 * @size)
  sign = if value < 0 and rounded > 0 { "-" } else { "" }
  "{sign}{rounded / scale}.{(rounded % scale).zero_pad(places)}"
}

pub fn Unit.text(self, value: Int, places: Int) -> Text { @digits(value, places) + @suffix }

// This is enough to tell any two lengths apart, in inches or millimeters.
const most_places = 5

// Leaves off any zeros at the end, which suits a limit or a mark on a ruler.
pub fn Unit.brief_digits(self, value: Int) -> Text {
  var digits = @digits(value, most_places)
  while digits.ends_with("0") { digits.truncate(digits.size - 1) }
  digits.strip_suffix(".") else digits
}

pub fn Unit.brief(self, value: Int) -> Text { @brief_digits(value) + @suffix }

pub fn System.station(self, value: Int) -> Text { @long.text(value, 2) }
pub fn System.length(self, value: Int) -> Text { @short.text(value, @short_places) }

pub fn System.unit_for(self, kind: Kind) -> Unit {
  if kind.is_slope() { :percent } else { @short }
}

// A reading that's very near its limit gets more digits, so that a failure never looks like a tie,
// nor a tie like a failure.
pub fn System.reading_digits(self, kind: Kind, value: Int, limit: Int) -> Text {
  unit = @unit_for(kind)
  var places = if unit == :percent { 2 } else { @short_places }
  if value == limit {
    places = max(places, unit.brief_digits(limit).cut('.').1?.size else 0)
  }

  while value != limit
      and places < most_places
      and unit.digits(value, places) == unit.digits(limit, places) {
    places += 1
  }

  unit.digits(value, places)
}

pub fn System.reading(self, kind: Kind, value: Int, limit: Int) -> Text {
  @reading_digits(kind, value, limit) + @unit_for(kind).suffix
}
