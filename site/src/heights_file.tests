import ./rules/answers { found }
import ./rules/limits { Limits }
import ./rules/surfaces { point }

test "commas, tabs, semicolons and spaces all separate columns" {
  text = each(
    "0,0\n0.5,-1.25",
    "distance,height\r\n0, 0,\r\n\r\n0.5, -1.25,\r\n,,\r\n",
    "0\t0\n0.5\t-1.25\n",
    "x;z\n0;0\n0,5;-1,25",
    "  0   0\n0.5  -1.25",
  )
  expect read_heights(text, :feet, :inches).points == [point(0.0, 0.0), point(6.0, -1.25)]
}

fn problem_in(text: Str, station_unit: Unit, height_unit: Unit) -> Text {
  _ = read_heights(text, station_unit, height_unit) catch problem { return problem.message }
  "none"
}

pub fn problem_with(text: Str) -> Text { problem_in(text, :feet, :inches) }

test "a mistake is refused, with its line" {
  expect problem_with("x,z\n0,0\n\n1,abc") == "Line 4 has “abc” where a number should be."
  expect problem_with("0,O\n1,1\n2,2") == "Line 1 has “O” where a number should be."
  expect problem_with("0,0\n1,1\n1,2") == "Line 3 isn't further along than the line before."
  expect problem_with("0,0\n400,1") == "Line 2 is over 100 m past the line before."
  expect problem_with("0,0\n1,") == "Line 2 should have two columns, a distance and a height."
  expect problem_with("1,0,0\n2,1,1") == "Line 1 should have two columns, a distance and a height."
  expect problem_with("0,0\n1,1e99") == "Line 2 has a number that's too large to be a measurement."
  expect problem_with("0,0\n1,\"2") == "Line 2 can't be read as CSV."
  expect problem_with(each("", "x,z", "0,0")) == "A route needs at least two heights."
  expect problem_with("0,0\n1,NaN") != "none"
}

test "the most extreme file that's accepted can be inspected" {
  text =
    "999699,-10000\n999699.000001,10000\n999699.1,-10000\n999799,10000\n999899,-10000\n999999,-9990"
  ground = read_heights(text, :meters, :meters)
  entered = Limits { straightedge: 6 * meter }
  expect found(ground, entered: entered).any(one => one.kind == :step)
}

test "numbers with decimal commas can be separated by spaces" {
  expect read_heights("0 0\n0,5 -1,25", :feet, :inches).points
    == [point(0.0, 0.0), point(6.0, -1.25)]
}

test "each separator goes with each decimal mark, with or without headings" {
  (between, mark) = (each(",", ", ", "\t", ";", " ", "   "), each(".", ","))
  if mark == "," and between.has(',') { return }
  rows = [("distance_ft", "height_in"), ("0", "0"), ("0.5", "-1.25"), (each("1", "1.0"), "2")]
  lines = rows[each(0, 1)..].map(row => "{row.0}{between}{row.1}".replace(".", mark))
  expect read_heights(lines.join("\n"), :feet, :inches).points
    == [point(0.0, 0.0), point(6.0, -1.25), point(12.0, 2.0)]
}

test "a third column isn't taken for decimals" {
  expect problem_with(each("1, 0, 0\n2, 1, 1", "1, 0,0\n2, 1,1"))
    == "Line 1 should have two columns, a distance and a height."
}

test "commas that could mark thousands are refused, at the first line that has one" {
  text = "distance_mm\theight_mm\n0\t998\n25\t999\n50\t1,000\n75\t1,002"
  expect problem_in(text, :millimeters, :millimeters)
    == "Line 4 has “1,000”, whose comma could mark thousands. "
      + "Remove the commas, or use a decimal point."
}

test "they're decimal marks in meters, or if one of them can't mark thousands" {
  for (text, unit) in [
    ("distance_m;height_m\n0;1,000\n1;1,002", Unit.meters),
    ("distance_mm;height_mm\n0;0,000\n1000;2,000", Unit.millimeters),
  ] {
    piece = read_heights(text, unit, unit).piece(0)
    expect piece.run() == meter and piece.rise() == 2000
  }
}

test "whole numbers that are written with thousands marks are never read as other numbers" (
  start: i32,
  steps: [u8],
  is_distance: Bool,
) {
  (unit, between) = (each(Unit.millimeters, :inches), each("\t", ";", " ", ","))
  var numbers: List<Int> = [Int(start) % 3000]
  for i, step in steps + [1] { numbers.push(numbers[i] + 1 + 15 * Int(step)) }
  lines = List.filled_by(numbers.size, i => {
    cell = if between == "," { "\"{numbers[i].with_commas()}\"" } else { numbers[i].with_commas() }
    if is_distance { "{cell}{between}0" } else { "{i}{between}{cell}" }
  })

  text = lines.join("\n")
  if numbers.find_where(number => number.abs() >= 1000) is some(first) {
    expect problem_in(text, unit, unit)
      .starts_with("Line {first + 1} has “{numbers[first].with_commas()}”, whose")
  } else {
    expect read_heights(text, unit, unit).points
        .map(point => if is_distance { point.station } else { point.height })
      == numbers.map(number => number * unit.size)
  }
}

test "one comma that can't mark thousands makes decimal marks of those in its own column" {
  other = each("0,002", "-0,002", "01,002", ",002", "1000,002", "1,02", "1,0020", "1,")
  expect read_heights("0;1,002\n1;{other}", :feet, :millimeters).points[0].height == 1002
  expect problem_in("1,002;{other}\n2;0", :feet, :millimeters).starts_with("Line 1 has “1,002”")
}

test "each column goes by its own unit, and a heading's comma counts for nothing" {
  text = "distance, m;height, mm\n0,500;999\n1,000;+1,002.5\n2,000;1,234,567"
  expect problem_in(text, :meters, :millimeters).starts_with("Line 3 has “+1,002.5”, whose")
  expect problem_in("1,000;999\n2,000;1,002", :meters, :feet).starts_with("Line 2 has “1,002”")
  expect problem_in("0;1,002\n1,000;1,003", :feet, :meters).starts_with("Line 2 has “1,000”")
}

test "numbers with several marks are refused for those, and not taken for columns or a heading" {
  expect problem_with("999,990 0\n1,000,010 0").starts_with("Line 1 has “999,990”, whose")
  expect problem_with("1,000.5;1,002.5\n2000;3\n2001;4").starts_with("Line 1 has “1,000.5”, whose")
}
