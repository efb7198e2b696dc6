import ./heights_file { problem_with, read_heights }

fn named_units(text: Str) -> (Unit?, Unit?) {
  (station, height) = headings_of(text) else return (none, none)
  units =
    [station, height].map(heading => if heading.names is :one(unit) { some(unit) } else { none })
  (units[0], units[1])
}

test "units are taken from the headings" {
  expect named_units("Distance in feet,Height (mm)\n0,0") == (some(:feet), some(:millimeters))
  expect named_units("station_m\theight\n") == (some(:meters), none)
  expect named_units("0,0\n1,1") == (none, none)
}

test "every name of a unit is read as that unit" {
  for (names, unit) in [
    ("ft feet foot", Unit.feet),
    ("in inch inches", :inches),
    ("m meters metres", :meters),
    ("cm centimeters centimetres", :centimeters),
    ("mm millimeters millimetres", :millimeters),
  ] {
    for name in names.words() { expect named_units("distance,height_{name}") == (none, unit) }
  }
}

test "the word “in” before another word isn't inches, and µm isn't meters" {
  expect named_units("Station (ft),Elev (ft) in NAVD88") == (some(:feet), some(:feet))
  expect named_units("Distance in meter,Height in millimeter")
    == (some(:meters), some(:millimeters))
  expect named_units("Distance in yards,Change in height") == (none, none)
  expect named_units("x (mm),z (µm)") == (some(:millimeters), none)
}

test "whatever else a heading says, it gives the unit that it names, and no other" {
  (name, unit) = each(
    ("ft", some(Unit.feet)),
    ("in", some(Unit.inches)),
    ("mm", some(Unit.millimeters)),
    ("centimetre", some(Unit.centimeters)),
    ("yd", none),
    ("µm", none),
    ("mètres", none),
  )
  for heading in [
    "height_{name}", "Height in {name}", "Height ({name})", "Change in height [{name}]",
    "Height ({name}) in lane 2", "Höhe in {name}.", "Height ({name} above datum)",
  ] {
    expect named_units("x\t{heading}\n0\t0").1 == unit
  }
}

const unit_words = [("ft", Unit.feet), ("m", :meters), ("mm", :millimeters), ("inches", :inches)]

test "a heading gives its unit just if it names no other" {
  (word, unit) = unit_words[each(0..4)]
  for other in ["ft", "m", "mm", "inches", "µm", "km", "yd"] {
    for heading in [
      "Height ({word} ±1 {other})",
      "Height ({word}±1{other})",
      "height_{word}_or_{other}",
      "Height [{other}], 3\u{a0}{word} off center",
      "Height in {word} ({other})",
    ] {
      expect named_units("x\t{heading}\n0\t0").1 == if other == word { some(unit) } else { none }
    }
  }
}

test "no letter of an abbreviation names a unit, or hides one" {
  (word, unit) = unit_words[each(0..4)]
  for short in ["M.S.L.", "a.m.s.l.", "m.s.l", "T.B.M", "M. S. L.", "B.M."] {
    expect named_units("x\tHeight ({word}) above {short}\n0\t0").1 == some(unit)
    expect named_units("x\tHeight ({word} {short})\n0\t0").1 == some(unit)
    expect named_units("x\tHeight above {short}\n0\t0").1 is none
  }

  expect named_units("Dist.{word}\tElev. {word}.\n0\t0") == (some(unit), some(unit))
}

test "empty rows above the headings change nothing" {
  between = each(",", ";", "\t", " ")
  text = "distance_ft{between}height_in\n0{between}0\n0.5{between}-1.25"
  for empty in ["\n", ",\n", ";;\r\n", "\t\n", " , \n\n", "\"\",\"\"\n", "\u{feff},\n"] {
    expect named_units(empty + text) == (some(:feet), some(:inches))
    expect read_heights(empty + text, :feet, :inches) == read_heights(text, :feet, :inches)
  }

  expect problem_with(",\n\n{text}\n1").starts_with("Line 6 should have")
}

test "every row that's skipped as a heading gives both columns one" {
  for (heading, wanted) in [
    ("Station (ft),", (NamedUnits.one(:feet), NamedUnits.no_unit)),
    (",Height (ft ±1 in)", (:no_unit, :several)),
    ("DistanceMm,HeightMm", (:no_unit, :no_unit)),
    ("Distance (mm) Height (mm)", (:unmatched, :unmatched)),
    ("\"Distance\n(m)\",\"Height\n(mm)\"", (:one(:meters), :one(:millimeters))),
  ] {
    expect headings_of("{heading}\n0,0\n1,1").map(pair => (pair.0.names, pair.1.names)) == wanted
  }

  expect headings_of(each("", ",\n", "0,0\n1,1", ",\n0,0\n1,1")) is none
  expect named_units("Distance (ft),Height\n0 0\n1 1") == (some(:feet), none)
}
