test "lengths are shown in either system" {
  expect System.customary.station(381 * millimeter) == "1.25 ft"
  expect System.metric.station(-10 * foot) == "-3.05 m"
  expect System.metric.length(inch) == "25.4 mm"
  expect System.customary.length(-1) == "0.00 in"
  expect Unit.millimeters.brief(inch / 4) == "6.35 mm" and Unit.inches.brief(60 * inch) == "60 in"
}

test "a reading looks equal to its limit only if it is" {
  expect System.customary.reading(:lip, inch / 4, inch / 4) == "0.25 in"
  expect System.customary.reading(:lip, inch / 4 + 50, inch / 4) == "0.252 in"
  expect System.customary.reading(:short_landing, 60 * inch - 1, 60 * inch) == "59.99996 in"
  expect System.metric.reading(:steep_slope, 834, 833) == "8.34%"
}

test "an amount is read exactly" {
  expect Unit.inches.read(0.29) == 7366 and Unit.percent.read(8.33) == 833
  expect Unit.feet.read(1e300) is none
}

test "a reading that equals its limit doesn't look over it" {
  expect System.metric.reading(:hollow, inch / 4, inch / 4) == "6.35 mm"
}

test "a reading and its limit compare on the page as they do in fact" (limit: u16, excess: i8) {
  system = each(System.customary, System.metric)
  for value in [Int(limit), limit + Int(excess)] {
    shown = system.reading_digits(:lip, value, limit).to_float() else panic("it's a number")
    stated = system.short.brief_digits(limit).to_float() else panic("it's a number")
    expect (shown > stated) == (value > limit) and (shown < stated) == (value < limit)
  }
}
