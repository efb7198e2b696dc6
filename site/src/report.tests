import ./rules/geometry { Span, foot, inch }
import ./rules/streets { crossing, marks_of, street }

// No two limits are alike, so that one can't be shown for another.
const entered = Limits { max_lip: inch / 8, max_gap: 3 * inch / 8, max_crossing_slope: 450 }

fn finding(kind: Kind, worst: Int) -> Finding {
  Finding { kind, span: Span { from: foot, to: 3 * foot }, worst, worst_at: 2 * foot }
}

const one_of_each: List<Finding> = [
  finding(:steep_slope, 900),
  finding(:tall_ramp, 31 * inch),
  Finding { ..finding(:short_landing, 48 * inch), own_limit: 54 * inch },
  finding(:sloped_landing, 250),
  finding(:step, 6 * inch),
  finding(:lip, inch / 2),
  finding(:hollow, 3 * inch / 4),
  finding(:steep_crossing, 600),
  Finding { ..finding(:steep_street, 750), own_limit: 700 },
]

test "each kind of finding is listed with its own limit and unit" {
  rows = finding_rows(one_of_each, entered, :customary)
  expect rows.map(row => "{row.finding}: {row.worst}, {row.limit}") == [
    "Slope too steep: 9.00%, at most 8.33%",
    "Ramp rises too far: 31.00 in, at most 30 in",
    "Landing too short: 48.00 in, at least 54 in",
    "Landing not level: 2.50%, at most 2.08%",
    "Step: 6.00 in, at most 0.125 in",
    "Lip: 0.50 in, at most 0.125 in",
    "Hollow: 0.75 in, at most 0.375 in",
    "Crossing too steep: 6.00%, at most 4.5%",
    "Steeper than the street: 7.50%, at most 7%",
  ]
}

test "so is each in a metric download" {
  expect findings_csv(one_of_each, Marks(), entered, :metric).lines() == [
    "No.,Finding,Start (m),End (m),Worst reading,Limit,Unit",
    "1,Slope too steep,0.305,0.914,9.00,8.33,%",
    "2,Ramp rises too far,0.305,0.914,787.4,762,mm",
    "3,Landing too short,0.305,0.914,1219.2,1371.6,mm",
    "4,Landing not level,0.305,0.914,2.50,2.08,%",
    "5,Step,0.305,0.914,152.4,3.175,mm",
    "6,Lip,0.305,0.914,12.7,3.175,mm",
    "7,Hollow,0.305,0.914,19.1,9.525,mm",
    "8,Crossing too steep,0.305,0.914,6.00,4.5,%",
    "9,Steeper than the street,0.305,0.914,7.50,7,%",
  ]
}

test "a download with no findings still has the marks, each with its limit" {
  all = marks_of([street(10.0, 20.0, 3.0), crossing(0.0, 10.0)])
  expect findings_csv([], all, entered, :metric).lines()[1..]
    == [",Marked: crossing,0.000,3.048,,4.5,%", ",Marked: along a street,3.048,6.096,,5,%"]
}
