// Whole routes that have a dip in them.
import ./findings { Kind }
import ./geometry { Span, inch }
import ./inspection { Inspection, inspect }
import ./limits { Limits }
import ./parts { PartKind }
import ./profile { Profile }
import ./reading { read_all }
import ./surfaces { inches, span, surface, surveyed }

fn inspected(ground: Profile, entered: Limits = Limits {}) -> Inspection {
  inspect(ground, read_all(ground, entered.straightedge), entered)
}

// Each finding, with its worst reading in hundredths of an inch.
fn listed(report: Inspection) -> List<(Kind, Int)> {
  report.findings.map(one => (one.kind, (100 * one.worst + inch / 2) / inch))
}

fn kinds_of_parts(report: Inspection) -> Text {
  report.layout.parts.map(part => part.kind.name).join(" ")
}

// A walkway of 240 in, with a dip that begins at 100 in.
fn walkway(grade: F64, depth: F64, fall: F64, climb: F64) -> List<(F64, F64)> {
  corners = [(0.0, 0.0), (100.0, 0.0), (100.0 + fall, -depth), (100.0 + fall + climb, 0.0)]
  (corners[..] + [(240.0, 0.0)]).map(((station, height)) => (station, height + station * grade))
}

// Two runs of 18 in, with a dip of 0.6 in on the flat between them.
fn two_runs(flat: F64, dip_at: F64) -> Profile {
  surface([
    (0.0, 0.0), (100.0, 0.0), (340.0, 18.0), (dip_at, 18.0), (dip_at + 4.0, 17.4),
    (dip_at + 12.0, 18.0), (340.0 + flat, 18.0), (580.0 + flat, 36.0), (680.0 + flat, 36.0),
  ])
}

test "a dip in a level walkway is one hollow, from rim to rim" {
  (depth, fall, climb) = each((60, 8.0, 12.0), (75, 4.0, 16.0), (75, 16.0, 4.0))
  report = inspected(surface(walkway(0.0, F64(depth) / 100.0, fall, climb)))
  expect kinds_of_parts(report) == "walkway" and listed(report) == [(:hollow, depth)]
  expect report.findings[0].span == span(100.0, 120.0)
}

test "the steep side of a dip doesn't excuse its gap" {
  report = inspected(surface(walkway(0.02, 0.48, 27.0, 9.0)))
  expect kinds_of_parts(report) == "walkway" and listed(report) == [(:hollow, 40)]
}

test "a dip on a grade calls for no landing, on exact heights or rounded ones" {
  corners = walkway(0.03, 0.5, 8.0, 4.0)
  (ground, gap) = each((surface(corners), 50), (surveyed(corners, [0.5], :rounded(0.1)), 59))
  report = inspected(ground)
  expect kinds_of_parts(report) == "walkway" and listed(report) == [(:hollow, gap)]
}

test "a dip doesn't cut a landing in two" {
  report = inspected(two_runs(72.0, 370.0))
  expect kinds_of_parts(report) == "walkway landing ramp_up landing ramp_up landing walkway"
  expect report.layout.ramps.size == 2 and report.layout.parts[3].span == span(340.0, 412.0)
  expect listed(report) == [(:hollow, 60)] and report.findings[0].span == span(370.0, 382.0)
}

test "a short flat with a dip in it is one short flat, and doesn't reset the rise" {
  report = inspected(two_runs(48.0, 358.0))
  expect listed(report) == [(:tall_ramp, 3600), (:short_landing, 4800), (:hollow, 60)]
  expect report.findings[2].span == span(358.0, 370.0)
}

test "a short ramp to a new level is still a ramp" {
  report = inspected(surface([(0.0, 0.0), (100.0, 0.0), (112.0, 0.96), (240.0, 0.96)]))
  expect kinds_of_parts(report) == "walkway landing ramp_up landing walkway"
  expect report.findings.is_empty()
}

test "a lip at one side of a dip explains its gap" {
  expect listed(inspected(surface(walkway(0.0, 0.75, 1.0, 40.0)))) == [(:lip, 75)]
}
