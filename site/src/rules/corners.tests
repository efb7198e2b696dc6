import ./layout { Layout }
import ./limits { Limits }
import ./surfaces { Flaw, surveyed }

// Each part, with the station that it starts at.
fn starts(corners: [(F64, F64)], flaw: Flaw = :exact) -> Text {
  parts = Layout(surveyed(corners, [1.0], flaw), Limits {}).parts
  parts.map(part => "{part.kind.name} {part.span.from / inch}").join(", ")
}

// A run of 6.5% whose last stretch is 4.9%, and then a flat of 56 in.
fn blunt(length: F64) -> List<(F64, F64)> {
  top = 6.5 - 0.016 * length
  [(0.0, 0.0), (100.0 - length, 6.5 - 0.065 * length), (100.0, top), (156.0, top)]
}

test "a corner that a drift of 0.04 in could have blunted is taken to be sharp" {
  expect starts(blunt(4.0)) == "ramp_up 0, short_flat 99"
}

test "a corner that's blunter than that is taken as it is" {
  expect starts(blunt(12.0)) == "ramp_up 0, landing 88"
}

test "on exact heights, a rounded crest is flat wherever it's under the threshold" {
  crest = List.filled_by(25, i => (100.0 + F64(i), 7.5 + 0.075 * F64(i * (24 - i)) / 24.0))
  expect starts([(0.0, 0.0)] + crest + [(224.0, 0.0)]) == "ramp_up 0, short_flat 104, ramp_down 120"
}

test "scatter doesn't give a ramp the gentler slope that follows it" {
  corners = [(0.0, 0.0), (100.0, 8.0), (200.0, 12.0)]
  expect starts(corners, flaw: :added([0.02, -0.02])) == "ramp_up 0, landing 100, walkway 160"
}

test "on uneven heights, a flat of 3 in between two ramps isn't believed, but one of 7 in is" {
  (flat, wanted) =
    each((3.0, "ramp_up 0, ramp_down 103"), (7.0, "ramp_up 0, short_flat 100, ramp_down 107"))
  corners = [(0.0, 0.0), (100.0, 7.5), (100.0 + flat, 7.5), (200.0 + flat, 0.0)]
  expect starts(corners, flaw: :added([0.01, -0.01])) == wanted
}

test "on exact heights, a flat of 3 in is" {
  corners = [(0.0, 0.0), (100.0, 7.5), (103.0, 7.5), (203.0, 15.0)]
  expect starts(corners) == "ramp_up 0, short_flat 100, ramp_up 103"
}
