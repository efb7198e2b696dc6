import ./answers { starts }
import ./surfaces { surface, surveyed }

// A run of 6.5% whose last stretch is 4.9%, and then a flat of 56 in.
fn blunt(length: F64) -> List<(F64, F64)> {
  top = 6.5 - 0.016 * length
  [(0.0, 0.0), (100.0 - length, 6.5 - 0.065 * length), (100.0, top), (156.0, top)]
}

test "a corner that a drift of 0.04 in could have blunted is taken to be sharp" {
  expect starts(surface(blunt(4.0))) == "ramp_up 0, short_flat 99"
}

test "a corner that's blunter than that is taken as it is" {
  expect starts(surface(blunt(12.0))) == "ramp_up 0, landing 88"
}

test "on exact heights, a rounded crest is flat wherever it's under the threshold" {
  crest = List.filled_by(25, i => (100.0 + F64(i), 7.5 + 0.075 * F64(i * (24 - i)) / 24.0))
  expect starts(surface([(0.0, 0.0)] + crest + [(224.0, 0.0)]))
    == "ramp_up 0, short_flat 104, ramp_down 120"
}

test "scatter doesn't give a ramp the gentler slope that follows it" {
  corners = [(0.0, 0.0), (100.0, 8.0), (200.0, 12.0)]
  expect starts(surveyed(corners, [1.0], :added([0.02, -0.02])))
    == "ramp_up 0, landing 100, walkway 160"
}

test "on uneven heights, a flat of 3 in between two ramps isn't believed, but one of 7 in is" {
  (flat, wanted) =
    each((3.0, "ramp_up 0, ramp_down 103"), (7.0, "ramp_up 0, short_flat 100, ramp_down 107"))
  corners = [(0.0, 0.0), (100.0, 7.5), (100.0 + flat, 7.5), (200.0 + flat, 0.0)]
  expect starts(surveyed(corners, [1.0], :added([0.01, -0.01]))) == wanted
}

test "on exact heights, a flat of 3 in is" {
  corners = [(0.0, 0.0), (100.0, 7.5), (103.0, 7.5), (203.0, 15.0)]
  expect starts(surface(corners)) == "ramp_up 0, short_flat 100, ramp_up 103"
}

test "on exact heights, a small lip at a ramp's foot doesn't take any of a short flat" {
  corners = [(0.0, 0.0), (60.0, 4.5), (80.0, 4.5), (81.0, 4.64), (141.0, 9.14)]
  expect starts(surface(corners)) == "ramp_up 0, short_flat 60, ramp_up 80"
}

test "with a height every 4 in, a flat of 58 in reads as 60 in" {
  corners = [(0.0, 0.0), (240.0, 18.0), (298.0, 18.0), (538.0, 36.0)]
  expect starts(surveyed(corners, [4.0], :exact)) == "ramp_up 0, landing 240, ramp_up 300"
}

test "rounding that's nearly in step with the slope doesn't cut a ramp short" {
  corners = [(0.0, 6.01), (137.43, 6.01), (179.16, 2.254), (209.16, 2.254)]
  expect starts(surveyed(corners, [1.0], :rounded(0.1)))
    == "walkway 0, landing 78, ramp_down 138, short_flat 179"
}
