import random
import ./surfaces { Flaw, inches, surface, surveyed }

test "rounded and scattered heights are uneven, and exact ones aren't" {
  ramp = [(0.0, 0.0), (40.0, 0.0), (80.0, 3.0)]
  flaws = [Flaw.exact, :rounded(0.001), :rounded(0.1), :added([0.02, -0.02])]
  expect flaws.map(flaw => is_uneven_near(surveyed(ramp, [1.0], flaw), inches(40.0)))
    == [false, false, true, true]
}

test "exact stairs aren't uneven, and nor is a hollow beside a ramp" {
  stairs = [
    (0.0, 0.0), (9.0, 0.0), (10.0, 7.0), (20.0, 7.0), (21.0, 14.0), (31.0, 14.0), (32.0, 21.0),
    (50.0, 21.0),
  ]
  hollow = [(0.0, 0.0), (6.0, 0.0), (12.0, -0.4), (18.0, 0.0), (26.0, 0.0), (50.0, 2.0)]
  expect not is_uneven_near(surface(each(stairs, hollow)), inches(20.0))
}

test "a span is uneven just if the heights are near some station in it" (seed: u32) {
  var rng = random.new(seed)
  errors = List.filled_by(97, _ => if rng.below(20) == 0 { 0.03 } else { 0.0 })
  ground = surveyed([(0.0, 0.0), (200.0, 2.0)], [1.0, 0.5, 2.0], :added(errors))
  (from, quarters) = (rng.below(150) * inch, rng.below(160))
  stations = List.filled_by(quarters + 1, i => from + i * inch / 4)
  expect is_uneven_along(ground, Span { from, to: stations[quarters] })
    == stations.any(station => is_uneven_near(ground, station))
}
