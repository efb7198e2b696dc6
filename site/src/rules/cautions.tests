import random { Rng }
import ./layout { Layout }
import ./lots { any_run, any_spacings, any_survey, between, one_of, route_of }
import ./surfaces { surveyed }

fn close_on(ground: Profile) -> List<Span> {
  close_landings(ground, Layout(ground, Limits {}).parts, Limits {})
}

// Level ground, a run, a flat, another run, and level ground again.
fn any_two_runs(edit rng: Rng, flat: F64) -> List<(F64, F64)> {
  (first, second) = (any_run(edit rng), any_run(edit rng))
  route_of(edit rng, [(30.0, 0.0), first, (flat, 0.0), second, (30.0, 0.0)])
}

fn passes_silently(ground: Profile) -> Bool {
  Layout(ground, Limits {}).ramps.size == 2 and close_on(ground).is_empty()
}

test "on exact heights, a flat that's too short never resets the rise without a caution" (
  seed: u32,
) {
  var rng = random.new(seed)
  for _ in 0..20 {
    spacing = between(edit rng, 0.25, 8.0)
    spacings = one_of(edit rng, [any_spacings(edit rng), [spacing]])
    corners = any_two_runs(edit rng, 60.0 - between(edit rng, 0.01, 2.0 * spacing))
    expect not passes_silently(surveyed(corners, spacings, :exact))
  }
}

test "nor does one on rounded or scattered heights, in 998 surveys of 1,000" {
  var rng = random.new(1), misses = 0
  for _ in 0..4000 {
    corners = any_two_runs(edit rng, between(edit rng, 56.0, 59.99))
    if passes_silently(any_survey(edit rng, corners)) { misses += 1 }
  }

  expect misses <= 8
}
