import random
import ./layout { Layout }
import ./lots { any_spacings, any_survey, any_two_runs, between, one_of }
import ./marks { Mark }
import ./streets { corner, corner_marks, crossing, graded, marks_of, street, stretch }
import ./surfaces { inches, route_of, span, sparse, surface, surveyed }

fn close_on(ground: Profile, all: [Mark] = [], entered: Limits = Limits {}) -> List<Span> {
  cautioned_landings(ground, Layout(ground, entered).parts, marks_of(all), entered)
}

fn passes_silently(ground: Profile) -> Bool {
  Layout(ground, Limits {}).ramps.size == 2 and close_on(ground).is_empty()
}

test "on exact heights, a flat that's too short never resets the rise without a caution" (
  seed: u32,
) {
  var rng = random.new(seed)
  for _ in 0..20 {
    spacing = between(edit rng, 0.25, 8.0)
    spacings = one_of(edit rng, [any_spacings(edit rng), [spacing]])
    corners = any_two_runs(edit rng, 60.0 - between(edit rng, 0.01, 2.0 * spacing))
    expect not passes_silently(surveyed(corners, spacings, :exact))
  }
}

test "nor does one on rounded or scattered heights, in 998 surveys of 1,000" {
  var rng = random.new(1), misses = 0
  for _ in 0..4000 {
    corners = any_two_runs(edit rng, between(edit rng, 56.0, 59.99))
    if passes_silently(any_survey(edit rng, corners)) { misses += 1 }
  }

  expect misses <= 8
}

// Two runs, with these stretches between them. The first ends at 40 in.
fn between_runs(stretches: [(F64, F64)]) -> List<(F64, F64)> {
  route_of([(40.0, 3.0)][..] + stretches + [(40.0, 3.0)])
}

test "on uneven heights, a landing needs 4 in to spare" {
  for (flat, count) in [(63.0, 1), (64.0, 0)] {
    ground = surveyed(between_runs([(flat, 0.0)]), [1.0], :added([0.0, 0.02]))
    expect close_on(ground) == List.filled(count, span(40.0, 40.0 + flat))
  }
}

test "it's the widest spacing in the flat that counts, and not one beside it" {
  expect close_on(sparse(between_runs([(3.0, 0.0)][..] + List.filled(62, (1.0, 0.0)))))
    == [span(40.0, 105.0)]
  expect close_on(sparse(between_runs([(3.0, 0.0)][..] + List.filled(63, (1.0, 0.0))))).is_empty()
}

test "a flat with a walkway in it is taken as a whole" {
  expect close_on(surface(between_runs([(150.0, 0.0)]))).is_empty()
  expect close_on(sparse(between_runs([(150.0, 0.0)]))) == [span(40.0, 190.0)]
}

test "a flat that's too short, or that isn't between two ramps, gets no caution" {
  expect close_on(surface(between_runs([(59.0, 0.0)]))).is_empty()
  expect close_on(surface([(0.0, 0.0), (60.0, 0.0), (100.0, 3.0), (160.0, 3.0)])).is_empty()
  expect close_on(surface([(0.0, 0.0), (40.0, 3.0), (100.0, 3.0), (101.0, 9.0), (161.0, 9.0)]))
    .is_empty()
}

test "a step beside a landing doesn't hide it, unless a longer one resets the rise anyway" {
  landing = (60.0, 0.0)
  step = (1.0, 6.0)
  expect close_on(surface(between_runs([landing, step]))) == [span(40.0, 100.0)]
  expect close_on(surface(between_runs([landing, step, landing])))
    == [span(40.0, 100.0), span(101.0, 161.0)]
  expect close_on(surface(between_runs([landing, step, (70.0, 0.0)]))).is_empty()
}

// Errors of 0.02 in can make a lip read 0.04 in low, and 2 mm is only 0.08 in to within 0.002 in.
test "a lip that's over its limit is found, unless a caution says that it may be missed" (
  seed: u32,
) {
  var rng = random.new(seed)
  (height, limit) = (between(edit rng, 0.0, 0.3), between(edit rng, 0.0, 0.25))
  corners = [(0.0, 0.0), (100.0, 0.0), (101.0, height), (200.0, height)]
  for (error, slack) in [(0.0, 0.002), (0.02, 0.04)] {
    ground = surveyed(corners, [1.0], :added([0.0, error]))
    excused = match lip_doubt(ground, inches(limit)) {
      some(:texture) => 2.0 / 25.4
      some(:uneven) => 3.0 / 16.0
      none => limit
    }

    expect height <= excused + slack
      or Layout(ground, Limits {}).faces.any(face => face.height > inches(limit))
  }
}

test "a lip limit gets a caution just below 2 mm, or below 3/16 in if any heights are uneven" {
  level = [(0.0, 0.0), (500.0, 0.0)]
  exact = surface(level)
  patched = surveyed(level, [1.0], :added(List.filled_by(501, i => {
    if i > 490 and i % 2 == 1 { 0.02 } else { 0.0 }
  })))

  expect [0, 1999, 2000].map(limit => lip_doubt(exact, limit))
    == [some(:texture), some(:texture), none]
  expect [0, inches(0.187), inches(0.1875)].map(limit => lip_doubt(patched, limit))
    == [some(:uneven), some(:uneven), none]
}

test "a close landing is cautioned only if it's needed, and then even inside a mark" {
  ground = surface(graded([(10.0, 7.5), (5.0, 0.0), (10.0, 7.5)]))
  for (all, is_cautioned) in [
    (marks_of([street(10.0, 25.0, 7.5)]), true),
    (marks_of([street(0.0, 25.0, 7.5)]), false),
    (marks_of([crossing(11.0, 14.0)]), false),
  ] {
    close = cautioned_landings(ground, Layout(ground, Limits {}).parts, all, Limits {})
    expect close == if is_cautioned { [stretch(10.0, 15.0)] } else { [] }
  }
}

test "a curb ramp's landing is cautioned by its own limit" {
  for (limit, flat, count) in [
    (48, 47.0, 0), (48, 48.0, 1), (48, 49.0, 1), (48, 50.0, 0), (48, 54.0, 0), (48, 60.0, 0),
    (72, 60.0, 0), (72, 72.0, 1), (72, 74.0, 0),
  ] {
    entered = Limits { min_curb_landing: limit * inch }
    expect close_on(surface(corner(flat: flat)), all: corner_marks(flat: flat), entered: entered)
      == List.filled(count, span(288.0, 288.0 + flat))
  }
}

test "on uneven heights, it needs 4 in to spare over that" {
  for (flat, count) in [(51.0, 1), (52.0, 0)] {
    ground = surveyed(corner(flat: flat), [1.0], :added([0.0, 0.02]))
    expect close_on(ground, all: corner_marks(flat: flat)).size == count
  }
}

test "a flat that needs a landing at both ends is cautioned by the greater limit" {
  for (flat, count) in [(48.0, 0), (60.0, 1)] {
    expect close_on(surface(between_runs([(flat, 0.0)])), all: [crossing(0.0, 1.0)]).size == count
  }
}

test "a curb ramp's landing beyond a step hides a close one only if it surely resets the rise" {
  for (flat, count) in [(61.0, 1), (62.0, 0)] {
    ground = surface(between_runs([(60.0, 0.0), (1.0, 6.0), (flat, 0.0)]))
    end = (141.0 + flat) / 12.0

    // The first excuses the step, so the second flat is only held to 48 in.
    all = [crossing(101.0 / 12.0, 102.0 / 12.0), crossing(end - 1.0, end)]
    expect close_on(ground, all: all) == List.filled(count, span(40.0, 100.0))
  }
}
