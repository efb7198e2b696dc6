// Routes and surveys that are drawn by lot, from the range that README.md says the page copes with.
import math { pi }
import random { Rng }
import ./geometry { Point, inch }
import ./profile { Profile }
import ./surfaces { Flaw, inches, route_of, surveyed }

pub fn one_of<T: Copy>(edit rng: Rng, choices: [T]) -> T { choices[rng.below(choices.size)] }

pub fn between(edit rng: Rng, low: F64, high: F64) -> F64 { low + (high - low) * rng.float() }

// The length and the rise of a ramp, which goes up or down. The gentlest are the hardest to find.
pub fn any_run(edit rng: Rng) -> (F64, F64) {
  slope = one_of(edit rng, [0.065, 0.065, 0.07, 0.075, 0.083, between(edit rng, 0.065, 0.2)])
  length = between(edit rng, 24.0, 80.0)
  (length, length * slope * one_of(edit rng, [1.0, -1.0]))
}

// The corners of a route that's made of these lengths and rises, starting at any height.
pub fn any_route_of(edit rng: Rng, stretches: [(F64, F64)]) -> List<(F64, F64)> {
  route_of(stretches, start: rng.float())
}

// Level ground, a run, a flat, another run, and level ground again.
pub fn any_two_runs(edit rng: Rng, flat: F64) -> List<(F64, F64)> {
  (first, second) = (any_run(edit rng), any_run(edit rng))
  any_route_of(edit rng, [(30.0, 0.0), first, (flat, 0.0), second, (30.0, 0.0)])
}

pub fn either_way(edit rng: Rng, ground: Profile) -> Profile {
  one_of(edit rng, [ground, ground.reversed()])
}

pub fn any_spacings(edit rng: Rng) -> List<F64> {
  match rng.below(4) {
    0 | 1 => [one_of(edit rng, [0.25, 0.5, 1.0])]
    2 => [between(edit rng, 0.25, 1.0)]
    else => List.filled_by(31, _ => between(edit rng, 0.25, 1.0))
  }
}

// Rounding, or scatter that changes from each height to the next.
fn any_jitter(edit rng: Rng) -> Flaw {
  match rng.below(5) {
    0 | 1 => :rounded(one_of(edit rng, [0.125, 0.12, 0.1, between(edit rng, 0.01, 0.125)]))
    2 => :added(List.filled_by(997, _ => between(edit rng, -0.04, 0.04)))
    3 => :added(List.filled_by(997, _ => one_of(edit rng, [-0.04, 0.04])))
    else => :added(List.filled_by(rng.between(2, 7), _ => one_of(edit rng, [-0.04, 0.0, 0.04])))
  }
}

// That, or an error that drifts in waves, jumps back and forth, or drifts and then jumps back.
pub fn any_flaw(edit rng: Rng) -> Flaw {
  period = rng.between(4, 60)
  phases = List.filled_by(period, i => F64(i) / F64(period))
  match rng.below(8) {
    0 => :added(phases.map(phase => 0.04 * (2.0 * pi * phase).sin()))
    1 => :added(phases.map(phase => if phase < 0.5 { 0.04 } else { -0.04 }))
    2 => :added(phases.map(phase => 0.04 - 0.08 * phase))
    else => any_jitter(edit rng)
  }
}

pub fn any_survey(edit rng: Rng, corners: [(F64, F64)]) -> Profile {
  spacings = any_spacings(edit rng)
  surveyed(corners, spacings, any_flaw(edit rng))
}

// The lengths and rises of a dip in level ground: a V, a trough, a W, a bowl or an eased bowl.
pub fn any_dip(edit rng: Rng, width: F64, depth: F64) -> List<(F64, F64)> {
  (early, late) = (between(edit rng, 0.05, 0.45), between(edit rng, 0.55, 0.95))
  shares = List.filled_by(23, i => F64(i + 1) / 24.0)
  inside: List<(F64, F64)> = match rng.below(6) {
    0 | 1 => [(between(edit rng, 0.02, 0.98), 1.0)]
    2 => [(early, 1.0), (late, 1.0)]
    3 => [(early, 1.0), (0.5, between(edit rng, 0.3, 1.0)), (late, between(edit rng, 0.5, 1.0))]
    4 => shares.map(share => (share, 4.0 * share * (1.0 - share)))
    else => shares.map(share => (share, (pi * share).sin().powi(2)))
  }

  shape = [(0.0, 0.0)] + inside + [(1.0, 0.0)]
  List.filled_by(shape.size - 1, i => {
    (width * (shape[i + 1].0 - shape[i].0), depth * (shape[i].1 - shape[i + 1].1))
  })
}

pub fn on_grade(stretches: [(F64, F64)], grade: F64) -> List<(F64, F64)> {
  stretches.map(((length, rise)) => (length, rise + length * grade))
}

// A row of domes with flat tops, which have any size and spacing that the ADA Standards allow.
pub fn with_domes(edit rng: Rng, ground: Profile, from: F64, to: F64, height: F64) -> Profile {
  pitch = between(edit rng, 1.6, 2.4)
  base = between(edit rng, 0.9, min(1.4, pitch - 0.65))
  side = base * between(edit rng, 0.175, 0.25)
  points = ground.points.map(point => {
    along = F64(point.station) / F64(inch) - from
    start = (along / pitch).floor() * pitch
    if along < 0.0 or from + start + base > to { return point }
    inside = min(along - start, start + base - along)
    Point { ..point, height: point.height + inches(height * (inside / side).clamp(0.0, 1.0)) }
  })

  Profile.of(points) else panic("the stations haven't changed")
}
