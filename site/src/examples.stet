// Made-up routes to try the page on. Lengths are in inches, and slopes in percent.
import json { Json }
import math { pi }
import random
import ./rules/geometry { Point, Span, inch }
import ./rules/marks { Mark, MarkKind, Marks }
import ./rules/profile { Profile }

pub table Example | title: Str {
  library         | "Library entrance"
  sidewalk        | "Elm Street sidewalk"
  rebuilt         | "Clinic ramp, rebuilt"
  block           | "Hill Street block, marked"
}

pub Example is Json

type Stretch =
  | straight(length: Int, slope: F64)
  | bulge(length: Int, slope: F64, height: F64)
  | face(height: F64)

fn Example.stretches(self) -> List<Stretch> {
  match self {
    :library => [
      :straight(84, 1.0), :bulge(20, 1.0, -0.42), :straight(44, 1.0), :face(0.38),
      :straight(96, 0.8), :straight(216, 7.8), :straight(42, 0.6), :straight(84, 7.7),
      :straight(54, 10.2), :straight(66, 7.6), :straight(72, 3.1), :straight(132, 7.2),
      :straight(84, 0.9), :bulge(40, 0.5, 0.2), :straight(78, 0.5), :face(5.5), :straight(72, 0.4),
    ]
    :sidewalk => [
      :straight(66, -1.6), :face(0.55), :straight(54, 11.4), :straight(150, 1.2),
      :straight(48, 3.6), :face(-0.8), :straight(48, -2.2), :straight(130, 0.6),
      :bulge(22, 0.6, -0.36), :straight(110, -0.8), :face(0.18), :straight(120, -0.4),
      :bulge(14, 0.0, -0.47), :straight(140, 0.3), :straight(40, -9.6), :straight(36, -0.5),
      :straight(52, 7.6), :straight(190, -0.7), :straight(78, -7.9), :straight(66, 1.5),
    ]
    :rebuilt => [
      :straight(120, 1.0), :straight(288, 7.5), :straight(66, 1.0), :straight(240, 7.5),
      :straight(120, 1.0),
    ]
    :block => [
      :straight(180, -1.8), :straight(24, -3.8), :straight(72, 7.5), :straight(96, 1.0),
      :straight(300, 6.8), :face(0.45), :straight(252, 6.8), :straight(72, 8.1),
      :straight(276, 6.8), :straight(96, 1.0), :straight(72, -7.5), :straight(24, 3.8),
      :straight(180, 1.8),
    ]
  }
}

pub fn Example.marks(self) -> Marks {
  if self != :block { return Marks() }

  var marks = Marks()
  for (kind, from, to) in [
    (MarkKind.crossing, 0.0, 204.0),
    (:street(700), 372.0, 1272.5),
    (:crossing, 1440.5, 1644.5),
  ] {
    span = Span { from: micrometers(from), to: micrometers(to) }
    marks = marks.with_mark(Mark { kind, span }) catch _ { panic("they don't overlap") }
  }

  marks
}

fn micrometers(inches: F64) -> Int {
  (inches * F64(inch)).round().to_int() else panic("the examples are small")
}

const samples_per_inch = 2

// A broom finish, in micrometers.
const roughness = 160

pub fn Example.profile(self) -> Profile {
  var heights: List<F64> = [0.0]
  for stretch in @stretches() {
    start = heights[heights.size - 1]
    heights.append(stretch.rises().map(rise => start + rise))
  }

  var finish = random.new(7), points = List<Point>()
  for i, height in heights {
    points.push(Point {
      station: i * inch / samples_per_inch,
      height: micrometers(height) + finish.below(roughness),
    })
  }

  Profile.of(points) else panic("the samples are in order")
}

// How far each of a stretch's samples is above its start.
fn Stretch.rises(self) -> List<F64> {
  match self {
    :straight(length, slope) => Stretch.bulge(length, slope, 0.0).rises()
    :face(height) => [height]
    :bulge(length, slope, height) => List.filled_by(length * samples_per_inch, i => {
      along = F64(i + 1) / F64(samples_per_inch)
      along * slope / 100.0 + height * (pi * along / F64(length)).sin().powi(2)
    })
  }
}
