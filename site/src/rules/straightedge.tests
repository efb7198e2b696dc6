import ./geometry { inch }
import ./surfaces { point, rough, span, sparse, surface }

test "it bridges a hollow on the high points" {
  ground = sparse([(0.0, 0.0), (3.0, 1.0), (12.0, -1.0), (20.0, 2.0), (24.0, 0.0)])
  expect set_down(ground, span(0.0, 24.0)).underside
    == Line { left: point(3.0, 1.0), right: point(20.0, 2.0) }
}

test "it tips off a hump toward its heavier side" {
  ground = surface([(0.0, 0.0), (29.0, 0.0), (30.0, 1.0), (31.0, 0.0), (60.0, 0.0)])
  expect set_down(ground, span(17.0, 41.0)).underside.slope() == 769
  expect set_down(ground, span(19.0, 43.0)).underside.slope() == -769
}

test "balanced on a peak, it takes the steeper side" {
  expect set_down(sparse([(0.0, 0.0), (10.0, 2.0), (20.0, 1.0)]), span(0.0, 20.0)).underside.slope()
    == 2000
  expect set_down(sparse([(0.0, 1.0), (10.0, 2.0), (20.0, 0.0)]), span(0.0, 20.0)).underside.slope()
    == -2000
}

test "it takes the steeper side even if both read the same" {
  ground = sparse([(0.0, 0.0), (10.0, 2.0004), (20.0, 0.0002)])
  expect set_down(ground, span(0.0, 20.0)).underside.slope() == 2000
  expect set_down(ground.reversed(), span(-20.0, 0.0)).underside.slope() == -2000
}

test "an end that falls between two samples rests on the ground there" {
  ground = sparse([(0.0, 0.0), (23.0, 0.0), (25.0, 6.0)])
  expect set_down(ground, span(0.0, 24.0)).underside.right == point(24.0, 3.0)
}

test "it stays on the route" {
  ground = surface([(0.0, 0.0), (60.0, 0.0)])
  expect span_over(ground, 3, 24 * inch) == span(0.0, 24.0)
  expect span_over(ground, 30, 24 * inch) == span(18.0, 42.0)
  expect span_over(ground, 60, 24 * inch) == span(36.0, 60.0)
  expect span_over(ground, 7, 120 * inch) == span(0.0, 60.0)
}

fn height_over(a: Point, b: Point, station: Int) -> F64 {
  F64(a.height) + F64(b.height - a.height) * F64(station - a.station) / F64(b.station - a.station)
}

test "its middle is as high as the highest chord of the ground" (moves: [(u8, i8)], length: u8) {
  ground = rough(moves)
  for sample in 0..ground.points.size {
    place = span_over(ground, sample, (Int(length) + 1) * 2003)
    corners = ground.outline(place)
    var highest = -1e18
    for a in corners.filter(corner => corner.station <= place.middle()) {
      for b in corners.filter(corner => corner.station > place.middle()) {
        highest = max(highest, height_over(a, b, place.middle()))
      }
    }

    line = set_down(ground, place).underside
    expect (height_over(line.left, line.right, place.middle()) - highest).abs() < 0.001
  }
}
