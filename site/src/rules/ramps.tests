import ./faces { find_faces }
import ./limits { Limits }
import ./surfaces { inches, span, surface }

fn ramps_of(corners: [(F64, F64)]) -> List<(Span, Int)> {
  ground = surface(corners)
  found = find_ramps(ground, parts.divide(ground, find_faces(ground), Limits {}))
  found.map(ramp => (ramp.span, ramp.rise))
}

test "a landing resets the rise" {
  expect ramps_of([(0.0, 0.0), (240.0, 20.0), (300.0, 20.0), (480.0, 35.0)])
    == [(span(0.0, 240.0), inches(20.0)), (span(300.0, 480.0), inches(15.0))]
}

test "a flat that's an inch too short doesn't" {
  expect ramps_of([(0.0, 0.0), (240.0, 20.0), (299.0, 20.0), (479.0, 35.0)])
    == [(span(0.0, 479.0), inches(35.0))]
}

test "a step in a ramp adds to its rise, going down too" {
  expect ramps_of([(0.0, 0.0), (120.0, -10.0), (121.0, -16.0), (241.0, -26.0)])
    == [(span(0.0, 241.0), inches(26.0))]
}

test "over a crest, the rise is from the lowest point to the highest" {
  expect ramps_of([(0.0, 0.0), (240.0, 20.0), (270.0, 20.0), (390.0, 10.0)])
    == [(span(0.0, 390.0), inches(20.0))]
}

test "stairs alone aren't a ramp" {
  expect ramps_of([(0.0, 0.0), (20.0, 0.0), (21.0, 7.0), (32.0, 7.0), (33.0, 14.0), (50.0, 14.0)])
    .is_empty()
}
