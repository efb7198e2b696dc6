import ./surfaces { inches, point, span, sparse }

const hill = [(0.0, 0.0), (4.0, 2.0), (6.0, 2.0), (10.0, 0.0)]

test "a profile needs two samples, in order" {
  expect Profile.of([point(0.0, 0.0)]) is none
  expect Profile.of([point(1.0, 0.0), point(1.0, 2.0)]) is none
  expect Profile.of([point(0.0, 0.0), point(2.0, 0.0), point(1.0, 0.0)]) is none
  expect Profile.of([point(0.0, 0.0), point(1.0, 0.0)]) is not none
}

test "an outline has ends between samples, and repeats none" {
  expect sparse(hill).outline(span(1.0, 8.0))
    == [point(1.0, 0.5), point(4.0, 2.0), point(6.0, 2.0), point(8.0, 1.0)]
  expect sparse(hill).outline(span(4.0, 6.0)) == [point(4.0, 2.0), point(6.0, 2.0)]
}

test "the nearest sample is found, even from off the route" {
  nearest = [-5.0, 1.9, 2.1, 5.5, 99.0].map(at => sparse(hill).nearest_sample(inches(at)))
  expect nearest == [0, 0, 1, 2, 3]
}

test "taking a piece's rise out lowers all the ground beyond it" {
  ground = sparse(hill).without_rises([inches(2.0), 0, inches(-0.5)])
  expect ground == sparse([(0.0, 0.0), (4.0, 0.0), (6.0, 0.0), (10.0, -1.5)])
}
