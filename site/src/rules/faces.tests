import random
import ./lots { any_route_of, any_spacings, between, on_grade, one_of }
import ./surfaces { inches, span, sparse, surface, surveyed }

test "lips and steps are found, up and down" {
  ground = surface([(0.0, 0.0), (10.0, 0.0), (11.0, 0.3), (20.0, 0.3), (21.0, -6.0), (30.0, -6.0)])
  expect find_faces(ground) == [
    Face { span: span(10.0, 11.0), height: inches(0.3) },
    Face { span: span(20.0, 21.0), height: inches(-6.3) },
  ]
}

test "a lip on a ramp has its own height, whichever way it faces" {
  lip = each(0.3, -0.3)
  ground = surface([(0.0, 0.0), (10.0, 0.8), (11.0, 0.88 + lip), (21.0, 1.68 + lip)])
  expect find_faces(ground) == [Face { span: span(10.0, 11.0), height: inches(lip) }]
}

test "a face that covers several samples is one face" {
  ground =
    sparse([(0.0, 0.0), (1.0, 0.0), (1.1, 0.1), (1.2, 0.2), (1.3, 0.3), (1.4, 0.4), (3.0, 0.4)])
  expect find_faces(ground) == [Face { span: span(1.0, 1.4), height: inches(0.4) }]
}

test "the ends of a steep ramp, a level spot on it and a rough finish aren't faces" {
  expect find_faces(surface([(0.0, 0.0), (10.0, 0.0), (20.0, 2.0), (30.0, 2.0)])).is_empty()
  expect find_faces(surface([(0.0, 0.0), (10.0, 2.0), (12.0, 2.0), (22.0, 4.0)])).is_empty()
  expect find_faces(sparse([(0.0, 0.0), (0.04, 0.03), (0.08, 0.0), (0.12, 0.03)])).is_empty()
}

test "a small lip is found on exact heights, but not told from scatter on uneven ones" {
  corners = [(0.0, 0.0), (30.0, 0.0), (31.0, 0.1), (60.0, 0.1)]
  expect find_faces(surface(corners)) == [Face { span: span(30.0, 31.0), height: inches(0.1) }]
  expect find_faces(surveyed(corners, [1.0], :added([-0.04, 0.04]))).is_empty()
}

test "on uneven heights, a lip is measured against the grade, and not the pieces beside it" {
  corners = [(0.0, 0.0), (30.0, 2.1), (31.0, 2.47), (61.0, 4.57)]
  found = find_faces(surveyed(corners, [1.0], :added([0.0, 0.0, -0.04])))
  expect found == [Face { span: span(30.0, 31.0), height: inches(0.3) }]
}

test "on uneven heights, a step beside a lip isn't taken for its grade" {
  corners = [(0.0, 0.0), (30.0, 0.0), (31.0, 1.0), (33.0, 1.0), (34.0, 4.0), (60.0, 4.0)]
  found = find_faces(surveyed(corners, [1.0], :added([0.0, 0.0, -0.04])))
  expect found.map(face => face.height) == [inches(1.0), inches(3.0)]
}

test "a lip is found once it's over 0.08 in" {
  for (height, count) in [(0.08, 0), (0.081, 1)] {
    ground = surface([(0.0, 0.0), (10.0, 0.0), (11.0, height), (20.0, height)])
    expect find_faces(ground).size == count
  }
}

test "a lip is found with samples up to 4 in apart, and beyond that only a wall is" {
  for (spacing, height, count) in [(4.0, 0.3, 1), (4.1, 0.3, 0), (12.0, 4.0, 1), (12.0, 3.9, 0)] {
    corners = [(0.0, 0.0), (5.0 * spacing, 0.0), (6.0 * spacing, height), (11.0 * spacing, height)]
    found = find_faces(surveyed(corners, [spacing], :exact))
    expect found.map(face => face.height) == List.filled(count, inches(height))
  }
}

test "a beveled lip is found even if no piece of it rises by as much as 0.08 in" {
  ground = surveyed([(0.0, 0.0), (10.0, 0.0), (11.0, 0.5), (20.0, 0.5)], [0.1], :exact)
  expect find_faces(ground) == [Face { span: span(10.0, 11.0), height: inches(0.5) }]
}

test "a beveled lip has its whole height, even if it begins and ends between samples" {
  ground = surveyed([(0.0, 0.0), (10.25, 0.0), (11.25, 0.5), (20.0, 0.5)], [0.5], :exact)
  expect find_faces(ground) == [Face { span: span(10.0, 11.5), height: inches(0.5) }]
}

// If no piece of it is a wall, one end may be too small to stand out.
test "on exact heights, a lip that's 1 in 2 or steeper is measured wherever the samples fall" (
  seed: u32,
) {
  var rng = random.new(seed)
  for _ in 0..10 {
    height = between(edit rng, 0.45, 2.0)
    bevel = (height * between(edit rng, 0.01, 2.0), height * one_of(edit rng, [1.0, -1.0]))
    stretches = [(between(edit rng, 20.0, 21.0), 0.0), bevel, (20.0, 0.0)]
    corners = any_route_of(edit rng, on_grade(stretches, between(edit rng, -0.083, 0.083)))
    found = find_faces(surveyed(corners, any_spacings(edit rng), :exact))
    expect found.size == 1 and (found[0].height - inches(bevel.1)).abs() <= inch / 8
  }
}
