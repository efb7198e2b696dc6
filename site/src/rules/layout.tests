import random
import ./answers { cited }
import ./geometry { inch }
import ./lots { any_route_of, between, on_grade, one_of }
import ./surfaces { inches, route_of, span, surface }

// This straightedge is too long to lie on any of these ramps or landings.
const six_feet = Limits { straightedge: 72 * inch }

test "a lip that isn't listed counts toward a short ramp's slope" {
  corners = route_of([(100.0, 0.0), (15.0, 1.2), (1.0, 0.28), (14.0, 1.12), (100.0, 0.0)])
  expect cited(surface(corners), entered: six_feet) == [(:steep_slope, span(100.0, 130.0), 867)]
}

test "a lip in a dip doesn't tilt a level landing" {
  corners = route_of([
    (100.0, 0.0), (100.0, 7.0), (14.0, 0.0), (1.0, -1.5), (36.0, 1.5), (15.0, 0.0), (100.0, 7.0),
    (100.0, 0.0),
  ])
  expect cited(surface(corners), entered: six_feet) == [(:lip, span(214.0, 215.0), inches(1.5))]
}

test "a part's slope from end to end leaves out just its listed lips, each once" (seed: u32) {
  var rng = random.new(seed)
  entered = Limits { max_lip: inches(one_of(edit rng, [0.125, 0.25, 0.5])) }
  lips = List.filled_by(2, _ => between(edit rng, 0.1, 1.0) * one_of(edit rng, [1.0, -1.0]))
  if lips.any(lip => (inches(lip.abs()) - entered.max_lip).abs() < inch / 100) { return }

  // A landing of 140 in, with the two lips and a dip that has a lip for one side.
  (depth, grade) = (between(edit rng, 0.3, 1.9), between(edit rng, -0.02, 0.02))
  dip = one_of(edit rng, [[(1.0, -depth), (19.0, depth)], [(19.0, -depth), (1.0, depth)]])
  flat =
    [(9.0, 0.0), (1.0, lips[0]), (50.0, 0.0)][..] + dip + [(50.0, 0.0), (1.0, lips[1]), (9.0, 0.0)]
  ground =
    surface(any_route_of(edit rng, [(40.0, 3.0)][..] + on_grade(flat, grade) + [(40.0, 3.0)]))
  divided = Layout(ground, entered)
  expect divided.parts[1].span == span(40.0, 180.0)

  unlisted = lips.filter(lip => inches(lip.abs()) <= entered.max_lip).sum()
  wanted = (grade + unlisted / 140.0) * 10_000.0
  expect (F64(divided.slope_of(divided.parts[1], ground, entered)) - wanted).abs() <= 1.0
}

test "a lip that's partly on a landing and partly on its walkway tilts neither" {
  ground = surface([(0.0, 0.0), (100.0, 0.0), (102.0, 1.0), (161.0, 1.0), (201.0, 4.0)])
  divided = Layout(ground, Limits {})
  expect divided.parts[1].span == span(101.0, 161.0)
  expect divided.parts.map(part => divided.slope_of(part, ground, Limits {})) == [0, 0, 750]
}
