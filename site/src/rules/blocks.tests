// Whole inspections of marked routes.
import random { Rng }
import ./answers { listed }
import ./cautions { cautioned_landings }
import ./findings { Finding }
import ./geometry { Span, inch }
import ./inspection { Inspection, inspect }
import ./layout { Layout }
import ./limits { Limits }
import ./lots { any_dip, any_route_of, any_run, any_survey, between, on_grade, one_of }
import ./marking { Entry, enter }
import ./marks { Marks }
import ./naming { named_parts }
import ./profile { Profile }
import ./reading { read_all }
import ./streets { block, block_marks, crossing, graded, marks_of, street, with_lips }
import ./surfaces { surface }

test "a hill that's steeper than its street is one finding" {
  expect listed(block(), block_marks(grade: 6.0))
    == ["Steeper than the street, 30.00 to 130.00, 7.00%, at most 6%"]
  expect listed(block(), block_marks(grade: 3.0))
    == ["Steeper than the street, 30.00 to 130.00, 7.00%, at most 5%"]
}

test "a steep gutter fails its crossing, and its hollow is listed with marks or without" {
  hollow = "Hollow, 15.25 to 18.75, 0.81 in, at most 0.25 in"
  expect listed(block(gutter: -6.0), block_marks())
    == ["Crossing too steep, 15.00 to 17.00, 6.00%, at most 5%", hollow]
  expect listed(block(gutter: -6.0), []).has(hollow)
  expect listed(block(gutter: -6.0), block_marks(), entered: Limits { max_crossing_slope: 600 })
    == [hollow]
}

test "a listed lip is allowed for in a crossing and along a street" {
  expect listed(with_lips(block(), [(8.0, -0.5), (80.0, 0.5)]), block_marks()) == [
    "Lip, 8.00 to 8.08, 0.50 in, at most 0.25 in",
    "Lip, 80.00 to 80.08, 0.50 in, at most 0.25 in",
  ]
}

test "sound blocks have no findings once they're marked" (seed: u32) {
  var rng = random.new(seed)
  (road, flat, hill) = (F64(rng.between(8, 30)), F64(rng.between(5, 14)), F64(rng.between(20, 80)))
  (grade, way) = (F64(rng.between(55, 200)) / 10.0, one_of(edit rng, [1.0, -1.0]))
  route = graded([
    (road, -2.0), (2.0, between(edit rng, -4.0, -2.0)), (6.0, between(edit rng, 6.5, 8.3)),
    (flat, between(edit rng, -2.0, 2.0)), (hill, way * grade), (10.0, 0.0),
  ])
  foot = road + 8.0 + flat
  expect listed(route, [crossing(0.0, road + 2.0), street(foot, foot + hill, grade)]).is_empty()
}

test "nor have those with a tight corner at each end, and they get no caution" (seed: u32) {
  var rng = random.new(seed)
  (near, far) = (F64(rng.between(50, 56)) / 12.0, F64(rng.between(50, 56)) / 12.0)
  (grade, way) = (F64(rng.between(55, 200)) / 10.0, one_of(edit rng, [1.0, -1.0]))
  route = graded([
    (10.0, -2.0), (6.0, between(edit rng, 6.5, 8.3)), (near, between(edit rng, -2.0, 2.0)),
    (40.0, way * grade), (far, between(edit rng, -2.0, 2.0)), (6.0, -between(edit rng, 6.5, 8.3)),
    (10.0, 2.0),
  ])
  (foot, road) = (16.0 + near, 62.0 + near + far)
  all = [crossing(0.0, 10.0), street(foot, foot + 40.0, grade), crossing(road, road + 10.0)]
  expect listed(route, all).is_empty()

  ground = surface(route)
  expect cautioned_landings(ground, Layout(ground, Limits {}).parts, marks_of(all), Limits {})
    .is_empty()
}

// Ramps, flats, lips, steps and dips, in any order.
fn any_jumble(edit rng: Rng) -> Profile {
  var stretches: List<(F64, F64)> = [(30.0, 0.0)]
  for _ in 0..12 {
    stretches.append(match rng.below(6) {
      0 | 1 => [any_run(edit rng)]
      2 | 3 => on_grade([(between(edit rng, 6.0, 160.0), 0.0)], between(edit rng, -0.045, 0.045))
      4 => [(1.0, one_of(edit rng, [0.5, -0.5, 6.0, -6.0]))]
      else => any_dip(edit rng, between(edit rng, 8.0, 60.0), between(edit rng, 0.2, 3.0))
    })
  }

  corners = any_route_of(edit rng, stretches)
  if rng.below(2) == 0 { surface(corners) } else { any_survey(edit rng, corners) }
}

fn any_marks(edit rng: Rng, ground: Profile, plain: Inspection) -> Marks {
  var made = Marks()
  for _ in 0..6 {
    from = one_of(edit rng, [
      rng.below(ground.span().to),
      one_of(edit rng, plain.layout.parts).span.from,
      made.all.last()?.span.to else 0,
    ])
    to = min(from + rng.between(1, 150) * inch, ground.span().to)
    grade: Int? = if rng.below(2) == 0 { none } else { rng.between(0, 1200) }
    made = enter(made, Entry { from, to, grade }, ground, plain.layout.parts) catch _ { continue }
  }

  made
}

data Drawn { ground: Profile, entered: Limits, all: Marks, plain: Inspection, marked: Inspection }

fn drawn(seed: u32, curb_limits: [Int] = [12, 48, 60, 100, 200]) -> Drawn {
  var rng = random.new(seed)
  ground = any_jumble(edit rng)
  entered = Limits {
    straightedge: one_of(edit rng, [12, 24, 72]) * inch,
    max_rise: 4 * inch,
    min_curb_landing: one_of(edit rng, curb_limits) * inch,
  }

  readings = read_all(ground, entered.straightedge)
  plain = inspect(ground, readings, entered)
  all = any_marks(edit rng, ground, plain)
  Drawn { ground, entered, all, plain, marked: inspect(ground, readings, entered, marks: all) }
}

fn defects(report: Inspection) -> List<Finding> {
  report.findings.filter(one => one.kind is :lip | :step | :hollow)
}

test "no mark adds, hides or changes a lip, a step or a hollow" (seed: u32) {
  route = drawn(seed)
  expect defects(route.marked) == defects(route.plain)
}

test "each ramp's rise is what its unmarked pieces add up to, with no mark resetting it" (
  seed: u32,
) {
  route = drawn(seed, curb_limits: [12, 48, 60])
  var wanted = List<(Span, Int)>()
  for ramp in route.plain.layout.ramps {
    var heights: List<Int> = [0], unmarked = List<Span>()
    for i in 0..route.ground.piece_count() {
      piece = route.ground.between(i, i + 1)
      if not ramp.span.covers(piece) or route.all.all.any(mark => mark.span.covers(piece)) {
        continue
      }

      heights.push(heights[heights.size - 1] + route.ground.piece(i).rise())
      unmarked.push(piece)
    }

    rise = (heights.max() else 0) - (heights.min() else 0)
    if rise <= route.entered.max_rise { continue }
    wanted.push((Span { from: unmarked[0].from, to: unmarked[unmarked.size - 1].to }, rise))
  }

  expect route.marked.findings
      .filter(one => one.kind == :tall_ramp)
      .map(one => (one.span, one.worst))
    == wanted
}

test "the named parts cover the route, and only steps and landings keep their names in a mark" (
  seed: u32,
) {
  route = drawn(seed)
  var reached = 0
  for part in named_parts(route.marked.layout.parts, route.all, route.entered) {
    expect part.span.from == reached and reached < part.span.to
    reached = part.span.to
    if part.kind is :crossing | :street {
      expect route.all.all.any(
        mark => mark.span.covers(part.span) and mark.part_kind() == part.kind
      )
    } else if part.kind is not :step | :landing | :short_flat {
      expect not route.all.all.any(mark => mark.span.overlaps(part.span))
    }
  }

  expect reached == route.ground.span().to
}

test "with no crossing, the curb ramp's limit changes no finding, part or caution" (seed: u32) {
  route = drawn(seed)
  (ground, parts) = (route.ground, route.plain.layout.parts)
  streets = marks_of(route.all.all.filter(mark => mark.kind != :crossing))
  alike = Limits { ..route.entered, min_curb_landing: route.entered.min_landing }
  readings = read_all(ground, alike.straightedge)
  expect inspect(ground, readings, route.entered, marks: streets).findings
    == inspect(ground, readings, alike, marks: streets).findings
  expect named_parts(parts, streets, route.entered) == named_parts(parts, streets, alike)
  expect cautioned_landings(ground, parts, streets, route.entered)
    == cautioned_landings(ground, parts, streets, alike)
}

test "a landing that's cited as too short misses its limit, is listed so, and resets no rise" (
  seed: u32,
) {
  route = drawn(seed)
  named = named_parts(route.marked.layout.parts, route.all, route.entered)
  for short in route.marked.findings.filter(one => one.kind == :short_landing) {
    expect short.worst == short.span.length() and short.worst < short.own_limit
    expect [route.entered.min_landing, route.entered.min_curb_landing].has(short.own_limit)
    expect named.any(part => part.kind == :short_flat and part.span == short.span)
    expect not (route.marked.ramps.any(ramp => ramp.span.to == short.span.from)
      and route.marked.ramps.any(ramp => ramp.span.from == short.span.to))
  }
}
