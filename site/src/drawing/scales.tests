const across = Across { span: Span { from: 1000, to: 5000 }, width: 400.0 }
const plot = Plot { across, datum: 0, datum_y: 100.0, gain: 1.0 }

test "stations and pixels convert both ways" {
  expect across.x(2000) == 100.0 and across.station(100.0) == 2000
  expect across.ticks(1000) == [1000, 2000, 3000, 4000, 5000]
}

test "a line runs just past each edge" {
  points = [-9000, 0, 3000, 6000, 9000].map(station => Point { station, height: 10 })
  expect plot.line(points) == "M-100.0,90.0 200.0,90.0 500.0,90.0"
}

test "thinning a dense line keeps its spikes" {
  var points = List.filled_by(4000, i => Point { station: 1000 + i, height: 0 })
  (points[1234].height, points[1236].height) = (50, -50)
  kept = across.thinned(points)
  expect kept.size <= 800 and kept.has(points[1234]) and kept.has(points[1236])
}
