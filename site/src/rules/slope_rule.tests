// The proved rules say nothing of ground that doesn't meet their conditions, so these show that
// ordinary routes do.
import ./layout { Layout }
import ./surfaces { surveyed }

test "on exact heights, the proofs cover every piece of a ramp, and none of a flat" {
  ground = surveyed([(0.0, 0.0), (12.0, 0.9), (18.0, 0.9), (30.0, 1.8)], [1.0], :exact)
  divided = Layout(ground, Limits {})
  claim every i in 0..30 {
    is_sloped(ground.points, i, divided.faces, divided.dips, Limits {}) == (i < 12 or i >= 18)
  }
}

test "the proofs cover a ramp whose heights are coarsely rounded" {
  ground = surveyed([(0.0, 0.0), (70.0, 4.9)], [1.0], :rounded(0.25))
  claim is_climb(ground.points, 0, 70, Layout(ground, Limits {}).faces, Limits {})
}
