// What each pass of the grading leaves true for the next. None of this runs.
import ./faces { Face }
import ./geometry { Point, Span, are_in_order, inch }
import ./grades { Grade }
import ./limits { Limits }
import ./slope_rule {
  changes_level_little, gains_an_inch, is_climb, is_plain_slope, is_slope, reaches_between,
  rises_sharply,
}

pub spec fn opposite(ramp: Grade) -> Grade {
  if ramp == :up { :down } else { :up }
}

// Whether all the pieces from `first` up to `end` have one grade.
pub spec fn is_run(grades: [Grade], first: Int, end: Int, grade: Grade) -> Bool {
  0 <= first < end <= grades.size and every i in first..end { grades[i] == grade }
}

pub spec fn has_no_face(is_face: [Bool], first: Int, end: Int) -> Bool {
  0 <= first and end <= is_face.size and every i in first..end { not is_face[i] }
}

// Whether each piece that's said to be in a face has one that reaches it.
pub spec fn has_only_faces(is_face: [Bool], points: [Point], faces: [Face]) -> Bool {
  is_face.size == points.size - 1 and every i in 0..is_face.size {
    not is_face[i] or any face in faces { reaches_between(face.span, points[i], points[i + 1]) }
  }
}

// Whether two lists of samples have the same stations, and rise alike wherever there's no face.
pub spec fn differ_at_faces(ground: [Point], points: [Point], faces: [Face]) -> Bool {
  ground.size == points.size
    and (every i, point in ground { point.station == points[i].station })
    and every last in 0..points.size {
      every first in 0..last {
        (any face in faces { reaches_between(face.span, points[first], points[last]) })
          or ground[last].height - ground[first].height
            == points[last].height - points[first].height
      }
    }
}

pub spec fn only_adds_ramps(grades: [Grade], before: [Grade]) -> Bool {
  grades.size == before.size and every i, grade in grades {
    grade == before[i] or (before[i] == :level and grade is :up | :down)
  }
}

pub spec fn is_flat(grades: [Grade], is_break: [Bool], first: Int, last: Int) -> Bool {
  0 <= first
    and last <= grades.size
    and last <= is_break.size
    and every i in first..last { grades[i] == :level and not is_break[i] }
}

spec fn has_grade(i: Int, grade: Grade?, is_face: [Bool], grades: [Grade]) -> Bool {
  0 <= i < grades.size
    and i < is_face.size
    and if is_face[i] { grade is none } else { grade == grades[i] }
}

// Whether a span runs from sample to sample, for just as far as a grade does among the first
// `count` pieces.
pub spec fn is_stretch(
  span: Span,
  grade: Grade?,
  points: [Point],
  is_face: [Bool],
  grades: [Grade],
  count: Int,
) -> Bool {
  any end in 0..points.size {
    any first in 0..end {
      span.from == points[first].station
        and span.to == points[end].station
        and (every i in first..end { has_grade(i, grade, is_face, grades) })
        and not has_grade(first - 1, grade, is_face, grades)
        and end <= count
        and (end == count or not has_grade(end, grade, is_face, grades))
    }
  }
}

// Whether every ramp that's 2 in long, with no face in it, still has all of its pieces.
pub spec fn keeps_ramps(
  grades: [Grade],
  before: [Grade],
  points: [Point],
  is_face: [Bool],
) -> Bool {
  every last in 0..points.size {
    every first in 0..last {
      every grade: Grade {
        if is_long_ramp(before, points, is_face, first, last, grade) {
          is_run(grades, first, last, grade)
        }
      }
    }
  }
}

spec fn is_long_ramp(
  grades: [Grade],
  points: [Point],
  is_face: [Bool],
  first: Int,
  last: Int,
  grade: Grade,
) -> Bool {
  grade != :level
    and is_run(grades, first, last, grade)
    and has_no_face(is_face, first, last)
    and last < points.size
    and points[last].station - points[first].station >= 2 * inch
}

pub proof fn keeps_ramps_backward(
  grades: [Grade],
  before: [Grade],
  points: [Point],
  turned: [Point],
  is_face: [Bool],
) {
  require grades.size == before.size == is_face.size == points.size - 1 == turned.size - 1
  require every i, point in turned { point.station == -points[points.size - 1 - i].station }
  require keeps_ramps(grades.reversed(), before.reversed(), turned, is_face.reversed())
  claim keeps_ramps(grades, before, points, is_face)

  size = grades.size
  prove every last in 0..points.size {
    every first in 0..last {
      every grade: Grade {
        if is_long_ramp(before, points, is_face, first, last, grade) {
          is_run(grades, first, last, grade)
        }
      }
    }
  } by {
    prove is_long_ramp(
      before.reversed(),
      turned,
      is_face.reversed(),
      size - last,
      size - first,
      grade,
    )
  }
}

pub spec fn has_every_slope(
  grades: [Grade],
  points: [Point],
  faces: [Face],
  limits: Limits,
) -> Bool {
  every last in 0..points.size {
    every first in 0..last {
      if is_plain_slope(points, first, last, faces, limits) {
        is_run(grades, first, last, :up) or is_run(grades, first, last, :down)
      }
    }
  }
}

pub spec fn has_only_true_steps(
  grades: [Grade],
  points: [Point],
  faces: [Face],
  limits: Limits,
) -> Bool {
  grades.size == points.size - 1 and every i, grade in grades {
    grade != :step or any face in faces {
      face.height.abs() > limits.step_above and reaches_between(face.span, points[i], points[i + 1])
    }
  }
}

// Whether each piece that's said to be in a tall lip has one that reaches it.
pub spec fn has_only_tall_lips(is_tall_lip: [Bool], points: [Point], faces: [Face]) -> Bool {
  is_tall_lip.size == points.size - 1 and every i, is_tall in is_tall_lip {
    if is_tall {
      any lip in faces {
        reaches_between(lip.span, points[i], points[i + 1])
          and not changes_level_little(lip, points)
      }
    }
  }
}

// Whether two lists of samples have the same stations, and rise alike but for those pieces.
pub spec fn differ_at_pieces(evened: [Point], points: [Point], is_left_out: [Bool]) -> Bool {
  evened.size == points.size
    and (every i, point in evened { point.station == points[i].station })
    and every last in 0..points.size {
      every first in 0..last {
        if has_no_face(is_left_out, first, last) {
          evened[last].height - evened[first].height == points[last].height - points[first].height
        }
      }
    }
}

// Whether no level stretch that has no break in it gains an inch on the threshold slope.
pub spec fn has_no_gain(
  grades: [Grade],
  points: [Point],
  is_break: [Bool],
  grade: Grade,
  threshold: Int,
) -> Bool {
  every last in 0..points.size {
    every first in 0..last {
      if is_flat(grades, is_break, first, last) {
        not gains_an_inch(points[first], points[last], grade, threshold)
      }
    }
  }
}

// Whether no level stretch rises sharply.
pub spec fn has_no_sharp_rise(
  grades: [Grade],
  points: [Point],
  grade: Grade,
  threshold: Int,
) -> Bool {
  every last in 0..points.size {
    every first in 0..last {
      if is_run(grades, first, last, :level) {
        not rises_sharply(points[first], points[last], grade, threshold)
      }
    }
  }
}

// A plain slope has no dome in it, so it's as much of a slope on the `ground` under the domes.
pub proof fn domes_hide_no_slope(
  grades: [Grade],
  points: [Point],
  ground: [Point],
  is_face: [Bool],
  faces: [Face],
  limits: Limits,
) {
  require are_in_order(points)
  require differ_at_faces(ground, points, faces) and has_only_faces(is_face, points, faces)
  require every last in 0..ground.size {
    every first in 0..last {
      if has_no_face(is_face, first, last) {
        (if is_slope(ground, first, last, :up, limits.ramp_above) {
          is_run(grades, first, last, :up)
        })
          and (if is_slope(ground, first, last, :down, limits.ramp_above) {
            is_run(grades, first, last, :down)
          })
      }
    }
  }

  claim has_every_slope(grades, points, faces, limits)

  prove every last in 0..points.size {
    every first in 0..last {
      if is_plain_slope(points, first, last, faces, limits) {
        is_run(grades, first, last, :up) or is_run(grades, first, last, :down)
      }
    }
  } by {
    prove has_no_face(is_face, first, last)
    prove is_slope(ground, first, last, :up, limits.ramp_above)
      or is_slope(ground, first, last, :down, limits.ramp_above)
  }
}

// A climb has no step and no tall lip in it, so the passes that look at the flats find it if the
// earlier ones, which gave the `plain` grades, didn't.
pub proof fn ribs_hide_no_climb(
  grades: [Grade],
  plain: [Grade],
  points: [Point],
  evened: [Point],
  is_tall_lip: [Bool],
  faces: [Face],
  limits: Limits,
) {
  require are_in_order(points) and only_adds_ramps(grades, plain)
  require has_only_true_steps(plain, points, faces, limits)
  require has_only_tall_lips(is_tall_lip, points, faces)
  require differ_at_pieces(evened, points, is_tall_lip)
  require has_no_gain(grades, points, is_tall_lip, :up, limits.ramp_above)
  require has_no_gain(grades, points, is_tall_lip, :down, limits.ramp_above)
  require has_no_sharp_rise(grades, evened, :up, limits.ramp_above)
  require has_no_sharp_rise(grades, evened, :down, limits.ramp_above)
  claim every last in 0..points.size {
    every first in 0..last {
      if is_climb(points, first, last, faces, limits) {
        any i in first..last { grades[i] is :up | :down }
      }
    }
  }
}
