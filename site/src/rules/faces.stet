import ./domes { dome_heights }
import ./geometry { Line, Span, inch, millimeter }
import ./limits { Limits }
import ./profile { Profile, chord }
import ./scatter { exactly, is_straight, is_uneven_near, scatter }

// Between samples that are further apart than this, a lip can't be told from a slope.
pub const close_spacing = 4 * inch

// A smaller change of level is taken for the surface's texture, or the instrument's noise.
pub const smallest_face = 2 * millimeter

// On uneven heights, so is a change of this much, which is more than rounding to 1/8 in can make.
pub const smallest_uneven_face = 3 * inch / 16

// Plain ground that's further apart than this says little of the grade between.
const longest_bevel = 8 * inch

// An abrupt change of level, which is a lip or a step. Its height is negative if it drops. The side
// of a dome is one too, but leaves the ground under it as it was.
pub data Face { span: Span, height: Int, is_dome: Bool = false }

// Only a face that has a finding of its own is allowed for in a slope or a gap.
pub fn Face.is_listed(self, limits: Limits) -> Bool { @height.abs() > limits.max_lip }

pub fn Face.is_step(self, limits: Limits) -> Bool { @height.abs() > limits.step_above }

pub spec fn are_in_turn(faces: [Face]) -> Bool {
  (every face in faces { face.span.from < face.span.to }) and every later in 0..faces.size {
    every earlier in 0..later { faces[earlier].span.to <= faces[later].span.from }
  }
}

spec fn are_faces_of(faces: [Face], profile: Profile) -> Bool {
  are_in_turn(faces) and every face in faces {
    profile.has_sample_at(face.span.from) and profile.has_sample_at(face.span.to)
  }
}

// Lips are measured on the ground under the domes, or one dome's side would be the next one's
// grade.
pub fn find_faces(profile: Profile) -> List<Face> {
  claim are_faces_of(result, profile)

  domes = dome_heights(profile)
  if domes.all(height => height == 0) { return find_lips(profile) }

  lips = find_lips(profile.moved_by(domes.map(height => -height)))
  var faces = List<Face>()
  for i in 0..profile.piece_count() {
    invariant every face in faces {
      face.span.to <= profile.points[i].station or any lip in lips {
        lip.span == face.span and lip.span.from < profile.points[i].station
      }
    }

    span = profile.between(i, i + 1)
    if faces_along(lips, span) is [lip, ..] {
      if lip.span.from == span.from { faces.push(with_dome(lip, profile, domes)) }
    } else if domes[i + 1] != domes[i] {
      add_face(edit faces, Face { span, height: domes[i + 1] - domes[i], is_dome: true })
    }
  }

  faces
}

// The top of a lip can pass for a dome, as on tilted pavers. So one that adds to it is counted in.
fn with_dome(lip: Face, profile: Profile, domes: [Int]) -> Face {
  claim result.span == lip.span

  (first, end) = (profile.nearest_sample(lip.span.from), profile.nearest_sample(lip.span.to))
  added = domes[end] - domes[first]
  if (added > 0) == (lip.height > 0) { Face { ..lip, height: lip.height + added } } else { lip }
}

// Close samples spread one face over several pieces.
fn add_face(edit faces: List<Face>, face: Face) {
  if edit faces.last() is some(last)
      and last.span.to == face.span.from
      and last.is_dome == face.is_dome
      and (last.height > 0) == (face.height > 0) {
    last.span.to = face.span.to
    last.height += face.height
  } else {
    faces.push(face)
  }
}

// The lips and steps of ground that has no domes.
fn find_lips(profile: Profile) -> List<Face> {
  claim are_faces_of(result, profile)

  pieces = List.filled_by(profile.piece_count(), i => profile.piece(i))
  plain = plain_pieces(pieces)
  var faces = List<Face>()
  for i, piece in pieces {
    invariant are_in_turn(faces)
    invariant every face in faces {
      face.span.to <= profile.points[i].station
        and profile.has_sample_at(face.span.from)
        and profile.has_sample_at(face.span.to)
    }

    height = jump(piece, typical_piece(pieces, plain, i), around(pieces, i), profile)
    if height != 0 {
      add_face(edit faces, Face { span: profile.between(i, i + 1), height })
    }
  }

  faces.filter_map(face => beyond_scatter(face, profile))
}

// The faces have to be in order.
pub fn faces_along(faces: [Face], span: Span) -> [Face] {
  claim if are_in_turn(faces) { result == faces.filter(face => face.span.overlaps(span)) }

  first = faces.partition_point(face => face.span.to <= span.from)
  faces[first..faces.partition_point(face => face.span.from < span.to)]
}

// Rounding and scatter make little jumps of their own, and tilt single pieces steeply. So on uneven
// heights, a face is measured again against the grade of a longer stretch beside it.
fn beyond_scatter(face: Face, profile: Profile) -> Face? {
  claim if result is some(kept) { kept.span == face.span }

  (span, length) = (face.span, face.span.length())
  if face.height.abs() <= scatter { return none }
  if length > close_spacing or not is_uneven_near(profile, span.middle()) { return face }

  // The stretches keep an inch away, since the face may go on for a sample more than was seen.
  reach = 3 * max(length, inch)
  heights = [span.from - inch - reach, span.to + inch].filter_map(from => {
    side = Span { from, to: from + reach }
    if not profile.span().covers(side) { return none }
    if not is_straight(profile.samples_along(side), smallest_uneven_face) { return none }
    chord(profile, span).rise() - chord(profile, side).rise() * length / reach
  })

  // At a corner the two sides differ, and it's only a face if neither explains it.
  height = heights.min_by(one => one.abs()) else face.height
  if height.abs() > smallest_uneven_face { Face { span, height } } else { none }
}

// How much of a piece's rise is abrupt. The grade around it is taken off, so that a lip measures
// the same on a ramp as on the level.
fn jump(piece: Line, typical: Line, nearest: [Line], profile: Profile) -> Int {
  if piece.run() > close_spacing {
    return if is_wall(piece) { piece.rise() } else { 0 }
  }

  expected = if is_wall(typical) { 0 } else { typical.rise() * piece.run() / typical.run() }
  extra = piece.rise() - expected

  // A level spot on a ramp is unlike its neighbors too, but there's nothing there to catch a wheel.
  toward_jump = if extra > 0 { piece.rise() } else { -piece.rise() }
  stands_out = extra.abs() > smallest_face and toward_jump > smallest_face / 2
  if stands_out or is_wall(piece) { return extra }

  // A bevel can end just inside this piece, but on uneven heights that can't be told from scatter.
  ends_bevel = extra.abs() > exactly
    and nearest.any(other => is_wall(other) and (other.rise() > 0) == (extra > 0))
  if ends_bevel and not is_uneven_near(profile, piece.left.station) { extra } else { 0 }
}

fn is_wall(piece: Line) -> Bool { piece.rise().abs() * 3 >= piece.run() }

// A piece and its neighbors.
fn around(pieces: [Line], i: Int) -> [Line] { pieces[max(i - 1, 0)..min(i + 2, pieces.size)] }

// The positions of the pieces that can show the grade. One beside a wall may hold the end of it.
fn plain_pieces(pieces: [Line]) -> List<Int> {
  List.filled_by(pieces.size, i => i).filter(i => not around(pieces, i).any(is_wall))
}

// The median of five nearby pieces by slope. That ignores a lip, but follows a change of grade. A
// bevel could be three of the five, so its pieces are compared with four plain ones around it.
fn typical_piece(pieces: [Line], plain: [Int], index: Int) -> Line {
  at = plain.partition_point(other => other < index)
  is_on_bevel = 0 < at < plain.size
    and plain[at] != index
    and pieces[plain[at]].left.station - pieces[plain[at - 1]].right.station <= longest_bevel
  nearby: List<Line> = if is_on_bevel {
    window(plain, at - 2, 4).map(other => pieces[other]) + [pieces[index]]
  } else {
    window(pieces, index - 2, 5)
  }

  nearby.sorted_by(piece => piece.slope())[nearby.size / 2]
}

// Takes `count` items from `first` on, or the nearest ones to those if they run off an end.
fn window<T>(items: [T], first: Int, count: Int) -> [T] {
  from = max(0, min(first, items.size - count))
  items[from..min(from + count, items.size)]
}
