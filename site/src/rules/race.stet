// Ramps are found by racing the ground against the threshold slope, once up and once down.
import ./geometry { Line, Point, Way, foot, one_in_one }
import ./grades { Grade }
import ./profile { Profile }
import ./scatter { exactly }
import ./slope_rule { is_gentle }

// Gentle ground that goes on for this long ends a ramp, however near to the threshold it is.
const sure_flat = 2 * foot

// `grade` is the kind of ramp that it looks for. Rises, heights and leads are measured that way,
// and the last two are multiplied by `one_in_one`.
pub data Race { grade: Grade, threshold: Int } where grade is :up | :down

pub fn Race.rise_of(self, piece: Line) -> Int {
  if @grade == :up { piece.rise() } else { -piece.rise() }
}

pub fn Race.height_at(self, point: Point) -> Int {
  (if @grade == :up { point.height } else { -point.height }) * one_in_one
}

fn Race.lead_at(self, point: Point) -> Int { @height_at(point) - @threshold * point.station }

// What a ramp's lead would gain if its end on that side were moved from one point to another.
pub fn Race.gain(self, way: Way, from: Point, to: Point) -> Int {
  ahead = @lead_at(to) - @lead_at(from)
  if way == :ahead { ahead } else { -ahead }
}

// Which pieces are in a sure flat. The last digit of a height can tilt one just over the
// threshold, so that one is left out, but doesn't end the stretch.
pub fn sure_flats(profile: Profile, threshold: Int) -> List<Bool> {
  spec points = profile.points
  claim result.size == profile.piece_count()
  claim every i, is_sure in result {
    if is_sure { is_gentle(points[i], points[i + 1], threshold) }
  }

  gains = List.filled_by(profile.piece_count(), i => {
    piece = profile.piece(i)
    piece.rise().abs() * one_in_one - threshold * piece.run()
  })

  var is_long = List.filled(gains.size, false), first = 0, done = 0, gained = 0
  for i, gain in gains {
    gained = max(gained + gain, 0)
    if gained > exactly * one_in_one {
      (first, done, gained) = (i + 1, i + 1, 0)
    } else if profile.between(first, i + 1).length() >= sure_flat {
      is_long[done..i + 1].fill(true)
      done = i + 1
    }
  }

  List.filled_by(gains.size, i => is_long[i] and gains[i] <= 0)
}
