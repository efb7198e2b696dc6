// Chooses the stretch of the route that the close-up shows.
import ../rules/geometry { Span, inch }
import ./scales { whole }

pub const narrowest = 6 * inch

// The nearest stretch to `wanted` that's all on the route.
pub fn fit(wanted: Span, route: Span) -> Span {
  require route.from < route.to
  claim route.covers(result) and result.from < result.to

  length = min(max(wanted.length(), narrowest), route.length())
  from = wanted.from.clamp(route.from, route.to - length)
  Span { from, to: from + length }
}

pub fn around(station: Int, length: Int) -> Span {
  from = station - length / 2
  Span { from, to: from + length }
}

pub fn shifted(shown: Span, distance: Int) -> Span {
  Span { from: shown.from + distance, to: shown.to + distance }
}

// Scrolls just far enough to show the target with some room around it.
pub fn revealing(shown: Span, target: Span) -> Span {
  margin = shown.length() / 8
  if target.length() + 2 * margin > shown.length() {
    return around(target.middle(), shown.length())
  }

  shifted(shown, 0.clamp(target.to + margin - shown.to, target.from - margin - shown.from))
}

// The anchor stays at the same place on the screen, even when the zoom reaches a limit.
pub fn zoomed(shown: Span, anchor: Int, scale: F64, route: Span) -> Span {
  length = min(max(whole(F64(shown.length()) / scale.clamp(0.1, 10.0)), narrowest), route.length())
  from = anchor - whole(F64(anchor - shown.from) * F64(length) / F64(shown.length()))
  Span { from, to: from + length }
}
