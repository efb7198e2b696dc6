// Places the findings' labels so that none covers another.
import ../rules/findings { Finding }
import ./scales { Across }

// `room` is how wide its label may be.
pub data Pin { key index: Int, x: F64, room: F64 }

// Gives a pin to each of the chosen findings that's in view, unless that would crowd another.
pub fn place_pins(
  findings: [Finding],
  across: Across,
  is_chosen: fn(Finding) -> Bool,
) -> List<Pin> {
  spacing = 17.0 + 7.0 * F64("{findings.size}".size)  // This fits the longest number.
  var wanted = List<Pin>()
  for index, finding in findings {
    if not is_chosen(finding) or not finding.span.overlaps(across.span) { continue }
    (left, right) = across.edges(finding.span)
    x = ((left + right) / 2.0).clamp(spacing / 2.0, across.width - spacing / 2.0)
    wanted.push(Pin { index, x, room: 2.0 * min(x, across.width - x) })
  }

  wanted.sort_with((a, b) => a.x < b.x)
  var pins = List<Pin>()
  for pin in wanted {
    distance = pin.x - (pins.last()?.x else -across.width)
    if distance < spacing { continue }
    if edit pins.last() is some(last) { last.room = min(last.room, distance) }
    pins.push(Pin { ..pin, room: min(pin.room, distance) })
  }

  pins
}
