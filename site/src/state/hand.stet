// What the pointer and the arrow keys do in the close-up.
import extra/gestures
import ../drawing/scales { Across }
import ../drawing/viewport
import ./bench
import ./survey

// `offset` is how far from its middle the straightedge was taken hold of, and `x` is where the
// pointer is now, in a drawing that's `width` wide.
data Grip { pointer: Int, offset: Int, x: F64, width: F64, has_moved: Bool = false }

var grip: Grip? = none
var pointers = gestures.Pointers.new()

pub live is_holding = @grip is not none

pub fn press(event: PointerEvent, across: Across, is_on_level: Bool) {
  if event.button != 0 { return }
  @pointers.press(event)
  @grip = none
  if is_on_level and @pointers.count() == 1 {
    bench.set_down_at(bench.middle)  // This stops it, if it's sliding by itself.
    offset = across.station(event.x) - bench.middle
    @grip = Grip { pointer: event.id, offset, x: event.x, width: across.width }
  }
}

pub fn move(event: PointerEvent, across: Across) {
  motion = @pointers.move(event)
  if @grip is some(held) and held.pointer == event.id {
    moved = Grip { ..held, x: event.x.clamp(0.0, across.width), has_moved: true }
    @grip = moved
    carry(moved)
  } else if motion is some(gesture) {
    follow(gesture, across.width)
  }
}

// The wheel zooms, and a sideways swipe on a trackpad pans.
pub fn turn_wheel(event: PointerEvent, across: Across) {
  event.prevent_default()
  follow(gestures.wheel(event, always_zooms: event.dy.abs() >= event.dx.abs()), across.width)
}

fn follow(motion: gestures.Motion, width: F64) {
  across = Across { span: bench.shown, width }
  panned = viewport.shifted(bench.shown, across.length(-motion.dx))
  anchor = across.station(motion.x - motion.dx)
  bench.look_at(viewport.zoomed(panned, anchor, motion.scale, survey.profile.span()))
}

// A tap on the ground sets the straightedge down there.
pub fn lift(event: PointerEvent, across: Across) {
  if @pointers.lift(event) and not @is_holding { bench.set_down_at(across.station(event.x)) }
  @grip = none
}

pub fn cancel(event: PointerEvent) {
  @pointers.cancel(event)
  @grip = none
}

fn carry(held: Grip) {
  across = Across { span: bench.shown, width: held.width }
  bench.set_down_at(across.station(held.x) - held.offset)
}

const edge_zone = 36.0

// From -1 at the left edge to 1 at the right, and 0 away from both.
fn Grip.push(self) -> F64 {
  if @has_moved { (@x - @x.clamp(edge_zone, @width - edge_zone)) / edge_zone } else { 0.0 }
}

task scroll_at_edges {
  run while @grip is some(pushing) and pushing.push() != 0.0

  var last_frame = await Window.next_frame()
  loop {
    now = await Window.next_frame()
    held = @grip else return
    across = Across { span: bench.shown, width: held.width }
    distance = across.length(held.push() * min(now - last_frame, 50.0))
    bench.look_at(viewport.shifted(bench.shown, distance))
    carry(held)
    last_frame = now
  }
}

pub fn press_key(event: KeyEvent) {
  if event.alt or event.ctrl or event.meta { return }
  stride = if event.shift { 10 } else { 1 }
  match event.key {
    "ArrowLeft" | "ArrowDown" => bench.slide_by(-stride)
    "ArrowRight" | "ArrowUp" => bench.slide_by(stride)
    "Home" => bench.slide_by(-survey.profile.piece_count())
    "End" => bench.slide_by(survey.profile.piece_count())
    else => return
  }

  event.prevent_default()
}
