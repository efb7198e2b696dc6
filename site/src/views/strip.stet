// A drawing that reports the pointer's x while it's pressed.
pub view Strip(width: F64, height: F64, on.scrub: F64, children: view(), ...svg) {
  var is_pressed = false

  <svg
    class="strip"
    viewBox="0 0 {width} {height}"
    role="img"
    on.pointerdown={
      @is_pressed = event.button == 0
      if @is_pressed { on.scrub(event.x) }
    }
    on.pointermove={if @is_pressed { on.scrub(event.x.clamp(0.0, width)) }}
    on.pointerup={@is_pressed = false}
    on.pointercancel={@is_pressed = false}
    ...
  >
    children()
  </svg>
}
