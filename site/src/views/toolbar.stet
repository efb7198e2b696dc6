import icons { Icon }
import ../drawing/viewport { narrowest }
import ../state/bench
import ../state/survey

pub view Toolbar() {
  shows_all = bench.shown == survey.profile.span()

  <div class="toolbar">
    <p>"Drag the yellow level. Scroll or pinch to zoom, and drag the ground to move along."</p>
    <button
      class="ghost icon small"
      aria-label="Zoom out"
      data-tip="Zoom out"
      disabled={shows_all}
      on.click={bench.zoom(0.5)}
    >
      <Icon name={icons.zoom_out}/>
    </button>
    <button
      class="ghost icon small"
      aria-label="Zoom in"
      data-tip="Zoom in"
      disabled={bench.shown.length() <= narrowest}
      on.click={bench.zoom(2.0)}
    >
      <Icon name={icons.zoom_in}/>
    </button>
    <button class="ghost small" disabled={shows_all} on.click={bench.show_whole_route()}>
      "Whole route"
    </button>
  </div>
}
