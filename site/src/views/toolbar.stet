import icons { Drawing, Icon }
import ../drawing/viewport { narrowest }
import ../state/bench
import ../state/survey

pub view Toolbar() {
  shows_all = bench.shown == survey.profile.span()
  is_clear = survey.findings.is_empty()

  <div class="toolbar">
    <p>"Drag the yellow level. Scroll or pinch to zoom, and drag the ground to move along."</p>
    <button class="small sweep" on.click={bench.toggle_sweep()}>
      if bench.is_sweeping {
        <Icon name={icons.pause}/>"Stop"
      } else {
        <Icon name={icons.play}/>"Slide"
      }
    </button>
    <IconButton
      label="Previous finding"
      icon={icons.chevron_left}
      disabled={is_clear}
      on.click={bench.step_through_findings(-1)}
    />
    <IconButton
      label="Next finding"
      icon={icons.chevron_right}
      disabled={is_clear}
      on.click={bench.step_through_findings(1)}
    />
    <IconButton
      label="Zoom out"
      icon={icons.zoom_out}
      disabled={shows_all}
      on.click={bench.zoom(0.5)}
    />
    <IconButton
      label="Zoom in"
      icon={icons.zoom_in}
      disabled={bench.shown.length() <= narrowest}
      on.click={bench.zoom(2.0)}
    />
    <button class="ghost small" disabled={shows_all} on.click={bench.show_whole_route()}>
      "Whole route"
    </button>
  </div>
}

pub view IconButton(label: Str, icon: Drawing, ...button) {
  <button class="ghost icon small" aria-label={label} data-tip={label} ...>
    <Icon name={icon}/>
  </button>
}
