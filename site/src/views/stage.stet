import page
import ../drawing/scales { Across }
import ../state/bench
import ./close_up { CloseUp }
import ./color_key { ColorKey }
import ./overview { Overview }
import ./toolbar { Toolbar }
import ./traces { Traces }

// The drawings. One unit in each is one pixel, so their labels are the same size on any screen.
pub view Stage() {
  var width = 960.0
  live across = Across { span: bench.shown, width: @width }

  task follow_width {
    await page.watch_rect("#stage", box => if box is some(found) {
      @width = max(found.width, 100.0)
    })
  }

  <section id="stage" aria-label="The route">
    <Overview width={@width}/>
    <ColorKey/>
    <Toolbar/>
    <CloseUp across={@across}/>
    <Traces across={@across}/>
  </section>
}

// Brings the close-up into view, ready for the arrow keys.
pub fn return_to_stage() {
  Window.scroll_into_view("stage")
  Window.focus("close-up")
}
