import widgets/dialog
import widgets/toasts
import widgets/tooltips
import ./state/commands
import ./views/gauges { Gauges }
import ./views/help { Help }
import ./views/limits_panel { LimitsPanel }
import ./views/marks_panel { MarksPanel }
import ./views/masthead { Masthead }
import ./views/results { Results }
import ./views/route_heading { RouteHeading }
import ./views/stage { Stage }

view Page() {
  <div class="app" on.keydown={commands.press(event)}>
    <Masthead/>
    <main>
      <div class="panel">
        <RouteHeading/>
        <div class="bench"><Stage/><Gauges/></div>
      </div>
      <div class="desk">
        <div class="lists"><MarksPanel/><Results/></div>
        <LimitsPanel/>
      </div>
    </main>
    if commands.shows_help { <Help on.close={commands.set_help(false)}/> }
    <dialog.ConfirmDialog/>
    <toasts.ToastList/>
    <tooltips.Tooltips/>
  </div>
}
