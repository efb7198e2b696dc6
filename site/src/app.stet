import widgets/toasts
import widgets/tooltips
import ./views/gauges { Gauges }
import ./views/limits_panel { LimitsPanel }
import ./views/masthead { Masthead }
import ./views/results { Results }
import ./views/route_heading { RouteHeading }
import ./views/stage { Stage }

view Page() {
  <div class="app">
    <Masthead/>
    <main>
      <div class="panel">
        <RouteHeading/>
        <div class="bench"><Stage/><Gauges/></div>
      </div>
      <div class="desk">
        <Results/>
        <LimitsPanel/>
      </div>
    </main>
    <toasts.ToastList/>
    <tooltips.Tooltips/>
  </div>
}
