import widgets/toasts
import widgets/tooltips
import ./views/findings_table { FindingsTable }
import ./views/gauges { Gauges }
import ./views/limits_panel { LimitsPanel }
import ./views/masthead { Masthead }
import ./views/route_heading { RouteHeading }
import ./views/stage { Stage }

view Page() {
  <div class="app">
    <Masthead/>
    <main>
      <div class="panel">
        <RouteHeading/>
        <div class="bench"><Stage/><Gauges/></div>
      </div>
      <div class="desk">
        <section id="results" class="panel"><FindingsTable/></section>
        <LimitsPanel/>
      </div>
    </main>
    <toasts.ToastList/>
    <tooltips.Tooltips/>
  </div>
}
