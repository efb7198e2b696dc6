import widgets/tooltips
import ./views/findings_table { FindingsTable }
import ./views/gauges { Gauges }
import ./views/masthead { Masthead }
import ./views/route_heading { RouteHeading }
import ./views/stage { Stage }

view Page() {
  <div class="app">
    <Masthead/>
    <main>
      <div class="panel">
        <RouteHeading/>
        <div class="bench"><Stage/><Gauges/></div>
      </div>
      <section id="results" class="panel"><FindingsTable/></section>
    </main>
    <tooltips.Tooltips/>
  </div>
}
