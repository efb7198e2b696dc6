import widgets/tooltips
import ./views/gauges { Gauges }
import ./views/masthead { Masthead }
import ./views/route_heading { RouteHeading }
import ./views/stage { Stage }

view Page() {
  <div class="app">
    <Masthead/>
    <main>
      <div class="panel">
        <RouteHeading/>
        <div class="bench"><Stage/><Gauges/></div>
      </div>
    </main>
    <tooltips.Tooltips/>
  </div>
}
