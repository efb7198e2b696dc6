import ./views/stage { Stage }

view Page() {
  <div class="app">
    <header class="masthead"><h1>"Slide the Straightedge"</h1></header>
    <main>
      <div class="bench panel"><Stage/></div>
    </main>
  </div>
}
