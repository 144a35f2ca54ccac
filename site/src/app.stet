import ./views/map { SiteMap }

view Page() {
  <div class="app">
    <header class="top-bar"><h1>"Visitor Sign Placer"</h1></header>
    <main class="stage"><SiteMap/></main>
  </div>
}
