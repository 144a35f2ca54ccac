import widgets/toasts
import widgets/tooltips
import ./views/map { SiteMap }
import ./views/panel { Findings }
import ./views/top_bar { TopBar }

view Page() {
  <div class="app">
    <TopBar/>
    <main class="stage">
      <SiteMap/>
    </main>
    <Findings/>
    <toasts.ToastList/>
    <tooltips.Tooltips/>
  </div>
}
