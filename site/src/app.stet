import widgets/toasts
import widgets/tooltips
import ./state/commands
import ./views/map { SiteMap }
import ./views/panel { Findings }
import ./views/toolbars { Tools, Zoom }
import ./views/top_bar { TopBar }

view Page() {
  <div class="app" on.keydown={commands.press(event)}>
    <TopBar/>
    <main class="stage">
      <SiteMap/>
      <Tools/>
      <Zoom/>
    </main>
    <Findings/>
    <toasts.ToastList/>
    <tooltips.Tooltips/>
  </div>
}
