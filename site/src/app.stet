import widgets/toasts
import widgets/tooltips
import ./views/sea { Sea }
import ./views/top_bar { TopBar }
import ./views/voices { Voices }

view Page() {
  <main class="instrument dark">
    <TopBar/>
    <Sea/>
    <aside><Voices/></aside>
    <toasts.ToastList/>
    <tooltips.Tooltips/>
  </main>
}
