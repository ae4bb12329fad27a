import widgets/toasts
import widgets/tooltips
import ./views/divers { Divers }
import ./views/routes { cancel_gesture }
import ./views/score { Score }
import ./views/sea { Sea }
import ./views/top_bar { TopBar }
import ./views/voices { Voices }

view Page() {
  <main class="instrument dark" on.keydown.escape={cancel_gesture()}>
    <TopBar/>
    <Sea/>
    <aside><Voices/><Divers/></aside>
    <Score/>
    <toasts.ToastList/>
    <tooltips.Tooltips/>
  </main>
}
