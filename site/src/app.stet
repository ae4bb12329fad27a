import widgets/toasts
import widgets/tooltips
import ./views/divers { Divers }
import ./views/help { Help, hear_key }
import ./views/score { Score }
import ./views/sea { Sea }
import ./views/top_bar { TopBar }
import ./views/voices { Voices }

view Page() {
  <main class="instrument dark" on.keydown={hear_key(event)}>
    <TopBar/>
    <Sea/>
    <aside><Divers/><Voices/></aside>
    <Score/>
    <Help/>
    <toasts.ToastList/>
    <tooltips.Tooltips/>
  </main>
}
