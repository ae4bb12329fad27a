import site
import widgets/dialog
import widgets/toasts
import widgets/tooltips
import ./shelf { Shelf }
import ./views/divers { Divers }
import ./views/help { Help, hear_key }
import ./views/recording { RecordingDialog }
import ./views/removal
import ./views/score { Score }
import ./views/sea { Sea }
import ./views/top_bar { TopBar }
import ./views/typing { TypingDialog }
import ./views/unsaved { UnsavedWarning }
import ./views/voices { Voices }

const config = site.Config { wasm: ["site/src/recording/wav"] }

// Nothing removes an earlier piece without asking.
claim never uses Shelf.remove except [removal.ask_to_remove]
claim never uses Shelf.remove_unreadable except [removal.ask_to_remove_unreadable]

view Page() {
  <main class="instrument dark" on.keydown={hear_key(event)}>
    <TopBar/>
    <Sea/>
    <aside><Divers/><Voices/></aside>
    <Score/>
    <UnsavedWarning/>
    <Help/>
    <RecordingDialog/>
    <TypingDialog/>
    <dialog.ConfirmDialog/>
    <toasts.ToastList/>
    <tooltips.Tooltips/>
  </main>
}
