import widgets/dialog
import ./views/expedition { Expedition }
import ./views/masthead { Masthead }

view Page() {
  <main class="light">
    <Masthead/>
    <Expedition/>
    <dialog.ConfirmDialog/>
  </main>
}
