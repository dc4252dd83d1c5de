import widgets/dialog
import widgets/tooltips
import ./play
import ./views/expedition { Expedition }
import ./views/finale { Finale }
import ./views/masthead { Masthead }

view Page() {
  <main class="light">
    <Masthead/>
    if play.guess is some(guess) { <Finale guess={guess}/> } else { <Expedition/> }
    <dialog.ConfirmDialog/>
    <tooltips.Tooltips/>
  </main>
}
