import widgets/dialog
import widgets/tooltips
import ./play
import ./views/expedition { Expedition }
import ./views/finale { Finale }
import ./views/masthead { Masthead }
import ./views/new_home

// A week is started over only after a yes, or from the dialog that says which week it replaces.
claim before play.start_again(_) { dialog.confirm returned true }
claim never uses play.start_over except [play.start_again, new_home.NewHome]

view Page() {
  <main class="light">
    <Masthead/>
    if play.is_save_unreadable {
      <p class="alert warning" role="alert">
        "Your saved week can't be read, so it isn't the one shown here. Your first move will "
        "replace it, and so will changing household."
      </p>
    }
    if play.guess is some(guess) { <Finale guess={guess}/> } else { <Expedition/> }
    <dialog.ConfirmDialog/>
    <tooltips.Tooltips/>
  </main>
}
