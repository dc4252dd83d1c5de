import widgets/dialog
import widgets/tooltips
import ./play
import ./save
import ./views/expedition { Expedition }
import ./views/finale { Finale }
import ./views/masthead { Masthead }
import ./views/new_home

// A week is started over only after a yes, or from the dialog that says which week it replaces.
claim before play.start_again(_) { dialog.confirm returned true }
claim never uses play.start_over except [play.start_again, new_home.NewHome]

// No view can get around that by writing the save itself.
claim never uses save.replace except [play.start_over]
claim never uses save.extend except [play.order, play.propose]

view Page() {
  <main class="light">
    <Masthead/>
    if save.shown.is_unreadable {
      <p class="alert warning" role="alert">
        "Your saved week can't be read, so it isn't the one shown here. Your first move will "
        "replace it, and so will changing household."
      </p>
    }
    if play.guess is some(guess) { <Finale guess={guess}/> } else { <Expedition/> }
    <dialog.ConfirmDialog/>
    <tooltips.Tooltips/>
  </main>
}
