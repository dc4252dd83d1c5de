// The journal's index of finds, and the button that opens it.
import icons { Icon }
import extra/data_table
import widgets/dialog
import ../play
import ../rules/index
import ../rules/journal { Journal }
import ../words/narration
import ../words/prose { capitalized }
import ./finds_table { FindsTable, Row }

pub view FindsButton() {
  // Opening or closing the index saves nothing, and so makes no move. The dialog itself is let
  // off, since the checker takes what it calls back to be any of the page's tasks.
  claim never uses Storage.set except [FindsIndex]

  var is_open = false

  <button class="small" aria-haspopup="dialog" on.click={@is_open = true}>
    <Icon name={icons.list}/>"Finds"
  </button>
  if @is_open {
    <FindsIndex log={play.week.journal} on.close={@is_open = false}/>
  }
}

view FindsIndex(log: Journal, on.close) {
  live columns = [
    data_table.column("name", "Find", sortable: false, width: 230),
    data_table.column("detail", "Smell", sortable: false),
    data_table.column("fate", "Where", sortable: false, width: 210),
  ]
  live rows = rows_of(log)

  <dialog.Dialog class="finds-index" aria-label="Index of finds" on.close={on.close()}>
    <div class="heading">
      <h2 tabindex="-1" autofocus>"Index of finds"</h2>
      <button class="small" on.click={on.close()}>"Close"</button>
    </div>
    if @rows.is_empty() {
      <p>"Nothing has been found yet."</p>
    } else {
      <p>"All that I have named this week, and where each was when I last had news of it."</p>
      <FindsTable rows={@rows} columns={@columns} label="Named finds" class="listings in-pane"/>
    }
  </dialog.Dialog>
}

fn rows_of(log: Journal) -> List<Row> {
  index.listings(log).map(listing => Row {
    find: listing.sighting.find,
    name: capitalized(listing.sighting.find.grand),
    detail: narration.scent_of(listing.sighting),
    fate: narration.locate(listing.whereabouts),
  })
}
