// The journal's index of finds, and the button that opens it.
import fields
import icons { Icon }
import extra/data_table
import widgets/dialog
import ../play
import ../rules/finds { Find }
import ../rules/index
import ../rules/journal { Journal }
import ../words/narration
import ../words/prose { capitalized }
import ./canvas { Canvas }

data Row { id: Text, grand: Text, smell: Text, whereabouts: Text }
pub Row is fields.Fields

pub view FindsButton() {
  // Opening or closing the index saves nothing, and so makes no move. The dialog itself is let
  // off, since the checker takes what it calls back to be any of the page's tasks.
  claim never uses Storage.set except [FindsIndex]

  var is_open = false

  <button class="small" aria-haspopup="dialog" on.click={@is_open = true}>
    <Icon name={icons.list}/>"Finds"
  </button>
  if @is_open {
    <FindsIndex log={play.week.journal} on.close={@is_open = false}/>
  }
}

view FindsIndex(log: Journal, on.close) {
  live columns = [
    data_table.column("grand", "Find", sortable: false, width: 230),
    data_table.column("smell", "Smell", sortable: false),
    data_table.column("whereabouts", "Where", sortable: false, width: 210),
  ]
  live rows = rows_of(log)
  live named = data_table.table(@rows, row => row.id, @columns)

  <dialog.Dialog class="finds-index" aria-label="Index of finds" on.close={on.close()}>
    <div class="heading">
      <h2 tabindex="-1" autofocus>"Index of finds"</h2>
      <button class="small" on.click={on.close()}>"Close"</button>
    </div>
    if @rows.is_empty() {
      <p>"Nothing has been found yet."</p>
    } else {
      <p>"All that I have named this week, and where each was when I last had news of it."</p>
      <data_table.Table table={@named} label="Named finds" class="listings in-pane">
        view cell(row, field) {
          if field == "grand" and Find.from_name(row.id) is some(find) {
            <span class="name"><Canvas class="trinket" shown={:trinket(find)}/>{row.grand}</span>
          } else {
            "{@named.cell_text(row, field)}"
          }
        }
      </data_table.Table>
    }
  </dialog.Dialog>
}

fn rows_of(log: Journal) -> List<Row> {
  index.listings(log).map(listing => Row {
    id: listing.sighting.find.name,
    grand: capitalized(listing.sighting.find.grand),
    smell: narration.scent_of(listing.sighting),
    whereabouts: narration.locate(listing.whereabouts),
  })
}
