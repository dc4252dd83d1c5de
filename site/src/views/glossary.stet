// What each lost thing really was, and what became of it.
import extra/data_table
import ../play
import ../words/prose { capitalized }
import ../words/retelling
import ./finds_table { FindsTable, Row }

pub view Glossary() {
  live columns = [
    data_table.column("name", "The robot's name", sortable: false, width: 250),
    data_table.column("detail", "What it was", sortable: false, width: 210),
    data_table.column("fate", "What became of it", sortable: false),
  ]

  <FindsTable rows={rows()} columns={@columns} label="Lost property" class="glossary"/>
}

fn rows() -> List<Row> {
  play.week.floor.items.sorted_by(item => Int(item.thread.lost_on)).map(item => {
    find = item.thread.find
    was_spotted = play.week.journal.sighting_of(find) is not none
    Row {
      find,
      name: if was_spotted { capitalized(find.grand) } else { "(undiscovered)" },
      detail: capitalized(find.plain),
      fate: retelling.fate(play.week, item),
    }
  })
}
