// What each lost thing really was, and what became of it.
import fields
import extra/data_table
import ../play
import ../rules/finds { Find }
import ../words/prose { capitalized }
import ../words/retelling
import ./canvas { Canvas }

data Row { id: Text, grand: Text, plain: Text, fate: Text }
pub Row is fields.Fields

pub view Glossary() {
  live columns = [
    data_table.column("grand", "The robot's name", sortable: false, width: 250),
    data_table.column("plain", "What it was", sortable: false, width: 210),
    data_table.column("fate", "What became of it", sortable: false),
  ]
  live lost = data_table.table(rows(), row => row.id, @columns)

  <data_table.Table table={@lost} label="Lost property" class="glossary">
    view cell(row, field) {
      if field == "grand" and Find.from_name(row.id) is some(find) {
        <Canvas class="trinket" shown={:trinket(find)}/>
      }
      "{@lost.cell_text(row, field)}"
    }
  </data_table.Table>
}

fn rows() -> List<Row> {
  play.week.floor.items.sorted_by(item => Int(item.thread.lost_on)).map(item => {
    find = item.thread.find
    was_spotted = play.week.journal.sighting_of(find) is not none
    Row {
      id: find.name,
      grand: if was_spotted { capitalized(find.grand) } else { "(undiscovered)" },
      plain: capitalized(find.plain),
      fate: retelling.fate(play.week, item),
    }
  })
}
