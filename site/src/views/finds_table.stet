// A table with a row for each find, which the index and Lost property share.
import fields
import extra/data_table { Column }
import ../rules/finds { Find }
import ./canvas { Canvas }

// A column can show any field but `find`, whose picture goes beside `name`.
pub data Row { find: Find, name: Text, detail: Text, fate: Text }
pub Row is fields.Fields

pub view FindsTable(rows: List<Row>, columns: [Column], label: Str, ...div) {
  live grid = data_table.table(rows, row => Text(row.find.name), columns)

  <data_table.Table table={@grid} label={label} class="finds-table" ...>
    view cell(row, field) {
      if field == "name" {
        <span class="name"><Canvas class="trinket" shown={:trinket(row.find)}/>{row.name}</span>
      } else {
        "{@grid.cell_text(row, field)}"
      }
    }
  </data_table.Table>
}
