// How many of each department's people have answered anything.
import fields
import extra/data_table
import ../../src/departments { Turnout }

data TurnoutRow { id: Text, name: Text, answered: Int, headcount: Int }

TurnoutRow is fields.Fields

pub view TurnoutTable(turnout: [Turnout]) {
  live rows = turnout.map(it => TurnoutRow {
    id: it.id,
    name: it.name,
    answered: it.answered,
    headcount: it.headcount,
  })

  live columns = [
    data_table.column("name", "Department", cell_class: "wrap"),
    data_table.column("answered", "People who've answered"),
  ]
  live table = data_table.table(@rows, row => row.id, @columns)

  <data_table.Table table={@table} label="Turnout" class="turnout" cards={false}>
    view cell(row, field) {
      match field {
        "name" => <strong class="wraps">{row.name}</strong>
        else => "{row.answered} of {row.headcount}"
      }
    }
  </data_table.Table>
  if @table.page_count > 1 { <data_table.Footer table={@table}/> }
}
