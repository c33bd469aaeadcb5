// A table of what's waiting for a supervisor, whether sheets or corrections.
import fields
import time { Date }
import extra/data_table
import extra/data_table { Column }
import ../../src/statements { Statement }
import ./night_parts { short_date }
import ./tables { PagedTable, sortable_name }

// The fields that the table sorts by, and where the rest is in the list.
data Row { id: Text, name: Text, date: Date, amount: Int, position: Size }

Row is fields.Fields

// Each row has its sorter and its night, and then the caller's `cell` for "times", for each of
// `more_columns` and for "decision". The column called "amount" is sorted by `amount`.
pub view WaitingTable(
  waiting: [Statement],
  label: Str,
  more_columns: List<Column>,
  amount: fn(Statement) -> Int,
  cell: view(Statement, Text),
  ...div,
) {
  live rows = List.filled_by(waiting.size, position => {
    statement = waiting[position]
    Row {
      id: "{statement.date} {statement.sorter_id}",
      name: sortable_name(statement.name),
      date: statement.date,
      amount: amount(statement),
      position,
    }
  })

  live columns = [
    data_table.column("name", "Sorter", cell_class: "wrap"),
    data_table.column("date", "Night"),
    data_table.column("times", "Times", cell_class: "wrap", has_data: false),
  ]
    + more_columns
    + [data_table.column("decision", "Decision", has_data: false)]

  live table = data_table.table(@rows, row => row.id, @columns, default_sort: "date")

  <PagedTable table={@table} label={label} ...>
    view cell(row, field) {
      statement = waiting.get(row.position) else return
      match field {
        "name" => <a href="/sheets/{statement.date}/{statement.sorter_id}">{statement.name}</a>
        "date" => "{short_date(statement.date)}"
        else => cell(statement, field)
      }
    }
  </PagedTable>
}
