// Who has had the early finishes, so that a supervisor can see whether they're being shared fairly.
import fields
import locale
import time { Date }
import extra/data_table
import ../../src/fairness { Mark, Outcome, SorterTurns }
import ./layout { Shell }
import ./night_parts { short_date }
import ./tables { PagedTable, sortable_name }

table words(outcome: Outcome) -> Str {
  :stayed    => "Didn't volunteer"
  :kept      => "Volunteered, not let go"
  :released  => "Released"
  :sent_home => "Sent home"
  :absent    => "Absent"
}

data Row {
  position: Size,
  name: Text,
  released: Int,
  kept: Int,
  sent_home: Int,
  last_released: Date?,
}

Row is fields.Fields

fn row_for(position: Size, sorter: SorterTurns) -> Row {
  Row {
    position,
    name: sortable_name(sorter.name),
    released: sorter.marks.count(mark => mark.outcome is :released),
    kept: sorter.marks.count(mark => mark.outcome is :kept),
    sent_home: sorter.marks.count(mark => mark.outcome is :sent_home),
    last_released: sorter.last_released,
  }
}

view TurnsScreen() at "/turns" in Shell {
  live sorters = await Server.fairness.records()
  live rows = List.filled_by(@sorters.size, position => row_for(position, @sorters[position]))
  live columns = [
    data_table.column("name", "Sorter"),
    data_table.column("last_released", "Last released"),
    data_table.column("marks", "Night by night", has_data: false),
    data_table.column("released", "Released"),
    data_table.column("kept", "Not let go"),
    data_table.column("sent_home", "Sent home"),
  ]

  live table = data_table.table(@rows, row => "{row.position}", @columns)

  <title>"Turns"</title>
  <header>
    <hgroup>
      <h1>"Turns"</h1>
      <p>
        "Early finishes in the last four weeks. Whoever has waited longest for a release is at the top."
      </p>
    </hgroup>
  </header>
  <PagedTable table={@table} label="Turns" empty="No nights have been worked lately." class="turns">
    view cell(row, field) {
      match field {
        "last_released" => "{row.last_released.map(date => locale.date(date)) else "Never"}"
        "marks" => if @sorters.get(row.position) is some(sorter) { <Marks marks={sorter.marks}/> }
        else => "{@table.cell_text(row, field)}"
      }
    }
  </PagedTable>
  <p class="row legend">
    for outcome in Outcome.all {
      <small><span class="mark" data-outcome={outcome.name}></span>{words(outcome)}</small>
    }
  </p>
}

view Marks(marks: [Mark]) {
  <div class="marks">
    for mark in marks {
      label = "{short_date(mark.date)}: {words(mark.outcome)}"
      <span
        class="mark"
        data-outcome={mark.outcome.name}
        role="img"
        aria-label={label}
        title={label}
      ></span>
    }
  </div>
}
