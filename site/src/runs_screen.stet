// The next pay run, for a supervisor to check and close, and those that have closed.
import calls
import fields
import icons { Icon }
import locale
import router
import time { Date }
import extra/data_table
import widgets/dialog
import widgets/toasts
import ../../share/minutes
import ../../src/runs { Proposal, ShownRun, SorterTotal }
import ./layout { Shell }
import ./night_parts { short_date }
import ./tables { PagedTable, sortable_name }

view RunsScreen(last_night: Date? = none) at "/runs" in Shell {
  live next = await Server.runs.next(last_night)
  live closed = await Server.runs.closed()
  live proposal = @next.proposal
  live owing = @next.sorters.filter(sorter => paid(sorter) < 0)

  <title>"Pay runs"</title>
  <header>
    <hgroup>
      <h1>"Pay runs"</h1><p>"A run sends payroll what's accepted and hasn't been sent yet."</p>
    </hgroup>
  </header>
  <div class="row choosing">
    <label>
      "Last night in the run"
      <input
        type="date"
        data-never-store=""
        value={@proposal.last_night}
        on.change={router.replace("/runs?last_night={value}")}
      />
    </label>
    <CloseButton key={@proposal.last_night} proposal={@proposal}/>
  </div>
  if @next.unaccepted > 0 {
    <LeftOut what="{@next.unaccepted.with_noun("shift", "shifts")} with no accepted sheet"/>
  }
  if @next.corrections > 0 {
    <LeftOut what={@next.corrections.with_noun("waiting correction", "waiting corrections")}/>
  }
  if not @owing.is_empty() {
    <div class="alert danger">
      <p>
        "This run takes pay back from "
        "{locale.list(@owing.map(sorter => "{sorter.name} ({minutes.text(paid(sorter))})"))}."
      </p>
    </div>
  }
  <dl class="stats">
    <div><dt>"Run {@proposal.number} in all"</dt><dd>{minutes.text(@proposal.paid)}</dd></div>
    <div><dt>"Shifts"</dt><dd>{@proposal.rows.with_commas()}</dd></div>
    <div><dt>"Sorters"</dt><dd>{@next.sorters.size.with_commas()}</dd></div>
  </dl>
  <SorterTable sorters={@next.sorters}/>
  <section><h2>"Closed runs"</h2><ClosedTable runs={@closed}/></section>
}

fn paid(sorter: SorterTotal) -> Int { sorter.worked + sorter.top_up }

view LeftOut(what: Str) {
  <div class="alert warning">
    <p>"This leaves out {what}. " <a href="/sheets">"Go to the sheets"</a></p>
  </div>
}

view CloseButton(proposal: Proposal) {
  live decision = calls.deciding_on(proposal)

  <button
    class="primary"
    disabled={proposal.rows == 0}
    on.click={
      run = "run {proposal.number}"
      detail = "It sends {minutes.text(proposal.paid)} for nights up to {short_date(proposal.last_night)}, and can't be changed or removed afterward."
      if await dialog.confirm("Close {run}?", detail: detail, accept: "Close it") {
        await Server.runs.close(@decision.seen)
        toasts.show("Closed {run}. Download its file for payroll.", kind: :success)
      }
    }
  >
    "Close run {proposal.number}"
  </button>
}

data SorterRow { id: Text, name: Text, shifts: Int, worked: Int, top_up: Int, paid: Int }

SorterRow is fields.Fields

view SorterTable(sorters: [SorterTotal]) {
  live rows = sorters.map(sorter => SorterRow {
    id: sorter.id,
    name: sortable_name(sorter.name),
    shifts: sorter.rows,
    worked: sorter.worked,
    top_up: sorter.top_up,
    paid: paid(sorter),
  })

  live columns = [
    data_table.column("name", "Sorter"),
    data_table.column("shifts", "Shifts"),
    data_table.column("worked", "Worked"),
    data_table.column("top_up", "Added"),
    data_table.column("paid", "Paid"),
  ]

  live table = data_table.table(@rows, row => row.id, @columns, default_sort: "name")

  <PagedTable
    table={@table}
    label="The next run, by sorter"
    empty="There's nothing to send up to that night."
    class="next-run"
  >
    view cell(row, field) {
      match field {
        "worked" => "{minutes.text(row.worked)}"
        "top_up" => "{minutes.text(row.top_up)}"
        "paid" => <strong class.danger={row.paid < 0}>{minutes.text(row.paid)}</strong>
        else => "{@table.cell_text(row, field)}"
      }
    }
  </PagedTable>
}

data RunRow { number: Int, last_night: Date, paid: Int, closed_by: Text, closed_at: Moment }

RunRow is fields.Fields

view ClosedTable(runs: [ShownRun]) {
  live rows = runs.map(run => RunRow {
    number: run.number,
    last_night: run.last_night,
    paid: run.paid,
    closed_by: run.closed_by,
    closed_at: run.closed_at,
  })

  live columns = [
    data_table.column("number", "Run"),
    data_table.column("last_night", "Last night"),
    data_table.column("paid", "Total"),
    data_table.column("closed_by", "Closed by"),
    data_table.column("closed_at", "Closed"),
    data_table.column("file", "File", has_data: false),
  ]

  live table = data_table.table(@rows, row => "{row.number}", @columns, default_sort: "-number")

  <PagedTable table={@table} label="Closed runs" empty="No run has closed yet." class="closed">
    view cell(row, field) {
      match field {
        "last_night" => "{locale.date(row.last_night)}"
        "paid" => <strong>{minutes.text(row.paid)}</strong>
        "closed_at" => "{locale.date_time(row.closed_at)}"
        "file" => <a
          class="button small"
          href="/run-files/{row.number}"
          download=""
          aria-label="Download run {row.number}"
        >
          <Icon name={icons.download}/>"Download"
        </a>
        else => "{@table.cell_text(row, field)}"
      }
    }
  </PagedTable>
}
