// A week's pay: a sorter's own, night by night, and everyone's as a report.
import fields
import icons { Icon }
import time { Date }
import extra/data_table
import ../../share/minutes
import ../../share/pay { Pay }
import ../../src/hours { SorterWeek }
import ../../src/people
import ../../src/statements { Statement }
import ./layout { Shell }
import ./night_parts { WeekLinks, hours_text, short_date, week_text }
import ./pay_parts {
  CorrectionBadge, DisabledBadge, EndingBadge, PayBar, PayBarKey, SentList, StageBadge, times_text,
}
import ./tables { PagedTable, sortable_name }

view MyHoursScreen(week: Date? = none) at "/my-hours" in Shell {
  live own = await Server.hours.mine(week)

  <title>"My hours"</title>
  <header>
    <hgroup>
      <h1>"My hours"</h1><p>"{week_text(@own.monday)} · Totals count accepted sheets."</p>
    </hgroup>
    <WeekLinks section="my-hours" monday={@own.monday}/>
  </header>
  <Totals total={@own.total}/>
  if @own.shifts.is_empty() { <p class="empty">"You have no shifts in this week."</p> }
  <ul class="list nights">
    for shift in @own.shifts key shift.date { <NightRow shift={shift}/> }
  </ul>
  if @own.shifts.any(shift => shift.sheet is not none) { <PayBarKey/> }
}

view NightRow(shift: Statement) {
  <li>
    <div class="when">
      <a href="/shifts/{shift.date}"><strong>{short_date(shift.date)}</strong></a>
      <small>
        if shift.sheet is some(sheet) {
          "{times_text(sheet.entry)}"
        } else {
          "{hours_text(shift.night.terms)}"
        }
      </small>
    </div>
    <span class="row marks">
      if shift.sheet is some(sheet) and sheet.ending is not :regular {
        <EndingBadge ending={sheet.ending}/>
      }
      <StageBadge stage={shift.stage}/>
      if shift.correction is some(correction) { <CorrectionBadge correction={correction}/> }
    </span>
    if shift.sheet is some(sheet) {
      <div class="picture"><PayBar pay={sheet.pay} night={shift.night}/></div>
      <strong class="paid" class.muted={not shift.stage.is_paid()}>
        {minutes.text(sheet.pay.paid())}
      </strong>
    }
    <SentList statement={shift}/>
  </li>
}

view Totals(total: Pay) {
  <dl class="stats">
    <div><dt>"Paid"</dt><dd>{minutes.text(total.paid())}</dd></div>
    <div><dt>"Worked"</dt><dd>{minutes.text(total.worked)}</dd></div>
    <div><dt>"Added by the guarantee"</dt><dd>{minutes.text(total.top_up)}</dd></div>
    <div><dt>"Guarantee given up"</dt><dd>{minutes.text(total.given_up)}</dd></div>
  </dl>
}

view ReportScreen(week: Date? = none) at "/hours" in Shell {
  live report = await Server.hours.everyone(week)
  live disabled_ids = await Server.people.disabled_ids()
  live unsettled = @report.sorters.sum(sorter => sorter.unsettled)

  <title>"Hours"</title>
  <header>
    <hgroup>
      <h1>"Hours"</h1><p>"{week_text(@report.monday)} · Totals count accepted sheets."</p>
    </hgroup>
    <WeekLinks section="hours" monday={@report.monday}/>
    <a class="button" href="/payroll/{@report.monday}" download="">
      <Icon name={icons.download}/>"Download report"
    </a>
  </header>
  <p class="muted">
    "This is a report of the week worked, so don't pay from it. Payroll's files are under "
    <a href="/runs">"Pay runs"</a>"."
  </p>
  if @unsettled > 0 {
    <div class="alert warning">
      <p>
        "This leaves out {@unsettled.with_noun("shift", "shifts")} with no accepted sheet yet. "
        <a href="/sheets">"Go to the sheets"</a>
      </p>
    </div>
  }
  if @report.not_yet_due > 0 {
    <div class="alert warning">
      <p>
        "This leaves out {@report.not_yet_due.with_noun("shift that isn't", "shifts that aren't")} due a sheet yet."
      </p>
    </div>
  }
  <Totals total={@report.total}/>
  <ReportTable sorters={@report.sorters} disabled_ids={@disabled_ids}/>
}

data Row {
  id: Text,
  name: Text,
  cannot_hand_in: Bool,
  accepted: Int,
  unsettled: Int,
  worked: Int,
  top_up: Int,
  paid: Int,
}

Row is fields.Fields

view ReportTable(sorters: [SorterWeek], disabled_ids: [Text]) {
  live rows = sorters.map(sorter => Row {
    id: sorter.id,
    name: sortable_name(sorter.name),
    cannot_hand_in: sorter.awaits_sorter and disabled_ids.has(sorter.id),
    accepted: sorter.accepted,
    unsettled: sorter.unsettled,
    worked: sorter.total.worked,
    top_up: sorter.total.top_up,
    paid: sorter.total.paid(),
  })

  live columns = [
    data_table.column("name", "Sorter"),
    data_table.column("accepted", "Sheets accepted"),
    data_table.column("unsettled", "Not yet accepted"),
    data_table.column("worked", "Worked"),
    data_table.column("top_up", "Added"),
    data_table.column("paid", "Paid"),
  ]

  live table = data_table.table(@rows, row => row.id, @columns, default_sort: "name")

  <PagedTable
    table={@table}
    label="Hours by sorter"
    empty="Nobody has a shift in this week."
    class="report"
  >
    view cell(row, field) {
      match field {
        "name" if row.cannot_hand_in => <span class="row">{row.name}<DisabledBadge/></span>
        "unsettled" if row.unsettled > 0 => <span class="badge warning">"{row.unsettled}"</span>
        "worked" => "{minutes.text(row.worked)}"
        "top_up" => "{minutes.text(row.top_up)}"
        "paid" => <strong>{minutes.text(row.paid)}</strong>
        else => "{@table.cell_text(row, field)}"
      }
    }
  </PagedTable>
}
