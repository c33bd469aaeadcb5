// One sorter's shift and its sheet, for a supervisor.
import locale
import time { Date }
import ../../src/history
import ../../src/people
import ../../src/review
import ../../src/statements { ShownSheet, Statement }
import ./correction_parts { CorrectionSection }
import ./decision_buttons { SheetButtons, submission_of }
import ./history_list { HistoryList }
import ./layout { Shell }
import ./night_parts { guarantee_text, hours_text }
import ./pay_parts { DisabledBadge, ExitBadge, PayCard, SentList, StageBadge, times_text }

view SheetScreen(date: Date, sorter_id: Text) at "/sheets/{date}/{sorter_id}" in Shell {
  live statement = await Server.review.statement(date, sorter_id)
  live events = await Server.history.of_shift(date, sorter_id)
  live disabled_ids = await Server.people.disabled_ids()
  live is_accepted = @statement.stage.has_accepted_sheet
  live terms = @statement.night.terms

  <title>"{@statement.name}'s sheet"</title>
  <header>
    <hgroup>
      <h1>{@statement.name}</h1>
      <p>
        <a href="/schedule/{date}">{locale.date(date, :full)}</a>
        " · {hours_text(@terms)} · {guarantee_text(@terms)}"
      </p>
    </hgroup>
    if @statement.awaits_sorter and @disabled_ids.has(sorter_id) { <DisabledBadge/> }
    if @statement.exit is some(exit) and exit.kind is not :absent { <ExitBadge exit={exit}/> }
    <StageBadge stage={@statement.stage}/>
  </header>
  if @statement.sheet is some(sheet) {
    <div class="beside">
      <Entered statement={@statement} sheet={sheet}/>
      <PayCard
        sheet={sheet}
        night={@statement.night}
        heading={if @is_accepted { "Paid" } else { "This would pay" }}
      />
    </div>
    if @is_accepted {
      <CorrectionSection statement={@statement} accepted={sheet}/>
    }
  } else {
    <p class="empty">"No sheet has been handed in."</p>
  }
  <SentList statement={@statement}/>
  <HistoryList events={@events}/>
}

view Entered(statement: Statement, sheet: ShownSheet) {
  <div class="card stack">
    <h2>
      if sheet.entry.did_not_work { "Didn't work" } else { "Worked {times_text(sheet.entry)}" }
    </h2>
    for concern in sheet.concerns { <p class="warning">{concern}</p> }
    if not sheet.entry.note.is_blank() { <blockquote>{sheet.entry.note}</blockquote> }
    if sheet.reason is some(reason) { <p><strong>"Returned: "</strong>{reason}</p> }
    if submission_of(statement) is some(submission) {
      <SheetButtons name={statement.name} submission={submission}/>
    }
  </div>
}
