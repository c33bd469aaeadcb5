// One of a sorter's own shifts, with its sheet, its pay and its history.
import locale
import time { Date }
import ../../src/history
import ../../src/sheets
import ../../src/statements { ShownCorrection, ShownSheet, Statement }
import ./history_list { HistoryList }
import ./layout { Shell }
import ./night_parts { guarantee_text, hours_text }
import ./pay_parts { ExitBadge, PayCard, SentList, StageBadge, times_text }
import ./times_forms { CorrectionForm, SheetForm }

view MySheetScreen(date: Date) at "/shifts/{date}" in Shell {
  live own = await Server.sheets.mine(date)
  live events = await Server.history.of_shift(date, none)
  live statement = @own.statement
  var wants_to_correct = false
  live is_correcting =
    @wants_to_correct or @statement.correction is some(:requested(_) | :waiting(_))

  <title>"My sheet"</title>
  <header>
    <hgroup>
      <h1>{locale.date(date, :full)}</h1>
      <p>"{hours_text(@statement.night.terms)} · {guarantee_text(@statement.night.terms)}"</p>
    </hgroup>
    if @statement.exit is some(exit) and exit.kind is not :absent { <ExitBadge exit={exit}/> }
    <StageBadge stage={@statement.stage}/>
  </header>
  if @statement.sheet?.reason is some(reason) {
    <div class="alert danger" role="status">
      <p><strong>"Returned to you: "</strong>{reason}</p>
    </div>
  }
  if @statement.correction is some(correction) { <CorrectionNews correction={correction}/> }
  if @own.entry is some(entry) {
    <SheetForm statement={@statement} entry={entry} may_need_pass={@own.may_need_pass}/>
  } else if @statement.sheet is some(sheet) {
    <div class="beside">
      <Settled sheet={sheet}>
        if not @is_correcting {
          <div><button on.click={@wants_to_correct = true}>"Correct this sheet"</button></div>
        }
      </Settled>
      <PayCard sheet={sheet} night={@statement.night} heading="Paid"/>
    </div>
    if @is_correcting and @own.correction is some(entry) {
      <CorrectionForm statement={@statement} entry={entry} may_need_pass={@own.may_need_pass}/>
    }
  } else if @statement.stage is :absent {
    <p class="empty">"You're marked absent. If that's wrong, ask your supervisor to undo it."</p>
  } else {
    <p class="empty">"You can hand in your times once you've worked this shift."</p>
  }
  <SentList statement={@statement}/>
  <HistoryList events={@events}/>
}

view CorrectionNews(correction: ShownCorrection) {
  match correction {
    :requested(reason) => <div class="alert warning" role="status">
      <p><strong>"You're asked for a correction: "</strong>{reason}</p>
    </div>
    :waiting(_) => <div class="alert" role="status">
      <p>"Your correction is with your supervisor. Until it's accepted, the old sheet counts."</p>
    </div>
    :declined(reason) => <div class="alert danger" role="status">
      <p><strong>"Your correction was declined: "</strong>{reason}</p>
    </div>
  }
}

view Settled(sheet: ShownSheet, children: view()) {
  <div class="card stack">
    <h2>
      if sheet.entry.did_not_work {
        "You didn't work"
      } else {
        "You worked {times_text(sheet.entry)}"
      }
    </h2>
    if not sheet.entry.note.is_empty() { <blockquote>{sheet.entry.note}</blockquote> }
    <p class="muted">"This sheet has been accepted, so only a correction can change it."</p>
    children()
  </div>
}
