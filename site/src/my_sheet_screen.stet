// Where a sorter enters their times for one shift, and sees what those would pay.
import calls
import editing { Draft }
import locale
import router
import time { Date }
import widgets/dialog
import widgets/toasts
import ../../src/entries { Entry }
import ../../src/history
import ../../src/sheets
import ../../src/statements { ShownSheet, Statement }
import ./history_list { HistoryList }
import ./layout { Field, Shell }
import ./night_parts { guarantee_text, hours_text }
import ./pay_parts { ExitBadge, PayCard, SentList, StageBadge, times_text }

view MySheetScreen(date: Date) at "/shifts/{date}" in Shell {
  live own = await Server.sheets.mine(date)
  live events = await Server.history.of_shift(date, none)
  live statement = @own.statement

  <title>"My sheet"</title>
  <header>
    <hgroup>
      <h1>{locale.date(date, :full)}</h1>
      <p>"{hours_text(@statement.night.terms)} · {guarantee_text(@statement.night.terms)}"</p>
    </hgroup>
    if @statement.exit is some(exit) and exit.kind is not :absent { <ExitBadge exit={exit}/> }
    <StageBadge stage={@statement.stage}/>
  </header>
  if @statement.sheet?.reason is some(reason) {
    <div class="alert danger" role="status">
      <p><strong>"Returned to you: "</strong>{reason}</p>
    </div>
  }
  if @own.entry is some(entry) {
    <SheetForm statement={@statement} entry={entry} may_need_pass={@own.may_need_pass}/>
  } else if @statement.sheet is some(sheet) {
    <div class="beside">
      <Settled sheet={sheet}/>
      <PayCard sheet={sheet} night={@statement.night} heading="Paid"/>
    </div>
  } else if @statement.stage is :absent {
    <p class="empty">"You're marked absent. If that's wrong, ask your supervisor to undo it."</p>
  } else {
    <p class="empty">"You can hand in your times once you've worked this shift."</p>
  }
  <SentList statement={@statement}/>
  <HistoryList events={@events}/>
}

view Settled(sheet: ShownSheet) {
  <div class="card stack">
    <h2>
      if sheet.entry.did_not_work {
        "You didn't work"
      } else {
        "You worked {times_text(sheet.entry)}"
      }
    </h2>
    if not sheet.entry.note.is_empty() { <blockquote>{sheet.entry.note}</blockquote> }
    <p class="muted">"This sheet has been accepted, and can't be changed."</p>
  </div>
}

view SheetForm(statement: Statement, entry: Entry, may_need_pass: Bool) {
  var draft = Draft.of(entry)
  live preview =
    Server.sheets.preview(statement.date, @draft.value().map(typed => Entry { ..typed, note: "" }))

  <div class="beside">
    <form
      class="card"
      edits={edit @draft}
      key={statement.date}
      on.submit={
        await Server.sheets.hand_in(statement.date, form)
        toasts.show("Your sheet is with your supervisor.", kind: :success)
        router.push("/shifts")
      }
    >
      <h2>"Your actual times"</h2>
      <div class="fields">
        <Field label="Started" type="time" value={edit @draft.starts} required/>
        <Field label="Finished" type="time" value={edit @draft.ends} required/>
      </div>
      if may_need_pass {
        <small class="muted">"The clocks go back, so they show some times twice."</small>
        <label>"Which start" <select value={edit @draft.starts_pass}><PassOptions/></select></label>
        <label>"Which finish" <select value={edit @draft.ends_pass}><PassOptions/></select></label>
      }
      if statement.exit is none {
        <div>
          <label>
            <input type="checkbox" checked={edit @draft.chose_to_leave}/> "I chose to leave early"
          </label>
          <small class="muted">
            "This gives up the guarantee. Don't tick it if you were told to go."
          </small>
        </div>
      }
      <label>
        "Note for your supervisor (optional)" <textarea value={edit @draft.note}></textarea>
      </label>
      <footer>
        <button class="primary">
          if statement.sheet is none { "Hand in" } else { "Hand in again" }
        </button>
        if statement.sheet is some(sheet) { <TakeBack date={statement.date} sheet={sheet}/> }
      </footer>
    </form>
    if @preview?.sheet is some(sheet) {
      <PayCard sheet={sheet} night={statement.night} heading="This would pay"/>
    } else {
      <aside class="card muted">
        {@preview?.problem else "Enter your times to see what they'd pay."}
      </aside>
    }
  </div>
}

view PassOptions() {
  <option value="">"Only shown once"</option>
  <option value="first">"Before they went back"</option>
  <option value="second">"After they went back"</option>
}

view TakeBack(date: Date, sheet: ShownSheet) {
  live decision = calls.deciding_on(sheet)

  <button
    type="button"
    class="ghost"
    on.click={
      detail = "You won't be paid for this shift unless you hand in another."
      if await dialog.confirm("Take back this sheet?", detail: detail, accept: "Take it back") {
        await Server.sheets.take_back(date, @decision.seen)
      }
    }
  >
    "Take back"
  </button>
}
