// Where a sorter enters their times for one shift, and sees what those would pay.
import calls
import editing { Draft }
import locale
import router
import time { Date }
import widgets/dialog
import widgets/toasts
import ../../src/corrections
import ../../src/entries { Entry }
import ../../src/history
import ../../src/sheets
import ../../src/statements { ShownCorrection, ShownSheet, Statement }
import ./history_list { HistoryList }
import ./layout { Field, Shell }
import ./night_parts { guarantee_text, hours_text }
import ./pay_parts { ExitBadge, PayCard, SentList, StageBadge, times_text }

view MySheetScreen(date: Date) at "/shifts/{date}" in Shell {
  live own = await Server.sheets.mine(date)
  live events = await Server.history.of_shift(date, none)
  live statement = @own.statement
  var wants_to_correct = false
  live is_correcting =
    @wants_to_correct or @statement.correction is some(:requested(_) | :waiting(_))

  <title>"My sheet"</title>
  <header>
    <hgroup>
      <h1>{locale.date(date, :full)}</h1>
      <p>"{hours_text(@statement.night.terms)} · {guarantee_text(@statement.night.terms)}"</p>
    </hgroup>
    if @statement.exit is some(exit) and exit.kind is not :absent { <ExitBadge exit={exit}/> }
    <StageBadge stage={@statement.stage}/>
  </header>
  if @statement.sheet?.reason is some(reason) {
    <div class="alert danger" role="status">
      <p><strong>"Returned to you: "</strong>{reason}</p>
    </div>
  }
  if @statement.correction is some(correction) { <CorrectionNews correction={correction}/> }
  if @own.entry is some(entry) {
    <SheetForm statement={@statement} entry={entry} may_need_pass={@own.may_need_pass}/>
  } else if @statement.sheet is some(sheet) {
    <div class="beside">
      <Settled sheet={sheet}>
        if not @is_correcting {
          <div><button on.click={@wants_to_correct = true}>"Correct this sheet"</button></div>
        }
      </Settled>
      <PayCard sheet={sheet} night={@statement.night} heading="Paid"/>
    </div>
    if @is_correcting and @own.correction is some(entry) {
      <SheetForm statement={@statement} entry={entry} may_need_pass={@own.may_need_pass}/>
    }
  } else if @statement.stage is :absent {
    <p class="empty">"You're marked absent. If that's wrong, ask your supervisor to undo it."</p>
  } else {
    <p class="empty">"You can hand in your times once you've worked this shift."</p>
  }
  <SentList statement={@statement}/>
  <HistoryList events={@events}/>
}

view CorrectionNews(correction: ShownCorrection) {
  match correction {
    :requested(reason) => <div class="alert warning" role="status">
      <p><strong>"You're asked for a correction: "</strong>{reason}</p>
    </div>
    :waiting(_) => <div class="alert" role="status">
      <p>"Your correction is with your supervisor. Until it's accepted, the old sheet counts."</p>
    </div>
    :declined(reason) => <div class="alert danger" role="status">
      <p><strong>"Your correction was declined: "</strong>{reason}</p>
    </div>
  }
}

view Settled(sheet: ShownSheet, children: view()) {
  <div class="card stack">
    <h2>
      if sheet.entry.did_not_work {
        "You didn't work"
      } else {
        "You worked {times_text(sheet.entry)}"
      }
    </h2>
    if not sheet.entry.note.is_empty() { <blockquote>{sheet.entry.note}</blockquote> }
    <p class="muted">"This sheet has been accepted, so only a correction can change it."</p>
    children()
  </div>
}

// Once the sheet has been accepted, this hands in a correction to it.
view SheetForm(statement: Statement, entry: Entry, may_need_pass: Bool) {
  var draft = Draft.of(entry)
  live is_correction = statement.stage.has_accepted_sheet
  live handed_in = match statement.correction {
    some(:waiting(corrected)) => some(corrected)
    else => if @is_correction { none } else { statement.sheet }
  }

  live preview =
    Server.sheets.preview(statement.date, @draft.value().map(typed => Entry { ..typed, note: "" }))

  <div class="beside">
    <form
      class="card"
      edits={edit @draft}
      key={statement.date}
      on.submit={
        if @is_correction {
          await Server.corrections.hand_in(statement.date, form)
          toasts.show("Your correction is with your supervisor.", kind: :success)
        } else {
          await Server.sheets.hand_in(statement.date, form)
          toasts.show("Your sheet is with your supervisor.", kind: :success)
        }

        router.push("/shifts")
      }
    >
      <h2>
        if @is_correction { "Your correction" } else { "Your actual times" }
      </h2>
      if @is_correction and statement.exit?.kind != :sent_home {
        <label>
          <input
            type="checkbox"
            checked={edit @draft.did_not_work}
            on.change={
              // A time that they had cleared would stop the form, though its field is hidden.
              @draft.starts.set(entry.starts)
              @draft.ends.set(entry.ends)
            }
          />
          "I didn't work that night"
        </label>
      }
      if @draft.did_not_work.value() != true {
        <TimeFields
          draft={edit @draft}
          has_exit={statement.exit is not none}
          may_need_pass={may_need_pass}
        />
      }
      <label>
        if @is_correction {
          "Why are you correcting it?"
        } else {
          "Note for your supervisor (optional)"
        }
        <textarea value={edit @draft.note}></textarea>
      </label>
      <footer>
        <button class="primary">
          if @handed_in is none { "Hand in" } else { "Hand in again" }
        </button>
        if @handed_in is some(sheet) {
          <TakeBack date={statement.date} sheet={sheet} is_correction={@is_correction}/>
        }
      </footer>
    </form>
    if @preview?.sheet is some(sheet) {
      <PayCard sheet={sheet} night={statement.night} heading="This would pay"/>
    } else {
      <aside class="card muted">
        {@preview?.problem else "Enter your times to see what they'd pay."}
      </aside>
    }
  </div>
}

view TimeFields(edit draft: Draft<Entry>, has_exit: Bool, may_need_pass: Bool) {
  <div class="fields">
    <Field label="Started" type="time" value={edit @draft.starts} required/>
    <Field label="Finished" type="time" value={edit @draft.ends} required/>
  </div>
  if may_need_pass {
    <small class="muted">"The clocks go back, so they show some times twice."</small>
    <label>"Which start" <select value={edit @draft.starts_pass}><PassOptions/></select></label>
    <label>"Which finish" <select value={edit @draft.ends_pass}><PassOptions/></select></label>
  }
  if not has_exit {
    <div>
      <label>
        <input type="checkbox" checked={edit @draft.chose_to_leave}/> "I chose to leave early"
      </label>
      <small class="muted">
        "This gives up the guarantee. Don't tick it if you were told to go."
      </small>
    </div>
  }
}

view PassOptions() {
  <option value="">"Only shown once"</option>
  <option value="first">"Before they went back"</option>
  <option value="second">"After they went back"</option>
}

view TakeBack(date: Date, sheet: ShownSheet, is_correction: Bool) {
  live decision = calls.deciding_on(sheet)

  <button
    type="button"
    class="ghost"
    on.click={
      (question, detail) = if is_correction {
        ("Take back this correction?", "The accepted sheet stays as it is.")
      } else {
        ("Take back this sheet?", "You won't be paid for this shift unless you hand in another.")
      }

      if not await dialog.confirm(question, detail: detail, accept: "Take it back") { return }
      if is_correction {
        await Server.corrections.take_back(date, @decision.seen)
      } else {
        await Server.sheets.take_back(date, @decision.seen)
      }
    }
  >
    "Take back"
  </button>
}
