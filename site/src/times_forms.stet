// Where a sorter enters their times, for a sheet or a correction, and sees what those would pay.
import calls { Seen }
import editing { Draft }
import router
import widgets/dialog
import widgets/toasts
import ../../src/corrections
import ../../src/entries { Entry }
import ../../src/sheets
import ../../src/statements { ShownSheet, Statement }
import ./layout { Field }
import ./pay_parts { PayCard }

// For a sheet that hasn't been accepted.
pub view SheetForm(statement: Statement, entry: Entry, may_need_pass: Bool) {
  var draft = Draft.of(entry)

  <div class="beside">
    <form
      class="card"
      edits={edit @draft}
      key={statement.date}
      on.submit={
        await Server.sheets.hand_in(statement.date, form)
        finish("Your sheet is with your supervisor.")
      }
    >
      <h2>"Your actual times"</h2>
      <TimeFields
        draft={edit @draft}
        has_exit={statement.exit is not none}
        may_need_pass={may_need_pass}
      />
      <label>
        "Note for your supervisor (optional)" <textarea value={edit @draft.note}></textarea>
      </label>
      <Buttons
        handed_in={statement.sheet}
        question="Take back this sheet?"
        detail="You won't be paid for this shift unless you hand in another."
        on.take_back={await Server.sheets.take_back(statement.date, value)}
      />
    </form>
    <Preview statement={statement} typed={@draft.value()}/>
  </div>
}

pub view CorrectionForm(statement: Statement, entry: Entry, may_need_pass: Bool) {
  var draft = Draft.of(entry)
  live waiting: ShownSheet? = if statement.correction is some(:waiting(sheet)) {
    sheet
  } else {
    none
  }

  <div class="beside">
    <form
      class="card"
      edits={edit @draft}
      key={statement.date}
      on.submit={
        await Server.corrections.hand_in(statement.date, form)
        finish("Your correction is with your supervisor.")
      }
    >
      <h2>"Your correction"</h2>
      if statement.exit?.kind != :sent_home {
        <label>
          <input
            type="checkbox"
            checked={edit @draft.did_not_work}
            on.change={
              // A time that they had cleared would stop the form, though its field is hidden.
              @draft.starts.set(entry.starts)
              @draft.ends.set(entry.ends)
            }
          />
          "I didn't work that night"
        </label>
      }
      if @draft.did_not_work.value() != true {
        <TimeFields
          draft={edit @draft}
          has_exit={statement.exit is not none}
          may_need_pass={may_need_pass}
        />
      }
      <label>"Why are you correcting it?" <textarea value={edit @draft.note}></textarea></label>
      <Buttons
        handed_in={@waiting}
        question="Take back this correction?"
        detail="The accepted sheet stays as it is."
        on.take_back={await Server.corrections.take_back(statement.date, value)}
      />
    </form>
    <Preview statement={statement} typed={@draft.value()}/>
  </div>
}

fn finish(news: Str) {
  toasts.show(news, kind: :success)
  router.push("/shifts")
}

view TimeFields(edit draft: Draft<Entry>, has_exit: Bool, may_need_pass: Bool) {
  <div class="fields">
    <Field label="Started" type="time" value={edit @draft.starts} required/>
    <Field label="Finished" type="time" value={edit @draft.ends} required/>
  </div>
  if may_need_pass {
    <small class="muted">"The clocks go back, so they show some times twice."</small>
    <label>"Which start" <select value={edit @draft.starts_pass}><PassOptions/></select></label>
    <label>"Which finish" <select value={edit @draft.ends_pass}><PassOptions/></select></label>
  }
  if not has_exit {
    <div>
      <label>
        <input type="checkbox" checked={edit @draft.chose_to_leave}/> "I chose to leave early"
      </label>
      <small class="muted">
        "This gives up the guarantee. Don't tick it if you were told to go."
      </small>
    </div>
  }
}

view PassOptions() {
  <option value="">"Only shown once"</option>
  <option value="first">"Before they went back"</option>
  <option value="second">"After they went back"</option>
}

// `question` and `detail` are asked before what's `handed_in` is taken back.
view Buttons(handed_in: ShownSheet?, question: Str, detail: Str, on.take_back: Seen<ShownSheet>) {
  <footer>
    <button class="primary">
      if handed_in is none { "Hand in" } else { "Hand in again" }
    </button>
    if handed_in is some(sheet) {
      <TakeBack
        sheet={sheet}
        question={question}
        detail={detail}
        on.confirm={await on.take_back(value)}
      />
    }
  </footer>
}

view TakeBack(sheet: ShownSheet, question: Str, detail: Str, on.confirm: Seen<ShownSheet>) {
  live decision = calls.deciding_on(sheet)

  <button
    type="button"
    class="ghost"
    on.click={
      if await dialog.confirm(question, detail: detail, accept: "Take it back") {
        await on.confirm(@decision.seen)
      }
    }
  >
    "Take back"
  </button>
}

// The note is left out, so that typing it doesn't ask the server again.
view Preview(statement: Statement, typed: Entry?) {
  live preview =
    Server.sheets.preview(statement.date, typed.map(entry => Entry { ..entry, note: "" }))

  if @preview?.sheet is some(sheet) {
    <PayCard sheet={sheet} night={statement.night} heading="This would pay"/>
  } else {
    <aside class="card muted">
      {@preview?.problem else "Enter your times to see what they'd pay."}
    </aside>
  }
}
