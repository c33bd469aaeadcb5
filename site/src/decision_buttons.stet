// Accepting one sheet or correction, or refusing it with a reason.
import calls
import widgets/dialog
import widgets/toasts
import ../../share/minutes
import ../../src/review { Reason, Submission }
import ../../src/statements { ShownSheet, Statement }
import ./night_parts { short_date }
import ./pay_parts { times_text }

// This is none unless the sheet is waiting, and is one that this supervisor may decide on.
pub fn submission_of(statement: Statement) -> Submission? {
  if statement.stage is not :handed_in or not statement.may_decide { return none }
  Submission { date: statement.date, sorter_id: statement.sorter_id, sheet: try statement.sheet }
}

pub view SheetButtons(name: Str, submission: Submission) {
  live accepting = calls.deciding_on(List.filled(1, submission))
  live returning = calls.deciding_on(submission)
  live whose = "{name}'s sheet for {short_date(submission.date)}"

  <DecisionButtons
    whose={@whose}
    sheet={submission.sheet}
    accepted_text="Accepted {@whose}, for {minutes.text(submission.sheet.pay.paid())}."
    refusal="Return"
    question="What should they correct?"
    on.accept={await Server.review.accept(@accepting.seen)}
    on.refuse={await Server.review.send_back(@returning.seen, value.reason)}
  />
}

// Accept, and a button named `refusal`, which asks for a reason.
pub view DecisionButtons(
  whose: Str,
  sheet: ShownSheet,
  accepted_text: Str,
  refusal: Str,
  question: Str,
  on.accept,
  on.refuse: Answer,
) {
  var is_refusing = false

  <div class="row decide">
    <button
      aria-label="Accept {whose}"
      on.click={
        news = Text(accepted_text)
        await on.accept()
        toasts.show(news, kind: :success)
      }
    >
      "Accept"
    </button>
    <button class="ghost" aria-label="{refusal} {whose}" on.click={@is_refusing = true}>
      {refusal}
    </button>
  </div>
  if @is_refusing {
    <ReasonDialog
      title="{refusal} {whose}"
      question={question}
      verb="{refusal} it"
      sheet={sheet}
      on.send={await on.refuse(value)}
      on.close={@is_refusing = false}
    />
  }
}

// This takes the buttons' place on a supervisor's own shift.
pub view ForAnotherSupervisor() { <small class="muted">"For another supervisor"</small> }

pub data Answer { reason: Reason }

// Asks for the reason that a sorter will be given.
pub view ReasonDialog(
  title: Str,
  question: Str,
  verb: Str,
  sheet: ShownSheet,
  on.send: Answer,
  on.close,
) {
  <dialog.Dialog aria-label={title} class="returning" on.close={on.close()}>
    <form
      on.submit={
        await on.send(form)
        await on.close()
      }
    >
      <h2>{title}</h2>
      <p class="muted">"They entered: {times_text(sheet.entry)}"</p>
      <label>{question} <textarea name="reason" required autofocus></textarea></label>
      <footer>
        <button type="button" on.click={on.close()}>"Cancel"</button>
        <button class="primary">{verb}</button>
      </footer>
    </form>
  </dialog.Dialog>
}
