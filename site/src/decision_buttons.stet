// Accepting or returning one sheet.
import calls
import widgets/dialog
import widgets/toasts
import ../../share/minutes
import ../../src/review { Reason, Submission }
import ../../src/statements { ShownSheet, Statement }
import ./night_parts { short_date }
import ./pay_parts { times_text }

// This is none unless the sheet is waiting, and is one that this supervisor may decide on.
pub fn submission_of(statement: Statement) -> Submission? {
  if statement.stage is not :handed_in or not statement.may_decide { return none }
  Submission { date: statement.date, sorter_id: statement.sorter_id, sheet: try statement.sheet }
}

pub view DecisionButtons(name: Str, submission: Submission) {
  live accepting = calls.deciding_on(List.filled(1, submission))
  live returning = calls.deciding_on(submission)
  live whose = "{name}'s sheet for {short_date(submission.date)}"
  var is_returning = false

  <div class="row decide">
    <button
      aria-label="Accept {@whose}"
      on.click={
        news = "Accepted {@whose}, for {minutes.text(submission.sheet.pay.paid())}."
        await Server.review.accept(@accepting.seen)
        toasts.show(news, kind: :success)
      }
    >
      "Accept"
    </button>
    <button class="ghost" aria-label="Return {@whose}" on.click={@is_returning = true}>
      "Return"
    </button>
  </div>
  if @is_returning {
    <ReasonDialog
      title="Return {@whose}"
      question="What should they correct?"
      verb="Return it"
      sheet={submission.sheet}
      on.send={await Server.review.send_back(@returning.seen, value.reason)}
      on.close={@is_returning = false}
    />
  }
}

pub data Answer { reason: Reason }

// Asks for the reason that a sorter will be given.
pub view ReasonDialog(
  title: Str,
  question: Str,
  verb: Str,
  sheet: ShownSheet,
  on.send: Answer,
  on.close,
) {
  <dialog.Dialog aria-label={title} class="returning" on.close={on.close()}>
    <form
      on.submit={
        await on.send(form)
        await on.close()
      }
    >
      <h2>{title}</h2>
      <p class="muted">"They entered: {times_text(sheet.entry)}"</p>
      <label>{question} <textarea name="reason" required autofocus></textarea></label>
      <footer>
        <button type="button" on.click={on.close()}>"Cancel"</button>
        <button class="primary">{verb}</button>
      </footer>
    </form>
  </dialog.Dialog>
}
