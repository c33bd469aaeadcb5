// Accepting or returning one sheet.
import calls
import widgets/dialog
import widgets/toasts
import ../../share/minutes
import ../../src/review { Submission }
import ../../src/statements { Statement }
import ./night_parts { short_date }
import ./pay_parts { times_text }

// This is none unless the sheet is waiting, and is one that this supervisor may decide on.
pub fn submission_of(statement: Statement) -> Submission? {
  if statement.stage is not :handed_in or not statement.may_decide { return none }
  Submission { date: statement.date, sorter_id: statement.sorter_id, sheet: try statement.sheet }
}

pub view DecisionButtons(name: Str, submission: Submission) {
  live accepting = calls.deciding_on(List.filled(1, submission))
  live returning = calls.deciding_on(submission)
  live whose = "{name}'s sheet for {short_date(submission.date)}"
  var is_returning = false

  <div class="row decide">
    <button
      aria-label="Accept {@whose}"
      on.click={
        news = "Accepted {@whose}, for {minutes.text(submission.sheet.pay.paid())}."
        await Server.review.accept(@accepting.seen)
        toasts.show(news, kind: :success)
      }
    >
      "Accept"
    </button>
    <button class="ghost" aria-label="Return {@whose}" on.click={@is_returning = true}>
      "Return"
    </button>
  </div>
  if @is_returning {
    <dialog.Dialog aria-label="Return a sheet" class="returning" on.close={@is_returning = false}>
      <form
        on.submit={
          await Server.review.send_back(@returning.seen, form)
          @is_returning = false
        }
      >
        <h2>"Return {@whose}"</h2>
        <p class="muted">"They entered {times_text(submission.sheet.entry)}."</p>
        <label>
          "What should they correct?" <textarea name="reason" required autofocus></textarea>
        </label>
        <footer>
          <button type="button" on.click={@is_returning = false}>"Cancel"</button>
          <button class="primary">"Return it"</button>
        </footer>
      </form>
    </dialog.Dialog>
  }
}
