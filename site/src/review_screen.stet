// The sheets that are waiting for a supervisor, and those that are still with their sorters.
import calls { Seen }
import icons { Icon }
import extra/data_table
import widgets/dialog
import widgets/toasts
import ../../share/minutes
import ../../src/people
import ../../src/review { Submission }
import ../../src/statements { Statement }
import ./correction_parts { CorrectionTable, RequestList }
import ./decision_buttons { ForAnotherSupervisor, SheetButtons, submission_of }
import ./layout { Shell }
import ./night_parts { short_date }
import ./pay_parts { DisabledBadge, EndingBadge, PayBar, PayBarKey, StageBadge, times_text }
import ./waiting_table { WaitingTable }

view ReviewScreen() at "/sheets" in Shell {
  live queue = await Server.review.queue()
  live disabled_ids = await Server.people.disabled_ids()
  live plain = @queue.waiting.filter_map(submission_of).filter(is_plain)

  <title>"Sheets"</title>
  <header>
    <hgroup>
      <h1>"Sheets"</h1>
      <p>
        "{@queue.waiting.size + @queue.corrections.size} waiting for you. "
        "Once a sheet is accepted, only its sorter's correction can change it."
      </p>
    </hgroup>
    if @plain.size > 1 {
      <button class="primary" on.click={await accept_all(@plain)}>
        "Accept {@plain.size} with nothing to check"
      </button>
    }
  </header>
  if not @queue.waiting.is_empty() {
    <SheetTable waiting={@queue.waiting}/>
    <div class="bar-key"><PayBarKey/></div>
  } else if @queue.corrections.is_empty() {
    <div class="empty"><Icon name={icons.clipboard_check}/><p>"No sheets are waiting."</p></div>
  }
  if not @queue.corrections.is_empty() {
    <section><h2>"Corrections"</h2><CorrectionTable waiting={@queue.corrections}/></section>
  }
  if not @queue.requests.is_empty() {
    <section>
      <h2>"Corrections that have been asked for"</h2>
      <RequestList requests={@queue.requests} disabled_ids={@disabled_ids}/>
    </section>
  }
  if not @queue.outstanding.is_empty() {
    <Outstanding statements={@queue.outstanding} disabled_ids={@disabled_ids}/>
  }
}

fn is_plain(submission: Submission) -> Bool {
  submission.sheet.concerns.is_empty() and submission.sheet.entry.note.is_blank()
}

// This is given the sheets before it asks, so one that comes in meanwhile isn't accepted unread.
fn accept_all(take submissions: List<Submission>) {
  (count, paid) = (submissions.size, submissions.sum(it => it.sheet.pay.paid()))
  detail = "They pay {minutes.text(paid)} in all, and only a correction can change them afterward."
  if not await dialog.confirm("Accept {count} sheets?", detail: detail, accept: "Accept them") {
    return
  }

  // allow(unchecked-edit): these are the sheets that were counted in the question.
  await Server.review.accept(Seen.of(submissions))
  toasts.show("Accepted {count} sheets.", kind: :success)
}

view SheetTable(waiting: [Statement]) {
  <WaitingTable
    waiting={waiting}
    label="Waiting sheets"
    class="waiting"
    more_columns={[
      data_table.column("ending", "Ending", has_data: false),
      data_table.column("amount", "Pays", numeric: true),
    ]}
    amount={statement => statement.sheet?.pay.paid() else 0}
  >
    view cell(statement, field) { <Cell statement={statement} field={field}/> }
  </WaitingTable>
}

view Cell(statement: Statement, field: Str) {
  sheet = statement.sheet else return

  match field {
    "times" => <div class="times">
      <span>{times_text(sheet.entry)}</span>
      for concern in sheet.concerns { <small class="warning">{concern}</small> }
      if not sheet.entry.note.is_blank() { <small class="muted">"“{sheet.entry.note}”"</small> }
    </div>
    "ending" => <EndingBadge ending={sheet.ending}/>
    "amount" => <div class="pays">
      <PayBar pay={sheet.pay} night={statement.night}/>
      <strong>{minutes.text(sheet.pay.paid())}</strong>
    </div>
    else => if submission_of(statement) is some(submission) {
      <SheetButtons name={statement.name} submission={submission}/>
    } else {
      <ForAnotherSupervisor/>
    }
  }
}

view Outstanding(statements: [Statement], disabled_ids: [Text]) {
  <section>
    <h2>"Still with sorters, from the last four weeks"</h2>
    <ul class="list outstanding">
      for statement in statements key (statement.date, statement.sorter_id) {
        <li>
          <div>
            <a href="/sheets/{statement.date}/{statement.sorter_id}">{statement.name}</a>
            <small>{short_date(statement.date)}</small>
          </div>
          if disabled_ids.has(statement.sorter_id) { <DisabledBadge/> }
          <StageBadge stage={statement.stage}/>
        </li>
      }
    </ul>
  </section>
}
