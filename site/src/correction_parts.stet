// What a supervisor sees of corrections, and the buttons for deciding on one or asking for one.
import calls
import extra/data_table
import ../../share/minutes
import ../../src/correction_review { Amendment, Request }
import ../../src/statements { ShownSheet, Statement }
import ./decision_buttons { DecisionButtons, ForAnotherSupervisor, ReasonDialog }
import ./night_parts { short_date }
import ./pay_parts { DisabledBadge, EndingBadge, PayCard, times_text }
import ./waiting_table { WaitingTable }

// This is none unless a correction is waiting.
fn amendment_of(statement: Statement) -> Amendment? {
  some(:waiting(corrected)) = statement.correction else return none
  Amendment {
    date: statement.date,
    sorter_id: statement.sorter_id,
    accepted: try statement.sheet,
    corrected,
  }
}

fn difference(amendment: Amendment) -> Int {
  amendment.corrected.pay.paid() - amendment.accepted.pay.paid()
}

view Difference(change: Int) {
  <strong class="difference" class.danger={change < 0}>
    "{if change > 0 { "+" } else { "" }}{minutes.text(change)}"
  </strong>
}

// ## On Sheets

pub view CorrectionTable(waiting: [Statement]) {
  <WaitingTable
    waiting={waiting}
    label="Waiting corrections"
    class="corrections"
    more_columns={[data_table.column("amount", "Difference")]}
    amount={
      statement => difference(amendment_of(statement) else panic("its correction is waiting"))
    }
  >
    view cell(statement, field) {
      amendment = amendment_of(statement) else return
      match field {
        "times" => <Versions amendment={amendment}/>
        "amount" => <Difference change={difference(amendment)}/>
        else => <CorrectionButtons statement={statement} amendment={amendment}/>
      }
    }
  </WaitingTable>
}

view Versions(amendment: Amendment) {
  <div class="versions">
    <Hours label="Old" sheet={amendment.accepted}/>
    <Hours label="New" sheet={amendment.corrected}/>
    for concern in amendment.corrected.concerns { <small class="warning">{concern}</small> }
    <small class="muted">"“{amendment.corrected.entry.note}”"</small>
  </div>
}

view Hours(label: Str, sheet: ShownSheet) {
  <div class="row hours">
    <span>"{label}: {times_text(sheet.entry)}"</span>
    if sheet.ending is not :regular { <EndingBadge ending={sheet.ending}/> }
  </div>
}

pub view RequestList(requests: [Statement], disabled_ids: [Text]) {
  <ul class="list requests">
    for statement in requests key (statement.date, statement.sorter_id) {
      some(:requested(reason)) = statement.correction else continue
      <li>
        <div>
          <a href="/sheets/{statement.date}/{statement.sorter_id}">{statement.name}</a>
          <small>"{short_date(statement.date)} · “{reason}”"</small>
        </div>
        if disabled_ids.has(statement.sorter_id) { <DisabledBadge/> }
        <DropButton statement={statement} reason={reason}/>
      </li>
    }
  </ul>
}

// ## On a shift's page

pub view CorrectionSection(statement: Statement, accepted: ShownSheet) {
  if amendment_of(statement) is some(amendment) {
    <div class="beside">
      <div class="card stack correction">
        <h2>"A correction is waiting"</h2>
        <Versions amendment={amendment}/>
        <p>"Difference in pay: "<Difference change={difference(amendment)}/></p>
        <CorrectionButtons statement={statement} amendment={amendment}/>
      </div>
      <PayCard sheet={amendment.corrected} night={statement.night} heading="This would pay"/>
    </div>
  } else if statement.correction is some(:requested(reason)) {
    <div class="row correction">
      <p><strong>"A correction has been asked for: "</strong>{reason}</p>
      <DropButton statement={statement} reason={reason}/>
    </div>
  } else if statement.may_decide {
    <AskButton statement={statement} accepted={accepted}/>
  }
}

// ## Buttons

view CorrectionButtons(statement: Statement, amendment: Amendment) {
  live decision = calls.deciding_on(amendment)
  live whose = "{statement.name}'s correction for {short_date(amendment.date)}"

  if statement.may_decide {
    <DecisionButtons
      whose={@whose}
      sheet={amendment.corrected}
      accepted_text="Accepted {@whose}, which now pays {minutes.text(amendment.corrected.pay.paid())}."
      refusal="Decline"
      question="Why is it declined?"
      on.accept={await Server.correction_review.accept(@decision.seen)}
      on.refuse={await Server.correction_review.decline(@decision.seen, value.reason)}
    />
  } else {
    <ForAnotherSupervisor/>
  }
}

view AskButton(statement: Statement, accepted: ShownSheet) {
  var is_asking = false

  <div><button on.click={@is_asking = true}>"Ask for a correction"</button></div>
  if @is_asking {
    <ReasonDialog
      title="Ask {statement.name} to correct {short_date(statement.date)}"
      question="What should they correct?"
      verb="Ask"
      sheet={accepted}
      on.send={
        await Server.correction_review.ask(statement.date, statement.sorter_id, value.reason)
      }
      on.close={@is_asking = false}
    />
  }
}

view DropButton(statement: Statement, reason: Str) {
  live decision =
    calls.deciding_on(Request { date: statement.date, sorter_id: statement.sorter_id, reason })

  if statement.may_decide {
    <button
      class="ghost small"
      aria-label="Drop the request to {statement.name} for {short_date(statement.date)}"
      on.click={await Server.correction_review.drop_request(@decision.seen)}
    >
      "Drop request"
    </button>
  }
}
