// How a sheet's pay and its progress are shown, to its sorter and to a supervisor.
import locale
import time { TimeOfDay }
import ../../share/minutes
import ../../share/pay { Ending, Pay }
import ../../share/stage { Stage }
import ../../src/entries { Entry }
import ../../src/exits { ShownExit }
import ../../src/nights { ShownNight }
import ../../src/statements { ShownCorrection, ShownSheet, Statement }
import ../../src/wall_clock { Pass }

pub fn times_text(entry: Entry) -> Text {
  if entry.did_not_work { return "Didn't work" }
  "{time_text(entry.starts, entry.starts_pass)} – {time_text(entry.ends, entry.ends_pass)}"
}

fn time_text(reading: TimeOfDay, pass: Pass?) -> Text {
  match pass {
    none => locale.time(reading)
    some(:first) => "{locale.time(reading)} (before the clocks went back)"
    some(:second) => "{locale.time(reading)} (after the clocks went back)"
  }
}

pub view StageBadge(stage: Stage) {
  match stage {
    :not_yet_due => <span class="badge">"Not due yet"</span>
    :absent => <span class="badge danger">"Absent"</span>
    :invitation_withdrawn => <span class="badge">"Invitation withdrawn"</span>
    :due => <span class="badge warning">"Not handed in"</span>
    :handed_in => <span class="badge primary">"Handed in"</span>
    :returned => <span class="badge danger">"Returned"</span>
    :accepted => <span class="badge success">"Accepted"</span>
    :not_worked => <span class="badge">"Not worked"</span>
  }
}

pub view CorrectionBadge(correction: ShownCorrection) {
  match correction {
    :requested(_) => <span class="badge warning">"Correction asked for"</span>
    :waiting(_) => <span class="badge primary">"Correction waiting"</span>
    :declined(_) => <span class="badge danger">"Correction declined"</span>
  }
}

pub view DisabledBadge() {
  <span class="badge danger" title="They can't hand in until they're enabled again.">
    "Disabled"
  </span>
}

pub view EndingBadge(ending: Ending) {
  match ending {
    :regular => <span class="badge">"Regular"</span>
    :sent_home => <span class="badge sent_home">"Sent home"</span>
    :released => <span class="badge released">"Released"</span>
    :chose_to_leave => <span class="badge released">"Chose to leave"</span>
  }
}

pub view ExitBadge(exit: ShownExit) {
  match exit.kind {
    :released => <span class="badge released">"Released {locale.time(exit.time)}"</span>
    :sent_home => <span class="badge sent_home">"Sent home {locale.time(exit.time)}"</span>
    :absent => <span class="badge danger">"Absent"</span>
  }
}

// The bar has room for the night and an hour of overtime, and its mark is the guarantee.
pub view PayBar(pay: Pay, night: ShownNight) {
  live whole = max(night.length + 60, pay.worked)

  <div class="bar" aria-hidden="true">
    <span class="worked" style.width="{percent(pay.worked, @whole)}%"></span>
    if pay.top_up > 0 {
      <span class="top-up" style.width="{percent(pay.top_up, @whole)}%"></span>
    }
    if pay.given_up > 0 {
      <span class="given-up" style.width="{percent(pay.given_up, @whole)}%"></span>
    }
    <span class="mark" style.inset-inline-start="{percent(night.terms.guarantee, @whole)}%"></span>
  </div>
}

fn percent(part: Int, whole: Int) -> F64 { F64(part * 1000 / whole) / 10.0 }

pub view PayBarKey() {
  <p class="row key">
    <small><i class="worked"></i>"Worked"</small>
    <small><i class="top-up"></i>"Added by the guarantee"</small>
    <small><i class="given-up"></i>"Guarantee given up"</small>
    <small><i class="line"></i>"The guarantee"</small>
  </p>
}

pub view PayCard(sheet: ShownSheet, night: ShownNight, heading: Str) {
  live amounts = sheet.pay

  <aside class="card stack pay">
    <div class="total"><h2>{heading}</h2><output>{minutes.text(@amounts.paid())}</output></div>
    <PayBar pay={@amounts} night={night}/>
    <dl>
      <div><dt><i class="worked"></i>"Worked"</dt><dd>{minutes.text(@amounts.worked)}</dd></div>
      if @amounts.top_up > 0 {
        <div>
          <dt><i class="top-up"></i>"Added by the guarantee"</dt>
          <dd>{minutes.text(@amounts.top_up)}</dd>
        </div>
      }
      if @amounts.given_up > 0 {
        <div>
          <dt><i class="given-up"></i>"Guarantee given up"</dt>
          <dd>{minutes.text(@amounts.given_up)}</dd>
        </div>
      }
    </dl>
    <p class="muted">{explanation(sheet, minutes.text(night.terms.guarantee))}</p>
  </aside>
}

// Which runs have sent a shift's pay, and what they haven't.
pub view SentList(statement: Statement) {
  if statement.payments.is_empty() and statement.unsent is none { return }

  <ul class="row sent" aria-label="Sent to payroll">
    for payment in statement.payments {
      <li>"Run {payment.run} sent {minutes.text(payment.paid)}"</li>
    }
    match statement.unsent {
      none => {}
      some(0) => <li class="warning">"A correction isn't sent yet, but pays the same"</li>
      some(unsent) => <li class="warning">"{minutes.text(unsent)} isn't sent yet"</li>
    }
  </ul>
}

fn explanation(sheet: ShownSheet, guarantee: Str) -> Text {
  if sheet.entry.did_not_work { return "A night that wasn't worked pays nothing." }
  match sheet.ending {
    :regular => "A shift pays the time worked or the {guarantee} guarantee, whichever is greater."
    :sent_home =>
      "Being sent home pays the time worked or the {guarantee} guarantee, whichever is greater."
    :released => "A volunteer who is released is paid for the time worked."
    :chose_to_leave => "Choosing to leave early pays the time worked."
  }
}
