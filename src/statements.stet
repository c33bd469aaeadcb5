// One shift and its sheet, as its sorter and their supervisor both see it.
import time { Date }
import server/backend { User }
import ../share/pay
import ../share/pay { Ending, Pay }
import ../share/stage { Stage }
import ./access
import ./account
import ./concerns
import ./entries
import ./entries { Entry }
import ./exits
import ./exits { ShownExit }
import ./history
import ./nights
import ./nights { ShownNight }
import ./rules
import ./runs
import ./settled
import ./state { Correction, Night, Sheet, Shift, ShiftKey, State, Times }

// `reason` is why it was returned. Until it's accepted, `pay` is what it would pay.
pub data ShownSheet { entry: Entry, ending: Ending, pay: Pay, concerns: List<Text>, reason: Text? }

pub type ShownCorrection = requested(Text) | waiting(ShownSheet) | declined(Text)

// The minutes that one run sent for a shift.
pub data ShownPayment { key run: Int, paid: Int }

// `unsent` is what the next run would send, and is none if it would have no row for this shift.
pub data Statement {
  date: Date,
  sorter_id: Text,
  name: Text,
  night: ShownNight,
  exit: ShownExit?,
  stage: Stage,
  awaits_sorter: Bool,
  sheet: ShownSheet?,
  correction: ShownCorrection?,
  payments: List<ShownPayment>,
  unsent: Int?,
  may_decide: Bool,
}

// It's shown as accepted just if it is, and then with the pay that it was accepted for.
pub spec fn Statement.is_as_saved(self, db: State) -> Bool {
  match settled.pay_of(db, (@date, @sorter_id)) {
    some(saved) => @stage is :accepted and @sheet?.pay == saved
    none => @stage is not :accepted
  }
}

// Any sheet for that shift has been returned, whatever became of it.
pub spec fn was_returned(db: State, key: ShiftKey) -> Bool {
  any id: Text {
    rules.opened(db.history.row((key.0, key.1, id)))?.what is some(:returned(_))
  }
}

pub fn of(db: State, user: User, now: Moment, key: ShiftKey) -> Statement {
  claim if succeeds {
    (result.date, result.sorter_id) == key and result.is_as_saved(db)
  }

  // After a return, a sheet that's waiting always has something to check.
  claim if succeeds and result.stage is :handed_in and was_returned(db, key) {
    result.sheet is some(shown) and not shown.concerns.is_empty()
  }

  (date, sorter_id) = key
  (shift, sheet) = (access.shift(db, user, key), access.sheet(db, user, key))
  night = nights.found(db, date)
  Statement {
    date,
    sorter_id,
    name: account.name_of(db, sorter_id),
    night: nights.shown(date, night, now),
    exit: shift.exit.map(exit => exits.shown(night, exit)),
    stage: stage(db, user, now, key),
    awaits_sorter: awaits_sorter(db, user, now, key),
    sheet: sheet.map(saved => shown_sheet(db, user, key, saved)),
    correction: access.correction(db, user, key)
      .map(saved => shown_correction(db, user, key, saved)),
    payments: access.payments(db, user, key)
      .map(payment => ShownPayment { run: payment.run, paid: payment.worked + payment.top_up }),
    unsent: runs.unsent(db, user, key)?.paid(),
    may_decide: access.may_decide(user, sorter_id),
  }
}

pub fn stage(db: State, user: User, now: Moment, key: ShiftKey) -> Stage {
  // Someone whose invitation was withdrawn owes no sheet, and nobody else is let off in that way.
  claim if succeeds and db.sheets.row(key) is none {
    (result is :absent | :invitation_withdrawn)
      == (db.withdrawn.has(key.1) or db.shift_at(key)?.exit?.kind == :absent)
  }

  sheet = access.sheet(db, user, key)
  match (sheet?.status, access.shift(db, user, key).exit?.kind) {
    (some(:handed_in), _) => :handed_in
    (some(:returned(_)), _) => :returned
    (some(:accepted(_)), _) => if sheet?.times.did_not_work == true {
      :not_worked
    } else {
      :accepted
    }
    (none, some(:absent)) => :absent
    (none, _) if db.withdrawn.has(key.1) => :invitation_withdrawn
    (none, some(_)) => :due
    (none, none) => if nights.found(db, key.0).phase(now) is :over { :due } else { :not_yet_due }
  }
}

// It has begun, and can't be paid until its sorter hands in a sheet. A shift that's under way isn't
// chased yet, but it counts here, since disabling its sorter would leave it unpaid too.
pub fn awaits_sorter(db: State, user: User, now: Moment, key: ShiftKey) -> Bool {
  current = stage(db, user, now, key)
  current.is_chased
    or (current is :not_yet_due and nights.found(db, key.0).phase(now) is :under_way)
}

fn shown_correction(
  db: State,
  user: User,
  key: ShiftKey,
  correction: Correction,
) -> ShownCorrection {
  match correction {
    :requested(reason) => :requested(reason)
    :waiting(times) => :waiting(corrected_sheet(db, user, key, times))
    :declined(reason) => :declined(reason)
  }
}

pub fn shown_sheet(db: State, user: User, key: ShiftKey, sheet: Sheet) -> ShownSheet {
  shown_with(db, user, key, sheet, earlier_return(db, user, key, sheet))
}

// A correction is shown just as a sheet with those times would be while it waited.
pub fn corrected_sheet(db: State, user: User, key: ShiftKey, times: Times) -> ShownSheet {
  shown_with(db, user, key, Sheet { times, status: :handed_in }, earlier_word(db, user, key))
}

// `reminders` are what a supervisor has said before, which lead its concerns.
fn shown_with(
  db: State,
  user: User,
  key: ShiftKey,
  sheet: Sheet,
  take reminders: List<Text>,
) -> ShownSheet {
  (night, shift) = (nights.found(db, key.0), access.shift(db, user, key))
  ShownSheet {
    entry: entries.of(night, sheet.times),
    ending: ending_of(shift, sheet.times),
    pay: if sheet.status is :accepted(saved) { saved } else { pay_for(night, shift, sheet.times) },
    concerns: reminders + concerns.about(night, shift, sheet.times),
    reason: if sheet.status is :returned(reason) { reason } else { none },
  }
}

// A return is found in the history, since its sheet may have been replaced or taken back.
fn earlier_return(db: State, user: User, key: ShiftKey, sheet: Sheet) -> List<Text> {
  if sheet.status is not :handed_in { return [] }
  reason = history.latest_return(access.history(db, user, key)) else return []
  ["Returned before: “{reason}”"]
}

fn earlier_word(db: State, user: User, key: ShiftKey) -> List<Text> {
  match history.latest_word_on_correction(access.history(db, user, key))?.what {
    some(:correction_requested(reason)) => ["Asked for: “{reason}”"]
    some(:correction_declined(reason)) => ["Declined before: “{reason}”"]
    else => []
  }
}

pub fn ending_of(shift: Shift, times: Times) -> Ending {
  match shift.exit?.kind {
    some(:released) => :released
    some(:sent_home) => :sent_home
    else => if times.chose_to_leave { :chose_to_leave } else { :regular }
  }
}

pub fn pay_for(night: Night, shift: Shift, times: Times) -> Pay {
  if times.did_not_work { return Pay {} }
  pay.for_shift(ending_of(shift, times), times.worked(), night.guarantee)
}
