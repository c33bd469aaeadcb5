// A supervisor accepts or declines corrections, one at a time, and may ask for one.
import calls { Seen }
import time { Date }
import server/backend { Staff, Tx, User }
import server/private_rows { Private }
import ./access
import ./account
import ./nights
import ./overlaps
import ./roles { Role }
import ./rules
import ./review { Reason }
import ./settled
import ./state { Correction, Sheet, ShiftKey, State, Times }
import ./statements
import ./statements { ShownSheet }

// All that a decision depends on: the sheet as it's accepted, and as it would be.
pub data Amendment { date: Date, sorter_id: Text, accepted: ShownSheet, corrected: ShownSheet }

fn Amendment.key(self) -> ShiftKey { (@date, @sorter_id) }

export mutation accept(staff: Staff, edit db: State, edit tx: Tx, seen: Seen<Amendment>) {
  // It's accepted for the pay that the supervisor was shown.
  claim if succeeds {
    settled.accepted_pay(db, seen.value.key()) == seen.value.corrected.pay
  }

  key = seen.value.key()
  times = times_as_seen(db, staff, tx, seen)
  shift = access.shift_to_decide(db, tx, key.0, key.1)
  if shift.exit?.kind == :absent { panic("someone who is marked absent has no sheet") }
  night = nights.found(db, key.0)
  pay = statements.pay_for(night, shift, times)
  prove rules.is_due(pay, night, shift, times)
  replace_sheet(edit db, key, Sheet { times, status: :accepted(pay) })
}

fn replace_sheet(edit db: State, key: ShiftKey, sheet: Sheet) {
  proved require rules.opened(db.corrections.row(key)) == Correction.waiting(sheet.times)
  claim rules.opened(db.sheets.row(key)) == sheet and db.corrections.row(key) is none
  claim db.sheets.differs_only_at((old db).sheets, key)
  claim db.corrections.differs_only_at((old db).corrections, key)
  claim if overlaps.all_is_apart(old db) { overlaps.all_is_apart(db) }

  db.sheets.put(key, Private(key.1, sheet))
  db.corrections.remove(key)
  proof overlaps.a_decision_keeps_all_apart(old db, db, key)
}

export mutation decline(
  staff: Staff,
  edit db: State,
  edit tx: Tx,
  seen: Seen<Amendment>,
  reason: Reason,
) {
  _ = times_as_seen(db, staff, tx, seen)
  save_decline(edit db, seen.value.key(), reason)
}

fn save_decline(edit db: State, key: ShiftKey, reason: Reason) {
  claim rules.opened(db.corrections.row(key)) == Correction.declined(reason)
  claim db.corrections.differs_only_at((old db).corrections, key)
  claim if overlaps.all_is_apart(old db) { overlaps.all_is_apart(db) }

  db.corrections.put(key, Private(key.1, Correction.declined(reason)))
  proof overlaps.a_decision_keeps_all_apart(old db, db, key)
}

// Returns the correction's times, if it's waiting as it was seen and this supervisor may decide.
fn times_as_seen(db: State, staff: Staff, tx: Tx, seen: Seen<Amendment>) -> Times {
  spec shift_key = seen.value.key()
  claim if succeeds {
    rules.opened(db.corrections.row(shift_key)) == Correction.waiting(result)
      and settled.accepted_pay(db, shift_key) is not none
      and tx.role >= Role.supervisor.rank()
      and shift_key.1 != tx.user_id
  }

  claim if succeeds {
    db.nights.row(shift_key.0) is some(night)
      and db.shift_at(shift_key) is some(shift)
      and seen.value.corrected.pay == statements.pay_for(night, shift, result)
  }

  (key, user) = (seen.value.key(), User.of_staff(staff))
  (date, sorter_id) = key
  _ = access.shift_to_decide(db, tx, date, sorter_id)
  times = access.waiting_correction(db, user, key) else fail calls.invalid(
    "{account.name_of(db, sorter_id)}'s correction for {nights.name(date)} is no longer waiting."
  )

  sheet = access.sheet(db, user, key) else panic("every correction has its sheet")
  if not sheet.is_accepted() { panic("only an accepted sheet is corrected") }
  seen.check_unchanged(
    Amendment {
      date,
      sorter_id,
      accepted: statements.shown_sheet(db, user, key, sheet),
      corrected: statements.corrected_sheet(db, user, key, times),
    },
    message: "That correction has changed since you saw it. Check it, and then decide again.",
  )
  times
}

// ## Requests

export mutation ask(
  staff: Staff,
  edit db: State,
  edit tx: Tx,
  date: Date,
  sorter_id: Text,
  reason: Reason,
) {
  key = (date, sorter_id)
  user = User.of_staff(staff)
  _ = access.shift_to_decide(db, tx, date, sorter_id)
  if access.sheet(db, user, key)?.is_accepted() != true {
    fail calls.invalid("That sheet hasn't been accepted, so it needs no correction.")
  }

  name = account.name_of(db, sorter_id)
  match access.correction(db, user, key) {
    some(:requested(_)) => fail calls.invalid("{name} has been asked for a correction already.")
    some(:waiting(_)) =>
      fail calls.invalid("{name} has a correction waiting. Decide on that first.")
    some(:declined(_)) | none =>
      db.corrections.put(key, Private(sorter_id, Correction.requested(reason)))
  }
}

pub data Request { date: Date, sorter_id: Text, reason: Text }

export mutation drop_request(staff: Staff, edit db: State, edit tx: Tx, seen: Seen<Request>) {
  Request { date, sorter_id, .. } = seen.value
  _ = access.shift_to_decide(db, tx, date, sorter_id)
  some(:requested(reason)) = access.correction(db, User.of_staff(staff), (date, sorter_id))
    else fail calls.invalid("That request has been answered or dropped.")
  seen.check_unchanged(Request { date, sorter_id, reason })
  db.corrections.remove((date, sorter_id))
}
