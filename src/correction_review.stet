// A supervisor accepts or declines corrections, one at a time, and may ask for one.
import calls { Seen }
import time { Date }
import server/backend { Staff, Tx, User }
import server/private_rows { Private }
import ./access
import ./account
import ./nights
import ./review { Reason }
import ./settled
import ./state { Correction, Sheet, ShiftKey, State, Times }
import ./statements
import ./statements { ShownSheet }

// All that a decision depends on: the sheet as it's accepted, and as it would be.
pub data Amendment { date: Date, sorter_id: Text, accepted: ShownSheet, corrected: ShownSheet }

fn Amendment.key(self) -> ShiftKey { (@date, @sorter_id) }

export mutation accept(staff: Staff, edit db: State, edit tx: Tx, seen: Seen<Amendment>) {
  // It's accepted for the pay that the supervisor was shown.
  claim if succeeds {
    settled.accepted_pay(db, seen.value.key()) == seen.value.corrected.pay
  }

  key = seen.value.key()
  times = times_as_seen(db, staff, tx, seen)
  shift = access.shift_to_decide(db, tx, key.0, key.1)
  if shift.exit?.kind == :absent { panic("someone who is marked absent has no sheet") }
  pay = statements.pay_for(nights.found(db, key.0), shift, times)
  db.sheets.put(key, Private(key.1, Sheet { times, status: :accepted(pay) }))
  db.corrections.remove(key)
}

export mutation decline(
  staff: Staff,
  edit db: State,
  edit tx: Tx,
  seen: Seen<Amendment>,
  reason: Reason,
) {
  key = seen.value.key()
  _ = times_as_seen(db, staff, tx, seen)
  db.corrections.put(key, Private(key.1, Correction.declined(reason)))
}

// Returns the correction's times, if it's waiting as it was seen and this supervisor may decide.
fn times_as_seen(db: State, staff: Staff, tx: Tx, seen: Seen<Amendment>) -> Times {
  (key, user) = (seen.value.key(), User.of_staff(staff))
  (date, sorter_id) = key
  _ = access.shift_to_decide(db, tx, date, sorter_id)
  times = access.waiting_correction(db, user, key) else fail calls.invalid(
    "{account.name_of(db, sorter_id)}'s correction for {nights.name(date)} is no longer waiting."
  )

  sheet = access.sheet(db, user, key) else panic("every correction has its sheet")
  if not sheet.is_accepted() { panic("only an accepted sheet is corrected") }
  seen.check_unchanged(
    Amendment {
      date,
      sorter_id,
      accepted: statements.shown_sheet(db, user, key, sheet),
      corrected: statements.corrected_sheet(db, user, key, times),
    },
    message: "That correction has changed since you saw it. Check it, and then decide again.",
  )
  times
}

// ## Requests

export mutation ask(
  staff: Staff,
  edit db: State,
  edit tx: Tx,
  date: Date,
  sorter_id: Text,
  reason: Reason,
) {
  key = (date, sorter_id)
  user = User.of_staff(staff)
  _ = access.shift_to_decide(db, tx, date, sorter_id)
  if access.sheet(db, user, key)?.is_accepted() != true {
    fail calls.invalid("That sheet hasn't been accepted, so it needs no correction.")
  }

  name = account.name_of(db, sorter_id)
  match access.correction(db, user, key) {
    some(:requested(_)) => fail calls.invalid("{name} has been asked for a correction already.")
    some(:waiting(_)) =>
      fail calls.invalid("{name} has a correction waiting. Decide on that first.")
    some(:declined(_)) | none =>
      db.corrections.put(key, Private(sorter_id, Correction.requested(reason)))
  }
}

pub data Request { date: Date, sorter_id: Text, reason: Text }

export mutation drop_request(staff: Staff, edit db: State, edit tx: Tx, seen: Seen<Request>) {
  Request { date, sorter_id, .. } = seen.value
  _ = access.shift_to_decide(db, tx, date, sorter_id)
  some(:requested(reason)) = access.correction(db, User.of_staff(staff), (date, sorter_id))
    else fail calls.invalid("That request has been answered or dropped.")
  seen.check_unchanged(Request { date, sorter_id, reason })
  db.corrections.remove((date, sorter_id))
}
