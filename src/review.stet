// A supervisor accepts or returns the sheets. Corrections, which change an accepted sheet, are
// listed here, and decided in correction_review.stet.
import calls { Seen }
import time { Date }
import server/backend { Now, Staff, Tx, User }
import server/private_rows { Private }
import ./access
import ./account
import ./nights
import ./rules
import ./state { Sheet, ShiftKey, State }
import ./statements
import ./statements { ShownSheet, Statement }
import ./settled

pub type Reason = state.Reason

// All that a decision depends on. If the sorter changes any of it, an old screen's is refused.
pub data Submission { date: Date, sorter_id: Text, sheet: ShownSheet }

spec fn Submission.key(self) -> ShiftKey { (@date, @sorter_id) }

spec fn Submission.has_due_pay(self, db: State) -> Bool {
  rules.opened(db.sheets.row(@key())) is some(saved)
    and db.nights.row(@date) is some(night)
    and db.shift_at(@key()) is some(shift)
    and (shift.exit?.kind == :absent or rules.is_due(@sheet.pay, night, shift, saved.times))
}

// `outstanding` are the sheets that are missing or have been returned, and `requests` the accepted
// ones whose sorters have been asked for a correction. All are oldest first.
pub data Queue {
  waiting: List<Statement>,
  corrections: List<Statement>,
  requests: List<Statement>,
  outstanding: List<Statement>,
}

// A sheet that's outstanding for over four weeks shows on its own night, and in its week's hours.
export query queue(staff: Staff, db: State, now: Now) -> Queue {
  // Nobody is chased for a first sheet once their invitation has been withdrawn.
  claim if succeeds {
    every shift in result.outstanding {
      not db.withdrawn.has(shift.sorter_id) or db.sheets.has((shift.date, shift.sorter_id))
    }
  }

  (user, (first, last)) = (User.of_staff(staff), nights.recent_dates(db, now))
  recent = access.shift_keys(db, staff, first, last)
  Queue {
    waiting: in_order(db, user, now, access.waiting_sheet_keys(db, staff)),
    corrections: in_order(db, user, now, access.waiting_correction_keys(db, staff)),
    requests: in_order(db, user, now, access.requested_correction_keys(db, staff)),
    outstanding: recent
      .filter(key => statements.stage(db, user, now, key).is_chased)
      .map(key => statements.of(db, user, now, key)),
  }
}

fn in_order(db: State, user: User, now: Moment, keys: [ShiftKey]) -> List<Statement> {
  keys
    .map(key => statements.of(db, user, now, key))
    .sorted_by(it => (it.date, account.alphabetical(it.name)))
}

export query statement(
  staff: Staff,
  db: State,
  now: Now,
  date: Date,
  sorter_id: Text,
) -> Statement {
  statements.of(db, User.of_staff(staff), now, (date, sorter_id))
}

export query waiting_count(staff: Staff, db: State) -> Int {
  access.waiting_sheet_keys(db, staff).size + access.waiting_correction_keys(db, staff).size
}

// If any of the sheets has changed, none is accepted.
export mutation accept(staff: Staff, edit db: State, edit tx: Tx, seen: Seen<List<Submission>>) {
  // Each is accepted for the pay that the supervisor was shown.
  claim if succeeds {
    every submission in seen.value {
      settled.accepted_pay(db, submission.key()) == submission.sheet.pay
    }
  }

  seen.check_unchanged(
    seen.value.map(it => as_it_is(db, staff, tx, it.date, it.sorter_id)),
    message: changed,
  )
  prove every submission in seen.value { submission.has_due_pay(db) }
  for done, submission in seen.value {
    invariant every earlier in seen.value[..done] {
      is_just_accepted(old db, db, tx, earlier.key())
    }

    invariant every key: ShiftKey {
      db.sheets.row(key) == (old db).sheets.row(key) or is_just_accepted(old db, db, tx, key)
    }

    accept_one(edit db, staff, tx, submission.date, submission.sorter_id)
  }
}

spec fn is_just_accepted(before: State, after: State, tx: Tx, key: ShiftKey) -> Bool {
  rules.opened(before.sheets.row(key)) is some(was)
    and rules.opened(after.sheets.row(key)) is some(sheet)
    and before.nights.row(key.0) is some(night)
    and before.shift_at(key) is some(shift)
    and was.status is :handed_in
    and sheet.times == was.times
    and sheet.status is :accepted(pay)
    and rules.is_due(pay, night, shift, was.times)
    and key.1 != tx.user_id
}

fn accept_one(edit db: State, staff: Staff, tx: Tx, date: Date, sorter_id: Str) {
  claim if succeeds { is_just_accepted(old db, db, tx, (date, sorter_id)) }
  claim db.sheets.differs_only_at((old db).sheets, (date, sorter_id))

  shift = access.shift_to_decide(db, tx, date, sorter_id)
  times = waiting_sheet(db, staff, date, sorter_id).times
  if shift.exit?.kind == :absent { panic("someone who is marked absent has no sheet") }
  pay = statements.pay_for(nights.found(db, date), shift, times)
  db.sheets.put((date, sorter_id), Private(sorter_id, Sheet { times, status: :accepted(pay) }))
}

export mutation send_back(
  staff: Staff,
  edit db: State,
  edit tx: Tx,
  seen: Seen<Submission>,
  reason: Reason,
) {
  Submission { date, sorter_id, .. } = seen.value
  seen.check_unchanged(as_it_is(db, staff, tx, date, sorter_id), message: changed)
  return_one(edit db, staff, date, sorter_id, reason)
}

fn return_one(edit db: State, staff: Staff, date: Date, sorter_id: Str, reason: Reason) {
  claim if succeeds {
    rules.opened((old db).sheets.row((date, sorter_id))) is some(was)
      and was.status is :handed_in
      and rules.opened(db.sheets.row((date, sorter_id)))
        == Sheet { ..was, status: :returned(reason) }
  }

  claim db.sheets.differs_only_at((old db).sheets, (date, sorter_id))

  times = waiting_sheet(db, staff, date, sorter_id).times
  db.sheets.put((date, sorter_id), Private(sorter_id, Sheet { times, status: :returned(reason) }))
}

// In these words, "corrected" only means that a waiting sheet was changed.
const changed = "A sheet has been corrected since you saw it. Check it, and then decide again."

fn as_it_is(db: State, staff: Staff, tx: Tx, date: Date, sorter_id: Str) -> Submission {
  claim if succeeds { result.key() == (date, sorter_id) and result.has_due_pay(db) }

  _ = access.shift_to_decide(db, tx, date, sorter_id)
  sheet = waiting_sheet(db, staff, date, sorter_id)
  Submission {
    date,
    sorter_id,
    sheet: statements.shown_sheet(db, User.of_staff(staff), (date, sorter_id), sheet),
  }
}

fn waiting_sheet(db: State, staff: Staff, date: Date, sorter_id: Str) -> Sheet {
  claim if succeeds {
    rules.opened(db.sheets.row((date, sorter_id))) == result and result.status is :handed_in
  }

  whose = "{account.name_of(db, sorter_id)}'s sheet for {nights.name(date)}"
  sheet = access.sheet(db, User.of_staff(staff), (date, sorter_id))
    else fail calls.invalid("{whose} isn't handed in.")
  match sheet.status {
    :handed_in => sheet
    :returned(_) => fail calls.invalid("{whose} has been returned.")
    :accepted(_) => fail calls.invalid("{whose} has been accepted already.")
  }
}
