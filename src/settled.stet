// What payroll owes, read straight from the saved sheets. It's only for claims, and is kept apart
// from the code in hours.stet, runs.stet and statements.stet that those check.
import time { Date }
import ../share/pay { Pay }
import ./rules
import ./state { ShiftKey, State }

// Returns none unless that shift's sheet has been accepted.
pub spec fn accepted_pay(db: State, key: ShiftKey) -> Pay? {
  if rules.opened(db.sheets.row(key))?.status is some(:accepted(pay)) { pay } else { none }
}

// The same, but it's also none if that sheet says that they didn't work, and so pays nothing.
pub spec fn pay_of(db: State, key: ShiftKey) -> Pay? {
  if rules.opened(db.sheets.row(key))?.times.did_not_work == true { return none }
  accepted_pay(db, key)
}

pub spec fn is_total(total: Pay, db: State, keys: [ShiftKey]) -> Bool {
  total.worked == keys.sum(key => pay_of(db, key)?.worked else 0)
    and total.top_up == keys.sum(key => pay_of(db, key)?.top_up else 0)
    and total.given_up == keys.sum(key => pay_of(db, key)?.given_up else 0)
}

// All the runs together have sent just that shift's accepted minutes, or none if it has none.
pub spec fn is_paid_up(db: State, key: ShiftKey) -> Bool {
  (due, payments) = (accepted_pay(db, key), rules.payments_in(db.sent.row(key)))
  payments.sum(payment => payment.worked) == (due?.worked else 0)
    and payments.sum(payment => payment.top_up) == (due?.top_up else 0)
}

pub spec fn is_in_week(date: Date, monday: Date) -> Bool {
  0 <= time.days_between(monday, date) <= 6
}

pub spec fn has_no_repeats(keys: [ShiftKey]) -> Bool {
  every i in 0..keys.size {
    every j in 0..i { keys[i] != keys[j] }
  }
}
