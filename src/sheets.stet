// A sorter hands in their actual times.
import calls { Edit, Seen }
import time { Date }
import server/backend { Now, User }
import server/private_rows { Private }
import ./access
import ./corrections
import ./entries
import ./entries { Entry }
import ./history
import ./nights
import ./overlaps
import ./rules
import ./settled
import ./state { Sheet, ShiftKey, State, Times }
import ./statements
import ./statements { ShownSheet, Statement }
import ./time_checks

// `entry` is what the form starts with, and is none if times can't be entered. Once the sheet has
// been accepted, `correction` is the same for the form that corrects it.
pub data OwnSheet { statement: Statement, entry: Entry?, correction: Entry?, may_need_pass: Bool }

// What some times would pay, or else what's wrong with them.
pub data Preview { sheet: ShownSheet? = none, problem: Text? = none }

// The sheets that the sorter has yet to hand in, or that haven't been accepted, oldest first.
export query unsettled(user: User, db: State, now: Now) -> List<Statement> {
  access.own_shifts(db, user)
    .filter(((date, _)) => statements.stage(db, user, now, (date, user.id)).is_unsettled())
    .map(((date, _)) => statements.of(db, user, now, (date, user.id)))
}

export query preview(user: User, db: State, now: Now, date: Date, entry: Entry?) -> Preview {
  // A missing shift is refused, and isn't shown as a problem with the times.
  _ = (nights.found(db, date), access.own_shift(db, user, date))
  times = time_checks.checked_times(db, user, now, date, entry else return Preview {}) catch e {
    return Preview { problem: e.message }
  }

  key = (date, user.id)
  if access.sheet(db, user, key)?.is_accepted() == true {
    return Preview { sheet: statements.corrected_sheet(db, user, key, times) }
  }

  Preview { sheet: statements.shown_sheet(db, user, key, Sheet { times, status: :handed_in }) }
}

export query mine(user: User, db: State, now: Now, date: Date) -> OwnSheet {
  OwnSheet {
    statement: statements.of(db, user, now, (date, user.id)),
    entry: if refusal(db, user, now, date) is none { current_entry(db, user, date) } else { none },
    correction: corrections.current_entry(db, user, date),
    may_need_pass: entries.may_need_pass(nights.found(db, date)),
  }
}

fn current_entry(db: State, user: User, date: Date) -> Entry {
  night = nights.found(db, date)
  sheet = access.sheet(db, user, (date, user.id))
    else return entries.suggested(night, access.own_shift(db, user, date))
  entries.of(night, sheet.times)
}

// Returns why the sorter can't enter times for this shift, or none if they can.
fn refusal(db: State, user: User, now: Moment, date: Date) -> Str? {
  if access.own_shift(db, user, date).exit?.kind == :absent {
    return "You're marked absent. If that's wrong, ask your supervisor to undo it."
  }

  if nights.found(db, date).phase(now) is :upcoming { return "That night hasn't begun." }
  if access.sheet(db, user, (date, user.id))?.is_accepted() == true {
    return "That sheet has been accepted, so only a correction can change it."
  }

  none
}

// This also changes a sheet that's waiting, or has been returned.
export mutation hand_in(
  user: User,
  edit db: State,
  now: Now,
  date: Date,
  entry: Edit<Entry>,
) -> Entry {
  if refusal(db, user, now, date) is some(reason) { fail calls.invalid(reason) }
  check_history_has_room(db, user, date)

  times = time_checks.checked_times(db, user, now, date, entry.over(current_entry(db, user, date)))
  save(edit db, (date, user.id), times)
  entries.of(nights.found(db, date), times)
}

fn save(edit db: State, key: ShiftKey, times: Times) {
  proved require not times.did_not_work and overlaps.fits(db, key, times)
  proved require settled.accepted_pay(db, key) is none
  claim rules.opened(db.sheets.row(key)) == Sheet { times, status: :handed_in }
  claim db.sheets.differs_only_at((old db).sheets, key)
  claim if overlaps.all_is_apart(old db) { overlaps.all_is_apart(db) }

  db.sheets.put(key, Private(key.1, Sheet { times, status: :handed_in }))
  proof overlaps.a_clear_sheet_is_apart(old db, db, key, times)
}

// There's always room for a first sheet, or for the answer to a return, so everyone can be paid.
fn check_history_has_room(db: State, user: User, date: Date) {
  key = (date, user.id)
  if history.is_full(db, key) and access.sheet(db, user, key)?.status == :handed_in {
    fail calls.invalid("This shift has been changed too many times. Ask to have it returned.")
  }
}

// For a sheet that was handed in by mistake, as for a night that wasn't worked or hasn't finished.
export mutation take_back(
  user: User,
  edit db: State,
  now: Now,
  date: Date,
  seen: Seen<ShownSheet>,
) {
  if refusal(db, user, now, date) is some(reason) { fail calls.invalid(reason) }
  check_history_has_room(db, user, date)

  current = statements.of(db, user, now, (date, user.id)).sheet else return
  seen.check_unchanged(current)
  db.sheets.remove((date, user.id))
}
