// Who may see and change which shifts and sheets. Queries and mutations get those rows from here,
// and don't test the caller themselves. A function that takes `Staff` can only be called for a
// supervisor.
import calls
import time { Date }
import server/backend { Staff, Tx, User }
import server/private_rows { Private }
import ../share/line { Waiting }
import ./lineup
import ./lineup { Turn }
import ./roles { Role }
import ./settled
import ./state { Correction, Event, ExitKind, Payment, Sheet, Shift, ShiftKey, State, Times }

// ## A sorter, or their supervisor

fn may_see(user: User, sorter_id: Str) -> Bool {
  user.id == sorter_id or user.role >= Role.supervisor.rank()
}

// This is the only way for a query to look inside a private row.
pub fn open<T>(user: User, stored: Private<T>) -> read T? {
  from stored

  claim (result is not none) == (stored.owner == user.id or user.role >= Role.supervisor.rank())

  if may_see(user, stored.owner) { stored.read(private_rows.read_as(stored.owner)) } else { none }
}

pub fn shift(db: State, user: User, key: ShiftKey) -> Shift {
  spec is_allowed = key.1 == user.id or user.role >= Role.supervisor.rank()
  claim succeeds == (is_allowed and db.shift_at(key) is not none)
  claim if succeeds { db.shift_at(key) == result }

  if may_see(user, key.1) and db.all_shifts().get(key) is some(found) { return found }
  fail calls.not_found("There's no such shift.")
}

pub fn sheet(db: State, user: User, key: ShiftKey) -> Sheet? {
  stored = try db.sheets.get(key)
  if not may_see(user, key.1) { return none }
  open(user, stored) else panic("a sheet belongs to the sorter in its key")
}

pub fn correction(db: State, user: User, key: ShiftKey) -> Correction? {
  stored = try db.corrections.get(key)
  if not may_see(user, key.1) { return none }
  open(user, stored) else panic("a correction belongs to the sorter in its key")
}

pub fn waiting_correction(db: State, user: User, key: ShiftKey) -> Times? {
  if correction(db, user, key) is some(:waiting(times)) { times } else { none }
}

pub fn history(db: State, user: User, key: ShiftKey) -> List<Event> {
  _ = shift(db, user, key)
  db.history.all()
    .under(key)
    .values()
    .map(row => open(user, row) else panic("an event belongs to the sorter in its key"))
}

// What the runs have sent for a shift, oldest first.
pub fn payments(db: State, user: User, key: ShiftKey) -> List<Payment> {
  _ = shift(db, user, key)
  stored = db.sent.get(key) else return []
  open(user, stored)?.payments else panic("a payment belongs to the sorter in its key")
}

// ## A sorter's own shifts

pub fn find_own_shift(db: State, user: User, date: Date) -> Shift? {
  claim result == db.shift_at((date, user.id))

  db.all_shifts().get((date, user.id))
}

pub fn own_shift(db: State, user: User, date: Date) -> Shift {
  find_own_shift(db, user, date) else fail calls.not_found("You aren't on the crew for that night.")
}

// All of them, unless `since` is given. Earliest first.
pub fn own_shifts(db: State, user: User, since: Date? = none) -> List<(Date, Shift)> {
  claim every (date, row) in result { db.shift_at((date, user.id)) == row }

  theirs = db.all_shifts().all_with_key(it => it.sorter, user.id)
  rows = if since is some(first) { theirs.from(first).to_list() } else { theirs.to_list() }
  rows.map(((key, row)) => (key.0, row))
}

pub fn has_shifts(db: State, user: User) -> Bool {
  db.all_shifts().count_by(it => it.sorter, user.id) > 0
}

// All that a sorter learns about the rest of the crew is their own place among its volunteers,
// counting from 1, and how many of those there are.
pub fn place_in_line(db: State, user: User, date: Date) -> (Int, Int)? {
  volunteers =
    lineup.line_of(db, date, whole_crew(db, date).filter(((_, row)) => row.is_volunteer()))
  ((try volunteers.find_where(sorter => sorter.id == user.id)) + 1, volunteers.size)
}

fn whole_crew(db: State, date: Date) -> List<(Text, Shift)> {
  claim lineup.is_crew(db, date, result)

  rows = db.all_shifts().all().under(date).to_list()
  spec keys = rows.map(row => row.0)
  prove settled.has_no_repeats(keys)
  prove every key: ShiftKey {
    keys.has(key) == (key.0 == date and db.shift_at(key) is not none)
  }

  prove every i, row in rows { keys[i] == row.0 and row.0.0 == date }
  rows.map(((key, row)) => (key.1, row))
}

fn keys_on(db: State, date: Date) -> List<ShiftKey> {
  claim settled.has_no_repeats(result)
  claim every key: ShiftKey {
    result.has(key) == (key.0 == date and db.shift_at(key) is not none)
  }

  db.all_shifts().all().under(date).keys()
}

// ## Supervisors

// Everyone's shifts on one night, with their sorters' ids.
pub fn crew(db: State, _supervisor: Staff, date: Date) -> List<(Text, Shift)> {
  whole_crew(db, date)
}

// Those who are still at work, in turn.
pub fn line_on(db: State, _supervisor: Staff, date: Date) -> List<Waiting> {
  lineup.line_of(db, date, whole_crew(db, date))
}

pub fn last_turn(db: State, _supervisor: Staff, sorter_id: Str, kind: ExitKind) -> Turn? {
  lineup.latest(db, sorter_id, kind)
}

// A sorter who is promoted still has their shifts, and another supervisor has to decide on those.
pub fn may_decide(user: User, sorter_id: Str) -> Bool {
  user.role >= Role.supervisor.rank() and user.id != sorter_id
}

// This goes by who the change is made for, as `State.rules` does.
pub fn shift_to_decide(db: State, tx: Tx, date: Date, sorter_id: Str) -> Shift {
  claim if succeeds {
    tx.role >= Role.supervisor.rank()
      and sorter_id != tx.user_id
      and db.shift_at((date, sorter_id)) == result
  }

  if tx.role < Role.supervisor.rank() or sorter_id == tx.user_id {
    fail calls.forbidden("Another supervisor has to decide on your own shift.")
  }

  db.all_shifts().get((date, sorter_id))
    else fail calls.not_found("They aren't on the crew for that night.")
}

// A supervisor renames a sorter or themselves, and an admin renames anyone.
pub fn check_may_rename(tx: Tx, id: Str) {
  member = tx.members.get(id) else fail calls.not_found("They no longer have an account.")
  is_sorter_or_self = member.role < Role.supervisor.rank() or id == tx.user_id
  if tx.role < (if is_sorter_or_self { Role.supervisor } else { Role.admin }).rank() {
    fail calls.forbidden("You aren't allowed to rename them.")
  }
}

// Every shift from one date through another.
pub fn shift_keys(db: State, _supervisor: Staff, first: Date, last: Date) -> List<ShiftKey> {
  claim settled.has_no_repeats(result)
  claim every key: ShiftKey {
    result.has(key)
      == (first.day_number() <= key.0.day_number() <= last.day_number()
        and db.shift_at(key) is not none)
  }

  var keys = List<ShiftKey>()
  for done, date in first.through(last) {
    invariant settled.has_no_repeats(keys)
    invariant every key: ShiftKey {
      keys.has(key)
        == (0 <= time.days_between(first, key.0) < done and db.shift_at(key) is not none)
    }

    prove every other: Date { (other == date) == (time.days_between(first, other) == done) }
    keys.extend(keys_on(db, date))
  }

  keys
}

pub fn shift_keys_through(db: State, _supervisor: Staff, last: Date) -> List<ShiftKey> {
  claim every key: ShiftKey {
    result.has(key) == (key.0 <= last and db.shift_at(key) is not none)
  }

  db.all_shifts().all().keys().filter(key => key.0 <= last)
}

pub fn shift_keys_of(db: State, _supervisor: Staff, sorter_id: Str) -> List<ShiftKey> {
  db.all_shifts().all_with_key(it => it.sorter, sorter_id).keys()
}

pub fn waiting_sheet_keys(db: State, _supervisor: Staff) -> List<ShiftKey> {
  db.sheets.all_by(it => it.waiting).keys()
}

pub fn waiting_correction_keys(db: State, _supervisor: Staff) -> List<ShiftKey> {
  db.corrections.all_by(it => it.waiting).keys()
}

pub fn requested_correction_keys(db: State, _supervisor: Staff) -> List<ShiftKey> {
  db.corrections.all_by(it => it.requested).keys()
}

pub fn keys_in_run(db: State, _supervisor: Staff, number: Int) -> List<ShiftKey> {
  db.sent.all_with_key(it => it.run, number).keys()
}
