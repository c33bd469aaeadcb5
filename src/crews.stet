// Who works each night.
import calls
import time { Date }
import server/backend { Staff, Tx }
import server/members { Member }
import ./account
import ./nights
import ./roles
import ./state { database, Shift, ShiftKey, State }

pub data Sorter { key id: Text, name: Text }

fn can_be_on_a_crew(member: Member) -> Bool {
  roles.with_rank(member.role) is :sorter and not member.disabled
}

export query sorters(_: Staff) -> List<Sorter> {
  everyone = database.members().list().items.filter(can_be_on_a_crew)
  everyone
    .map(member => Sorter { id: member.id, name: account.name_of(database.state(), member.id) })
    .sorted_by(sorter => sorter.name)
}

export mutation add(_: Staff, edit db: State, edit tx: Tx, date: Date, sorter_id: Text) {
  _ = nights.found(db, date)
  put_on(edit db, tx, date, [sorter_id])
}

// Someone who is on the crew already keeps their shift as it is.
pub fn put_on(edit db: State, tx: Tx, date: Date, sorter_ids: [Text]) {
  for id in sorter_ids {
    invariant has_only_new_shifts(old db, db)

    if not (tx.members.get(id) is some(member) and can_be_on_a_crew(member)) {
      fail calls.invalid("Only a sorter whose account is in use can be put on a crew.")
    }

    if not db.shifts.has((date, id)) { db.shifts.insert((date, id), Shift {}) }
  }
}

pub spec fn has_only_new_shifts(before: State, after: State) -> Bool {
  every key: ShiftKey {
    after.shifts.row(key) == before.shifts.row(key)
      or (before.shifts.row(key) is none and after.shifts.row(key) == Shift {})
  }
}

export mutation remove(_: Staff, edit db: State, edit tx: Tx, date: Date, sorter_id: Text) {
  if nights.found(db, date).phase(tx.now) is not :upcoming {
    fail calls.invalid("This night has begun, so nobody can be taken off its crew.")
  }

  db.shifts.remove((date, sorter_id))
}

// For someone who is no longer a sorter. The shifts that they've begun stay, since those may be
// owed pay.
pub fn take_off_upcoming(edit db: State, tx: Tx, sorter_id: Str) {
  for key in db.shifts.all_with_key(it => it.sorter, sorter_id).keys() {
    invariant every other: ShiftKey {
      db.shifts.row(other) == (old db).shifts.row(other)
        or (db.shifts.row(other) is none and db.nights.row(other.0)?.phase(tx.now) == :upcoming)
    }

    if db.nights.get(key.0)?.phase(tx.now) == :upcoming { db.shifts.remove(key) }
  }
}
