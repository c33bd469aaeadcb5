// Who works each night.
import calls
import time { Date }
import server/backend { Staff, Tx }
import server/members { Member }
import ./access
import ./account
import ./nights
import ./roles { Role }
import ./state { database, Shift, ShiftKey, State }

pub data Sorter { key id: Text, name: Text }

fn can_be_on_a_crew(member: Member) -> Bool {
  member.role < Role.supervisor.rank() and not member.disabled
}

export query sorters(_: Staff) -> List<Sorter> {
  everyone = database.members().list().items.filter(can_be_on_a_crew)
  everyone
    .map(member => Sorter { id: member.id, name: account.name_of(database.state(), member.id) })
    .sorted_by(sorter => account.alphabetical(sorter.name))
}

export mutation add(_: Staff, edit db: State, edit tx: Tx, date: Date, sorter_id: Text) {
  _ = nights.found(db, date)
  put_on(edit db, tx, date, [sorter_id])
}

pub fn put_on(edit db: State, tx: Tx, date: Date, sorter_ids: [Text]) {
  for id in sorter_ids {
    invariant has_only_new_shifts(old db, db)

    if not (tx.members.get(id) is some(member) and can_be_on_a_crew(member)) {
      fail calls.invalid("Only a sorter whose account is in use can be put on a crew.")
    }

    db.add_shift((date, id))
  }
}

pub spec fn has_only_new_shifts(before: State, after: State) -> Bool {
  every key: ShiftKey {
    after.shift_at(key) == before.shift_at(key)
      or (before.shift_at(key) is none and after.shift_at(key) == Shift {})
  }
}

export mutation remove(_: Staff, edit db: State, edit tx: Tx, date: Date, sorter_id: Text) {
  night = nights.found(db, date)
  if night.phase(tx.now) is not :upcoming {
    fail calls.invalid("This night has begun, so nobody can be taken off its crew.")
  }

  nights.check_not_fixed(night, tx.now)
  db.remove_shift((date, sorter_id))
}

// Someone who is no longer a sorter comes off the nights that haven't begun, even those that are
// fixed. The shifts that they've begun stay, since those may be owed pay.
pub fn take_off_unless_sorter(edit db: State, staff: Staff, tx: Tx, sorter_id: Str) {
  if tx.members.get(sorter_id) is some(member) and can_be_on_a_crew(member) { return }

  for key in access.shift_keys_of(db, staff, sorter_id) {
    invariant every other: ShiftKey {
      db.shift_at(other) == (old db).shift_at(other)
        or (other.1 == sorter_id
          and db.shift_at(other) is none
          and db.nights.row(other.0)?.phase(tx.now) == :upcoming)
    }

    if db.nights.get(key.0)?.phase(tx.now) == :upcoming { db.remove_shift(key) }
  }
}
