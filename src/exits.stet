// Releasing volunteers, sending people home and marking absences, and undoing those.
import calls { Seen }
import time { Date, TimeOfDay }
import server/backend { Staff, Tx, User }
import ../share/line { Way }
import ./access
import ./account
import ./history
import ./nights
import ./state { Exit, ExitKind, Night, Shift, ShiftKey, State }
import ./wall_clock

// One of the people whom a supervisor has chosen. `was_volunteer` is what their screen showed.
pub data Pick { sorter_id: Text, way: Way, was_volunteer: Bool }

// `at` tells an exit from a later one of the same kind, so an old screen can't undo the wrong one.
pub data ShownExit { kind: ExitKind, at: Moment, time: TimeOfDay }

pub fn shown(night: Night, exit: Exit) -> ShownExit {
  ShownExit {
    kind: exit.kind,
    at: exit.at,
    time: wall_clock.reading_at(wall_clock.of(night), exit.at),
  }
}

// A refusal undoes the whole change, so the group goes together or not at all.
export mutation let_go(staff: Staff, edit db: State, edit tx: Tx, date: Date, picks: List<Pick>) {
  // Just those who were chosen go, and nobody who is sent home is recorded as released.
  claim if succeeds {
    every pick in picks { pick.is_recorded(db, date) }
  }

  claim if succeeds { only_picks_differ(old db, db, date, picks) }

  match nights.found(db, date).phase(tx.now) {
    :upcoming => fail calls.invalid("That night hasn't begun.")
    :over => fail calls.invalid("That night is over.")
    :under_way => {}
  }

  for done, pick in picks {
    invariant every earlier in picks[..done] { earlier.is_recorded(db, date) }
    invariant only_picks_differ(old db, db, date, picks)
    invariant every key: ShiftKey {
      db.shift_at(key) == (old db).shift_at(key)
        or (key.0 == date and has_just_left(old db, db, tx, key))
    }

    shift = still_at_work(db, tx, date, pick.sorter_id)
    if pick.way is :release {
      check_ticked_since_sent_home(db, staff, (date, pick.sorter_id))
    }

    kind = exit_for(pick, shift, account.name_of(db, pick.sorter_id))
    db.put_shift((date, pick.sorter_id), Shift { ..shift, exit: Exit { kind, at: tx.now } })
  }
}

spec fn Pick.is_recorded(self, db: State, date: Date) -> Bool {
  db.shift_at((date, @sorter_id))?.exit is some(exit)
    and (@way, exit.kind) is (:release, :released) | (:send_home, :sent_home)
}

spec fn only_picks_differ(before: State, after: State, date: Date, picks: [Pick]) -> Bool {
  every key: ShiftKey {
    after.shift_at(key) == before.shift_at(key)
      or (key.0 == date and picks.any(pick => pick.sorter_id == key.1))
  }
}

spec fn has_just_left(before: State, after: State, tx: Tx, key: ShiftKey) -> Bool {
  before.shift_at(key) is some(was)
    and after.shift_at(key) is some(shift)
    and was.exit is none
    and shift.exit is some(exit)
    and exit.at == tx.now
    and shift.volunteered_at == was.volunteered_at
    and (exit.kind is :sent_home or was.is_volunteer())
    and key.1 != tx.user_id
    and not before.sheets.has(key)
}

// This goes by the history, since data from an earlier version may have a tick that an undo left.
fn check_ticked_since_sent_home(db: State, staff: Staff, key: ShiftKey) {
  if history.is_sent_home_since_tick(access.history(db, User.of_staff(staff), key)) {
    name = account.name_of(db, key.1)
    fail calls.invalid(
      "{name} hasn't ticked since being sent home, and can't be released. Nobody was let go."
    )
  }
}

// The supervisor's screen may be out of date, so this goes by the sorter's tick as it is now.
fn exit_for(pick: Pick, shift: Shift, name: Str) -> ExitKind {
  claim if pick.way is :release { succeeds == shift.is_volunteer() }
  claim if succeeds {
    result == (if pick.way is :release { ExitKind.released } else { ExitKind.sent_home })
  }

  match (pick.way, shift.is_volunteer()) {
    (:release, true) => :released
    (:release, false) if pick.was_volunteer =>
      fail calls.invalid("{name} has withdrawn, and can't be released. Nobody was let go.")
    (:release, false) => fail calls.invalid("{name} hasn't volunteered, and can't be released.")
    (:send_home, true) if not pick.was_volunteer =>
      fail calls.invalid("{name} has just volunteered, and could be released. Nobody was let go.")
    (:send_home, _) => :sent_home
  }
}

// A sorter hands in their sheet knowing how their shift ended, so that can't change under it.
fn without_sheet(db: State, tx: Tx, date: Date, sorter_id: Str) -> Shift {
  shift = access.shift_to_decide(db, tx, date, sorter_id)
  if db.sheets.has((date, sorter_id)) {
    fail calls.invalid(
      "{account.name_of(db, sorter_id)} has handed in a sheet. Nothing was changed."
    )
  }

  shift
}

fn still_at_work(db: State, tx: Tx, date: Date, sorter_id: Str) -> Shift {
  shift = without_sheet(db, tx, date, sorter_id)
  if db.withdrawn.has(sorter_id) {
    fail calls.invalid(
      "{account.name_of(db, sorter_id)}'s invitation has been withdrawn. Nothing was changed."
    )
  }

  if shift.exit is some(exit) {
    fail calls.invalid(
      "{account.name_of(db, sorter_id)} has already been {exit.kind.words()}. Nothing was changed."
    )
  }

  shift
}

export mutation mark_absent(_: Staff, edit db: State, edit tx: Tx, date: Date, sorter_id: Text) {
  if nights.found(db, date).phase(tx.now) is :upcoming {
    fail calls.invalid("That night hasn't begun.")
  }

  shift = still_at_work(db, tx, date, sorter_id)
  db.put_shift((date, sorter_id), Shift { ..shift, exit: Exit { kind: :absent, at: tx.now } })
}

export mutation undo(
  _: Staff,
  edit db: State,
  edit tx: Tx,
  date: Date,
  sorter_id: Text,
  seen: Seen<ShownExit>,
) {
  shift = without_sheet(db, tx, date, sorter_id)
  exit = shift.exit else fail calls.invalid("That has been undone already.")
  seen.check_unchanged(shown(nights.found(db, date), exit))
  if not can_undo(exit.kind, exit.at, tx.now) {
    fail calls.invalid("That was more than 10 minutes ago, so it stands.")
  }

  // They may have gone already, having been told that the guarantee is theirs.
  volunteered_at = if exit.kind is :sent_home { none } else { shift.volunteered_at }
  db.put_shift((date, sorter_id), Shift { ..shift, volunteered_at, exit: none })
}

// Someone who has gone home has done so on the terms that they were given. But someone who was
// marked absent may turn up, or turn out to have been there.
pub fn can_undo(kind: ExitKind, at: Moment, now: Moment) -> Bool {
  kind is :absent or now <= at + 10m
}
