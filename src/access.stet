// Who may see and change which shifts. Queries and mutations get those rows from here, and don't
// test the caller themselves. A function that takes `Staff` can only be called for a supervisor.
import calls
import time { Date }
import server/backend { Staff, User }
import ./state { Shift, State }

// ## A sorter's own shifts

pub fn own_shift(db: State, user: User, date: Date) -> Shift {
  db.shifts.get((date, user.id)) else fail calls.not_found("You aren't on the crew for that night.")
}

// Earliest first.
pub fn own_shifts(db: State, user: User, since: Date) -> List<(Date, Shift)> {
  db.shifts
    .all_with_key(it => it.sorter, user.id)
    .from(since)
    .to_list()
    .map(((key, shift)) => (key.0, shift))
}

// ## Supervisors

// Everyone's shifts on one night, with their sorters' ids.
pub fn crew(db: State, _supervisor: Staff, date: Date) -> List<(Text, Shift)> {
  db.shifts.all().under(date).to_list().map(((key, shift)) => (key.1, shift))
}

// A sorter who is promoted still has their shifts, and another supervisor has to decide on those.
pub fn shift_to_decide(db: State, supervisor: Staff, date: Date, sorter_id: Str) -> Shift {
  if sorter_id == supervisor.id {
    fail calls.forbidden("Another supervisor has to decide on your own shift.")
  }

  db.shifts.get((date, sorter_id))
    else fail calls.not_found("They aren't on the crew for that night.")
}
