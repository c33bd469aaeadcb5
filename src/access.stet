// Who may see and change which shifts. Queries and mutations get those rows from here, and don't
// test the caller themselves. A function that takes `Staff` can only be called for a supervisor.
import time { Date }
import server/backend { Staff }
import ./state { Shift, State }

// Everyone's shifts on one night, with their sorters' ids.
pub fn crew(db: State, _supervisor: Staff, date: Date) -> List<(Text, Shift)> {
  db.shifts.all().under(date).to_list().map(((key, shift)) => (key.1, shift))
}
