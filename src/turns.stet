// Finds how long each person has waited for an early finish. share/line.stet puts them in order.
import time { Date }
import ../share/line
import ../share/line { Waiting }
import ./account
import ./state { ExitKind, Shift, State }

// The night of someone's latest exit of one kind, and its moment.
pub data Turn { date: Date, at: Moment }

pub fn latest(db: State, sorter_id: Str, kind: ExitKind) -> Turn? {
  newest_first = db.shifts.all_by(it => it.exits).under((sorter_id, kind.name)).reversed()
  (key, shift) = try newest_first.limit(1).to_list().first()
  Turn { date: key.0, at: (try shift.exit).at }
}

// Being sent home doesn't use up a volunteer's turn, and a release doesn't excuse anyone from being
// sent home, so each has a line of its own.
pub fn that_counts(db: State, sorter_id: Str, is_volunteer: Bool) -> Turn? {
  latest(db, sorter_id, if is_volunteer { :released } else { :sent_home })
}

// Those of a crew who are still at work, in turn. If they tie, it's by name.
pub fn line_of(db: State, date: Date, crew: [(Text, Shift)]) -> List<Waiting> {
  waiting = crew
    .filter(((id, shift)) => shift.exit is none and not db.sheets.has((date, id)))
    .map(((id, shift)) => Waiting {
      id,
      name: account.name_of(db, id),
      volunteered_at: shift.volunteered_at,
      last_turn: that_counts(db, id, shift.is_volunteer())?.at,
    })

  line.in_turn(waiting.sorted_by(sorter => sorter.name))
}
