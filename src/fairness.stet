// What the Turns screen shows: how the early finishes have been shared out lately.
import time { Date }
import server/backend { Now, Staff }
import ./access
import ./account
import ./nights
import ./state { Shift, State }

// `kept` is for a volunteer who wasn't let go.
pub type Outcome = stayed | kept | released | sent_home | absent

pub data Mark { key date: Date, outcome: Outcome }

// `marks` are oldest first. `last_released` may be from before any of them.
pub data SorterTurns { key id: Text, name: Text, marks: List<Mark>, last_released: Date? }

// Those who have waited longest for a release come first.
export query records(staff: Staff, db: State, now: Now) -> List<SorterTurns> {
  (first, last) = nights.recent_dates(db, now)
  var by_sorter = Map<Text, List<Mark>>()
  for date in first.through(last) {
    is_over = db.nights.get(date)?.phase(now) == :over
    for (id, shift) in access.crew(db, staff, date) {
      if is_over or shift.exit is not none {
        by_sorter.get_or_insert(id, []).push(Mark { date, outcome: outcome_of(shift) })
      }
    }
  }

  by_sorter
    .map((id, marks) => SorterTurns {
      id,
      name: account.name_of(db, id),
      marks,
      last_released: access.last_turn(db, staff, id, :released)?.date,
    })
    .sorted_by(
      sorter => (
        access.last_turn(db, staff, sorter.id, :released)?.at else Moment.epoch(),
        account.alphabetical(sorter.name),
      )
    )
}

fn outcome_of(shift: Shift) -> Outcome {
  match shift.exit?.kind {
    some(:released) => :released
    some(:sent_home) => :sent_home
    some(:absent) => :absent
    none => if shift.is_volunteer() { :kept } else { :stayed }
  }
}
