// Builds a night's line: who is still at work, and how long each has waited for an early finish.
// share/line.stet puts them in order.
import time { Date }
import ../share/line
import ../share/line { Waiting }
import ./account
import ./state { ExitKind, Shift, ShiftKey, State }

// The night of someone's latest exit of one kind, and its moment.
pub data Turn { date: Date, at: Moment }

spec fn left_at(db: State, key: ShiftKey, kind: ExitKind) -> Moment? {
  exit = try db.shift_at(key)?.exit
  if exit.kind == kind { exit.at } else { none }
}

// Whether `last` is when they last left in that way, or is none if they never have.
spec fn is_latest(db: State, sorter_id: Str, kind: ExitKind, last: Moment?) -> Bool {
  (last is none or any date: Date { left_at(db, (date, sorter_id), kind) == last })
    and every date: Date {
      if left_at(db, (date, sorter_id), kind) is some(moment) { last is some(at) and moment <= at }
    }
}

pub fn latest(db: State, sorter_id: Str, kind: ExitKind) -> Turn? {
  claim is_latest(db, sorter_id, kind, result?.at)
  claim if result is some(turn) { left_at(db, (turn.date, sorter_id), kind) == turn.at }

  key = try newest_exit(db, sorter_id, kind).first()
  Turn { date: key.0, at: (try db.all_shifts().get(key)?.exit).at }
}

// The key of the shift that has it, in a list that's empty if there's none.
fn newest_exit(db: State, sorter_id: Str, kind: ExitKind) -> List<ShiftKey> {
  claim every key in result { key.1 == sorter_id and left_at(db, key, kind) is not none }
  claim every date: Date {
    if db.shift_at((date, sorter_id))?.exit is some(exit) and exit.kind == kind {
      result.size > 0 and db.shift_at(result[0])?.exit is some(newest) and exit.at <= newest.at
    }
  }

  db.all_shifts().all_by(it => it.exits).under((sorter_id, kind.name)).reversed().limit(1).keys()
}

// Being sent home doesn't use up a volunteer's turn, and a release doesn't excuse anyone from being
// sent home, so each has a line of its own.
pub fn kind_that_counts(is_volunteer: Bool) -> ExitKind {
  if is_volunteer { :released } else { :sent_home }
}

// Those of a crew who are still at work, in turn. If they tie, it's by name.
pub fn line_of(db: State, date: Date, crew: [(Text, Shift)]) -> List<Waiting> {
  claim if is_crew(db, date, crew) { is_the_line(db, date, result) }

  waiting = crew
    .filter(
      ((id, shift)) => shift.exit is none
        and not db.sheets.has((date, id))
        and not db.withdrawn.has(id)
    )
    .map(((id, shift)) => Waiting {
      id,
      name: account.name_of(db, id),
      volunteered_at: shift.volunteered_at,
      last_turn: latest(db, id, kind_that_counts(shift.is_volunteer()))?.at,
    })

  line.in_turn(waiting.sorted_by(sorter => account.alphabetical(sorter.name)))
}

// ## What a line has to be

// It has each of that night's shifts once, as it's saved.
pub spec fn is_crew(db: State, date: Date, crew: [(Text, Shift)]) -> Bool {
  (every (id, shift) in crew { db.shift_at((date, id)) == shift })
    and (every id: Text {
      if db.shift_at((date, id)) is some(shift) { crew.has((id, shift)) }
    })
    and every i in 0..crew.size {
      every j in 0..i { crew[i].0 != crew[j].0 }
    }
}

spec fn is_at_work(db: State, key: ShiftKey) -> Bool {
  db.shift_at(key) is some(shift)
    and shift.exit is none
    and db.sheets.row(key) is none
    and db.withdrawn.row(key.1) is none
}

spec fn is_true_of(db: State, date: Date, sorter: Waiting) -> Bool {
  is_at_work(db, (date, sorter.id))
    and sorter.volunteered_at == db.shift_at((date, sorter.id))?.volunteered_at
    and is_latest(
      db,
      sorter.id,
      if sorter.volunteered_at is none { :sent_home } else { :released },
      sorter.last_turn,
    )
}

// It has just those who are at work, each once, with their real tick and last turn, and in turn.
pub spec fn is_the_line(db: State, date: Date, queue: [Waiting]) -> Bool {
  (every sorter in queue { is_true_of(db, date, sorter) })
    and (every id: Text {
      if is_at_work(db, (date, id)) { queue.count(sorter => sorter.id == id) == 1 }
    })
    and line.is_in_turn(queue)
}
