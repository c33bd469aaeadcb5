// One night as its supervisor sees it: who is still at work, whose turn it is, and who has gone.
import time { Date, TimeOfDay }
import server/backend { Now, Staff }
import ../share/line { Waiting }
import ../share/minutes
import ../share/minutes { Worked }
import ../share/pay
import ../share/pay { Pay }
import ./access
import ./account
import ./exits
import ./exits { ShownExit }
import ./nights
import ./nights { ShownNight }
import ./state { Exit, Night, State }
import ./turns
import ./wall_clock

pub data AtWork { sorter: Waiting, last_turn_on: Date? }

// `pay` assumes that they started on time, and left when they were told to.
pub data Gone { key id: Text, name: Text, exit: ShownExit, may_undo: Bool, pay: Pay }

// `at_work` is in turn. `guarantee_ends` is when those who started on time have worked it off.
pub data Board {
  night: ShownNight,
  minutes_in: Worked,
  guarantee_ends: TimeOfDay,
  at_work: List<AtWork>,
  gone: List<Gone>,
}

export query night(staff: Staff, db: State, now: Now, date: Date) -> Board {
  board_for(db, staff, now, date)
}

// The night that's under way, or else the next one.
export query tonight(staff: Staff, db: State, now: Now) -> Board? {
  nights.current_or_next(db, now).map(date => board_for(db, staff, now, date))
}

fn board_for(db: State, staff: Staff, now: Moment, date: Date) -> Board {
  (saved, crew) = (nights.found(db, date), access.crew(db, staff, date))
  gone = crew.filter_map(((id, shift)) => shift.exit.map(exit => gone_row(db, date, now, id, exit)))
  Board {
    night: nights.shown(date, saved, now),
    minutes_in: minutes_into(saved, now),
    guarantee_ends: wall_clock.reading_at(
      wall_clock.of(saved),
      saved.starts + 1m * saved.guarantee,
    ),
    at_work: turns.line_of(db, date, crew).map(sorter => AtWork {
      sorter,
      last_turn_on: turns.that_counts(db, sorter.id, sorter.is_volunteer())?.date,
    }),
    gone: gone.sorted_by(row => (row.exit.at, row.name)),
  }
}

fn gone_row(db: State, date: Date, now: Moment, id: Str, exit: Exit) -> Gone {
  saved = nights.found(db, date)
  worked = minutes_into(saved, exit.at)
  Gone {
    id,
    name: account.name_of(db, id),
    exit: exits.shown(saved, exit),
    may_undo: exits.can_undo(exit, now) and not db.sheets.has((date, id)),
    pay: match exit.kind {
      :released => pay.for_shift(:released, worked, saved.guarantee)
      :sent_home => pay.for_shift(:sent_home, worked, saved.guarantee)
      :absent => Pay {}
    },
  }
}

// How much of the night has passed by then.
fn minutes_into(saved: Night, moment: Moment) -> Worked {
  minutes.between(saved.starts, min(max(moment, saved.starts), saved.ends))
}
