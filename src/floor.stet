// One night as its supervisor sees it: who is still at work, whose turn it is, and who has gone.
import time { Date, TimeOfDay }
import zone { LocalTime }
import server/backend { Now, Staff, User }
import ../share/line { Waiting }
import ../share/minutes
import ../share/minutes { Worked }
import ../share/pay
import ../share/pay { Pay }
import ../share/stage { Stage }
import ./access
import ./account
import ./exits
import ./exits { ShownExit }
import ./lineup
import ./nights
import ./nights { ShownNight }
import ./state { Night, State }
import ./statements
import ./statements { Statement }
import ./wall_clock

pub data AtWork { sorter: Waiting, last_turn_on: Date? }

// Until there's a sheet, `pay` assumes that they started on time, and left when they were told to.
pub data Gone {
  key id: Text,
  name: Text,
  exit: ShownExit?,
  stage: Stage,
  may_undo: Bool,
  pay: Pay?,
}

// `at_work` is in turn. `guarantee_ends` is when those who started on time have worked it off.
pub data Board {
  night: ShownNight,
  fixed_from: LocalTime,
  minutes_in: Worked,
  guarantee_ends: TimeOfDay,
  at_work: List<AtWork>,
  gone: List<Gone>,
}

export query night(staff: Staff, db: State, now: Now, date: Date) -> Board {
  board_for(db, staff, now, date)
}

// The night that's under way, or else the next one.
export query tonight(staff: Staff, db: State, now: Now) -> Board? {
  nights.current_or_next(db, now).map(((date, _)) => board_for(db, staff, now, date))
}

fn board_for(db: State, staff: Staff, now: Moment, date: Date) -> Board {
  claim if succeeds and db.nights.row(date) is some(planned) and now < planned.ends {
    lineup.is_the_line(db, date, result.at_work.map(row => row.sorter))
  }

  // The page works out a suggestion's cost from these.
  claim if succeeds
      and db.nights.row(date) is some(planned)
      and planned.starts <= now <= planned.ends {
    result.minutes_in == (now - planned.starts).ms() / 60_000
      and result.night.length == (planned.ends - planned.starts).ms() / 60_000
      and result.night.terms.guarantee == planned.guarantee
  }

  (saved, crew) = (nights.found(db, date), access.crew(db, staff, date))
  line = if saved.phase(now) is :over { List<Waiting>() } else { access.line_on(db, staff, date) }
  gone = crew
    .filter(((id, _)) => not line.any(sorter => sorter.id == id))
    .map(
      ((id, _)) => gone_row(saved, statements.of(db, User.of_staff(staff), now, (date, id)), now)
    )
  Board {
    night: nights.shown(date, saved, now),
    fixed_from: wall_clock.of(saved).to_local(state.fixed_from(saved.starts)),
    minutes_in: minutes_into(saved, now),
    guarantee_ends: wall_clock.reading_at(
      wall_clock.of(saved),
      saved.starts + 1m * saved.guarantee,
    ),
    at_work: line.map(sorter => AtWork { sorter, last_turn_on: last_turn_on(db, staff, sorter) }),
    gone: gone.sorted_by(row => (row.exit?.at else saved.ends, account.alphabetical(row.name))),
  }
}

fn last_turn_on(db: State, staff: Staff, sorter: Waiting) -> Date? {
  access.last_turn(db, staff, sorter.id, lineup.kind_that_counts(sorter.is_volunteer()))?.date
}

fn gone_row(saved: Night, statement: Statement, now: Moment) -> Gone {
  Statement { sorter_id, name, exit, stage, sheet, .. } = statement
  Gone {
    id: sorter_id,
    name,
    exit,
    stage,
    may_undo: sheet is none and exit is some(shown) and exits.can_undo(shown.kind, shown.at, now),
    pay: if stage is :due { expected_pay(saved, exit) } else { sheet?.pay },
  }
}

fn expected_pay(saved: Night, exit: ShownExit?) -> Pay? {
  ShownExit { kind, at, .. } = try exit
  match kind {
    :released => pay.for_shift(:released, minutes_into(saved, at), saved.guarantee)
    :sent_home => pay.for_shift(:sent_home, minutes_into(saved, at), saved.guarantee)
    :absent => none
  }
}

// How much of the night has passed by then.
fn minutes_into(saved: Night, moment: Moment) -> Worked {
  minutes.between(saved.starts, min(max(moment, saved.starts), saved.ends))
}
