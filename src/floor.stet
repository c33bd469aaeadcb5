// One night as its supervisor sees it.
import time { Date }
import server/backend { Now, Staff }
import ./access
import ./account
import ./nights
import ./nights { ShownNight }
import ./state { State }

pub data CrewMember { key id: Text, name: Text }

pub data Board { night: ShownNight, crew: List<CrewMember> }

export query night(staff: Staff, db: State, now: Now, date: Date) -> Board {
  board_for(db, staff, now, date)
}

// The night that's under way, or else the next one.
export query tonight(staff: Staff, db: State, now: Now) -> Board? {
  nights.current_or_next(db, now).map(date => board_for(db, staff, now, date))
}

fn board_for(db: State, staff: Staff, now: Moment, date: Date) -> Board {
  crew =
    access.crew(db, staff, date).map(((id, _)) => CrewMember { id, name: account.name_of(db, id) })
  Board {
    night: nights.shown(date, nights.found(db, date), now),
    crew: crew.sorted_by(member => member.name),
  }
}
