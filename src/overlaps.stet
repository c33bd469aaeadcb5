// The rules that keep nights apart.
//
// Comparing a row with all the others would be slow, so the mutations and `State.invariants` only
// look at the dates around its own. `all_is_apart` is about any two rows, and `State.rules` proves
// that every mutation keeps it true.
import time { Date }
import ./state { Night, State }

fn are_apart(starts: Moment, ends: Moment, other_starts: Moment, other_ends: Moment) -> Bool {
  ends <= other_starts or other_ends <= starts
}

const first_date = Date { year: 0, month: 1, day: 1 }
const last_date = Date { year: 9999, month: 12, day: 31 }

// It's more than a day each way, since nights may be in distant time zones.
pub fn dates_around(date: Date) -> List<Date> {
  claim every other: Date {
    result.has(other) == ((date.start_of_day() - other.start_of_day()).abs() <= 24h * 4)
  }

  (date.plus_days(-4) else first_date).through(date.plus_days(4) else last_date)
}

// ## Nights

// No time zone's clocks are more than 26 hours from UTC.
pub fn is_workable(night: Night, date: Date) -> Bool {
  -26h <= night.starts - date.start_of_day() <= 24h + 26h
    and 0s < night.ends - night.starts <= 14h
    and 1m * night.guarantee <= night.ends - night.starts
}

pub fn nights_are_workable(before: State, after: State) -> Bool {
  after.nights.all_changes(before.nights, (date, _, new_night) => {
    is_workable(new_night else return true, date)
  })
}

pub fn nights_are_apart(before: State, after: State) -> Bool {
  after.nights.all_changes(before.nights, (date, _, new_night) => {
    night = new_night else return true
    dates_around(date).all(other_date => {
      other = after.nights.get(other_date) else return true
      other_date == date or are_apart(night.starts, night.ends, other.starts, other.ends)
    })
  })
}

// ## All the rows

pub spec fn all_is_apart(db: State) -> Bool {
  every date: Date {
    if db.nights.row(date) is some(night) {
      is_workable(night, date) and every other_date: Date {
        if other_date != date and db.nights.row(other_date) is some(other) {
          night.ends <= other.starts or other.ends <= night.starts
        }
      }
    }
  }
}

pub proof fn a_new_hub_has_no_overlaps() { claim all_is_apart(State {}) }
