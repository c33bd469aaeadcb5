// The rules that keep nights apart, and each sorter's sheets.
//
// Comparing a row with all the others would be slow, so the mutations and the checks only look at
// the dates around its own. `all_is_apart` is about any two rows, and `State.rules` proves that
// every mutation keeps it true.
import time { Date }
import ./rules
import ./state { Night, ShiftKey, State, Times }

fn are_apart(starts: Moment, ends: Moment, other_starts: Moment, other_ends: Moment) -> Bool {
  ends <= other_starts or other_ends <= starts
}

const first_date = Date { year: 0, month: 1, day: 1 }
const last_date = Date { year: 9999, month: 12, day: 31 }

// It's more than a day each way, since nights may be in distant time zones.
pub fn dates_around(date: Date) -> List<Date> {
  claim every other: Date {
    result.has(other) == ((date.start_of_day() - other.start_of_day()).abs() <= 24h * 4)
  }

  (date.plus_days(-4) else first_date).through(date.plus_days(4) else last_date)
}

// ## Nights

// No time zone's clocks are more than 26 hours from UTC.
pub fn is_workable(night: Night, date: Date) -> Bool {
  -26h <= night.starts - date.start_of_day() <= 24h + 26h
    and 0s < night.ends - night.starts <= 14h
    and 1m * night.guarantee <= night.ends - night.starts
}

pub fn nights_are_workable(before: State, after: State) -> Bool {
  after.nights.all_changes(before.nights, (date, _, new_night) => {
    is_workable(new_night else return true, date)
  })
}

pub fn nights_are_apart(before: State, after: State) -> Bool {
  after.nights.all_changes(before.nights, (date, _, new_night) => {
    night = new_night else return true
    dates_around(date).all(other_date => {
      other = after.nights.get(other_date) else return true
      other_date == date or are_apart(night.starts, night.ends, other.starts, other.ends)
    })
  })
}

// ## Sheets

// While a correction waits, its shift takes up both sets of times, since either may be paid.
pub type Version = sheet | correction

// A night that wasn't worked takes up no time.
fn times_of(db: State, key: ShiftKey, version: Version) -> Times? {
  times = try saved_times(db, key, version)
  if times.did_not_work { none } else { times }
}

fn saved_times(db: State, key: ShiftKey, version: Version) -> Times? {
  if version is :sheet { return rules.opened(db.sheets.get(key))?.times }
  if rules.opened(db.corrections.get(key)) is some(:waiting(times)) { times } else { none }
}

// Tests the times of each sheet and correction that was edited.
fn all_new_times(before: State, after: State, rule: fn(ShiftKey, Times) -> Bool) -> Bool {
  after.sheets.all_changes(before.sheets, (key, _, _) => {
    rule(key, times_of(after, key, :sheet) else return true)
  })
    and after.corrections.all_changes(before.corrections, (key, _, _) => {
      rule(key, times_of(after, key, :correction) else return true)
    })
}

pub fn belong_to(times: Times, night: Night) -> Bool {
  -4h <= times.starts - night.starts
    and times.starts < night.ends
    and 0s <= times.ends - times.starts <= 16h
}

pub fn sheets_are_near_their_nights(before: State, after: State) -> Bool {
  all_new_times(before, after, (key, times) => {
    belong_to(times, after.nights.get(key.0) else return false)
  })
    and after.nights.all_changes(
      before.nights,
      (date, old_night, _) => old_night is none or after.sheets.count_under(date) == 0,
    )
}

pub fn sheets_are_apart(before: State, after: State) -> Bool {
  all_new_times(before, after, (key, times) => {
    dates_around(key.0).all(date => Version.all.all(version => {
      other = times_of(after, (date, key.1), version) else return true
      date == key.0 or are_apart(times.starts, times.ends, other.starts, other.ends)
    }))
  })
}

// ## All the rows

pub spec fn all_is_apart(db: State) -> Bool {
  all_nights_are_apart(db) and all_sheets_are_apart(db) and only_accepted_are_corrected(db)
}

// So a night that has no sheets, and may be moved, has no corrections either.
spec fn only_accepted_are_corrected(db: State) -> Bool {
  every key: ShiftKey {
    saved_times(db, key, :correction) is none
      or rules.opened(db.sheets.row(key))?.is_accepted() == true
  }
}

spec fn all_nights_are_apart(db: State) -> Bool {
  every date: Date {
    if db.nights.row(date) is some(night) {
      is_workable(night, date) and every other_date: Date {
        if other_date != date and db.nights.row(other_date) is some(other) {
          night.ends <= other.starts or other.ends <= night.starts
        }
      }
    }
  }
}

spec fn all_sheets_are_apart(db: State) -> Bool {
  every key: ShiftKey {
    every version: Version {
      if times_of(db, key, version) is some(times) {
        db.nights.row(key.0) is some(night) and belong_to(times, night) and every other_date: Date {
          other_date == key.0 or misses(db, (other_date, key.1), times)
        }
      }
    }
  }
}

// Those times overlap neither that shift's sheet nor its correction.
spec fn misses(db: State, key: ShiftKey, times: Times) -> Bool {
  every version: Version {
    if times_of(db, key, version) is some(other) {
      times.ends <= other.starts or other.ends <= times.starts
    }
  }
}

pub proof fn a_new_hub_has_no_overlaps() { claim all_is_apart(State()) }

// Those times overlap none of that sorter's sheets or corrections for the dates around.
pub spec fn is_clear(db: State, key: ShiftKey, times: Times) -> Bool {
  every date in dates_around(key.0) { date == key.0 or misses(db, (date, key.1), times) }
}

pub spec fn fits(db: State, key: ShiftKey, times: Times) -> Bool {
  db.nights.row(key.0) is some(night) and belong_to(times, night) and is_clear(db, key, times)
}

// A sheet is near its night, and a night near its date, so four days each way is far enough.
pub proof fn a_clear_sheet_is_apart(before: State, after: State, key: ShiftKey, times: Times) {
  require identical(after.nights, before.nights)
    and after.sheets.differs_only_at(before.sheets, key)
    and after.corrections.differs_only_at(before.corrections, key)
  require every version: Version {
    times_of(after, key, version) is none
      or times_of(after, key, version) == times_of(before, key, version)
      or times_of(after, key, version) == times
  }

  require times.did_not_work or fits(before, key, times)
  claim if all_is_apart(before) { all_sheets_are_apart(after) }

  if not all_is_apart(before) { return }
  prove every date: Date {
    times.did_not_work or date == key.0 or misses(before, (date, key.1), times)
  }

  prove every other: ShiftKey {
    every version: Version {
      other == key or times_of(after, other, version) == times_of(before, other, version)
    }
  }
}

// Deciding on a correction leaves its shift with only times that it had already.
pub proof fn a_decision_keeps_all_apart(before: State, after: State, key: ShiftKey) {
  require identical(after.nights, before.nights)
    and after.sheets.differs_only_at(before.sheets, key)
    and after.corrections.differs_only_at(before.corrections, key)
  require saved_times(after, key, :correction) is none
  require saved_times(after, key, :sheet) == saved_times(before, key, :sheet)
    or saved_times(after, key, :sheet) == saved_times(before, key, :correction)
  claim if all_is_apart(before) { all_is_apart(after) }
}
