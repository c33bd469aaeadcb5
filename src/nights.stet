// Planning the nights that the hub works.
import calls { Edit, Seen }
import text_search
import time { Date, TimeOfDay }
import tzdata
import zone
import server/backend { Now, Staff, Tx }
import ../share/minutes
import ../share/minutes { Guarantee, Worked }
import ./access
import ./crews
import ./overlaps
import ./recent
import ./state { Night, Phase, State }
import ./wall_clock

// What a supervisor chooses for a night.
pub data Terms { starts: TimeOfDay, ends: TimeOfDay, guarantee: Guarantee }

// `length` is in minutes, and allows for a change of the clocks.
pub data ShownNight {
  key date: Date,
  terms: Terms,
  length: Worked,
  zone: Text,
  phase: Phase,
  is_fixed: Bool,
}

// A date that's past may still be planned, since its night would run into the next day.
pub data Day { key date: Date, night: ShownNight?, crew_size: Int, is_past: Bool, may_plan: Bool }

// The last night that's planned, which a new one starts out like.
pub data Pattern { terms: Terms, zone: Text, crew_ids: List<Text> }

pub data Schedule { monday: Date, days: List<Day>, pattern: Pattern? }

pub fn found(db: State, date: Date) -> Night {
  db.nights.get(date) else fail calls.not_found("No night is planned for {name(date)}.")
}

pub fn shown(date: Date, night: Night, now: Moment) -> ShownNight {
  clocks = wall_clock.of(night)
  ShownNight {
    date,
    terms: Terms {
      starts: wall_clock.reading_at(clocks, night.starts),
      ends: wall_clock.reading_at(clocks, night.ends),
      guarantee: night.guarantee,
    },
    length: minutes.between(night.starts, night.ends),
    zone: night.zone,
    phase: night.phase(now),
    is_fixed: night.is_fixed(now),
  }
}

fn latest(db: State) -> (Date, Night)? { db.nights.all().reversed().limit(1).to_list().first() }

// Each night has its own time zone, so "today" can't say which are over or have begun. These two
// allow for any zone, as `overlaps.is_workable` does.
pub fn earliest_unfinished_date(now: Moment) -> Date { time.date(now - (24h + 26h + 14h)) }
fn latest_begun_date(now: Moment) -> Date { time.date(now + 26h) }

// The night that's under way, or else the next to begin.
pub fn current_or_next(db: State, now: Moment) -> (Date, Night)? {
  db.nights.all()
    .from(earliest_unfinished_date(now))
    .to_list()
    .filter(((_, night)) => night.phase(now) is not :over)
    .min_by(((_, night)) => night.starts)
}

// The date that the hub is working on, by the clocks of its nearest night. After midnight that's
// still yesterday's, until its night ends.
pub fn working_date(db: State, now: Moment) -> Date {
  (date, night) = current_or_next(db, now) else latest(db) else return time.date(now)
  if night.phase(now) is :under_way { date } else { wall_clock.of(night).to_local(now).date }
}

// The first and last dates of the last four weeks' nights. Some may not have begun.
pub fn recent_dates(db: State, now: Moment) -> (Date, Date) {
  (recent.first_date(working_date(db, now)), latest_begun_date(now))
}

// The dates from that Monday to its Sunday, or to the end of the calendar.
pub fn week_from(monday: Date) -> List<Date> {
  claim 1 <= result.size <= 7 and result[0] == monday
  claim every i, date in result { time.days_between(monday, date) == i }
  claim every date: Date {
    result.has(date) == (0 <= time.days_between(monday, date) <= 6)
  }

  monday.through(monday.plus_days(6) else Date { year: 9999, month: 12, day: 31 })
}

export query schedule(staff: Staff, db: State, now: Now, week: Date?) -> Schedule {
  today = working_date(db, now)
  Schedule {
    monday: (week else today).monday(),
    days: week_from((week else today).monday()).map(date => Day {
      date,
      night: db.nights.get(date).map(night => shown(date, night, now)),
      crew_size: access.crew(db, staff, date).size,
      is_past: date < today,
      // Its zone hasn't been chosen yet, and the last one's date ends 12 hours after UTC's.
      may_plan: not db.nights.has(date) and now < date.start_of_day() + 24h + 12h + 14h,
    }),
    pattern: latest(db).map(((date, night)) => Pattern {
      terms: shown(date, night, now).terms,
      zone: night.zone,
      crew_ids: access.crew(db, staff, date).map(((id, _)) => id),
    }),
  }
}

export query zones(_: Staff, search: Text) -> List<Text> {
  var names = tzdata.names()
    .filter(name => text_search.contains(name.replace("_", " "), search.replace("_", " ")))
  names.truncate(20)
  names
}

// Those of the dates whose nights would be fixed as soon as they were planned.
export query fixed_at_once(
  _: Staff,
  now: Now,
  dates: List<Date>,
  starts: TimeOfDay?,
  typed_zone: Text,
) -> List<Date> {
  // The form may not be filled in yet, and takes a zone's name in any case.
  wanted = typed_zone.trim().replace(" ", "_")
  time_zone = tzdata.names().first_where(it => it.equals_no_case_ascii(wanted)) else return []
  (some(reading), some(clocks)) = (starts, tzdata.load(time_zone)) else return []
  dates.filter(date => state.fixed_from(wall_clock.moments_on(clocks, date, reading)[0]) <= now)
}

export mutation plan(
  _: Staff,
  edit db: State,
  edit tx: Tx,
  dates: List<Date>,
  terms: Terms,
  time_zone: Text,
  crew_ids: List<Text>,
) {
  if dates.is_empty() {
    fail calls.invalid("Tick at least one night.", field: "dates")
  }

  for date in dates {
    invariant if overlaps.all_is_apart(old db) { overlaps.all_is_apart(db) }
    invariant crews.has_only_new_shifts(old db, db)
    invariant every planned: Date {
      if (old db).nights.row(planned) is some(night) { db.nights.row(planned) == night }
    }

    if db.nights.has(date) { fail calls.invalid("{name(date)} has been planned already.") }
    db.nights.insert(date, checked_night(db, tx.now, date, terms, time_zone))
    crews.put_on(edit db, tx, date, crew_ids)
  }
}

export mutation change(
  _: Staff,
  edit db: State,
  now: Now,
  date: Date,
  terms: Edit<Terms>,
) -> Terms {
  saved = changeable(db, now, date)
  changed = checked_night(db, now, date, terms.over(shown(date, saved, now).terms), saved.zone)
  if changed.is_fixed(now) {
    fail calls.invalid("The new start has to be more than 4 hours away.")
  }

  db.nights.put(date, changed)
  shown(date, changed, now).terms
}

export mutation cancel(_: Staff, edit db: State, now: Now, seen: Seen<ShownNight>) {
  date = seen.value.date
  seen.check_unchanged(shown(date, changeable(db, now, date), now))
  db.remove_crew(date)
  db.nights.remove(date)
}

fn changeable(db: State, now: Moment, date: Date) -> Night {
  night = found(db, date)

  // A sheet shows that it has begun, even if the server's clock has since been put back.
  if night.phase(now) is not :upcoming or db.sheets.count_under(date) > 0 {
    fail calls.invalid("This night has begun, so its hours and its guarantee stand.")
  }

  check_not_fixed(night, now)
  night
}

pub fn check_not_fixed(night: Night, now: Moment) {
  if night.is_fixed(now) {
    fail calls.invalid("This night is fixed, as each is from 4 hours before it starts.")
  }
}

// Works out when the night starts and ends, and refuses one that can't be worked.
fn checked_night(db: State, now: Moment, date: Date, terms: Terms, time_zone: Str) -> Night {
  claim if succeeds { overlaps.is_workable(result, date) }
  claim if succeeds {
    every other_date in overlaps.dates_around(date) {
      if other_date != date and db.nights.row(other_date) is some(other) {
        result.ends <= other.starts or other.ends <= result.starts
      }
    }
  }

  clocks = tzdata.load(time_zone)
    else fail calls.invalid("Choose a time zone from the list.", field: "time_zone")
  if time.days_between(time.date(now), date) > 366 {
    fail calls.invalid("A night can be planned up to a year ahead.")
  }

  starts = wall_clock.moments_on(clocks, date, terms.starts)[0]
  if (starts - date.at(terms.starts)).abs() > 26h { panic("no time zone is that far from UTC") }
  ends = wall_clock.moments_around(clocks, clocks.to_local(starts).date, terms.ends)
      .first_where(moment => moment > starts)
    else panic("the next day has a later one")
  if ends <= now { fail calls.invalid("{name(date)} would be over already.") }

  length = minutes.between(starts, ends)
  if ends - starts > 1m * minutes.longest_night {
    fail calls.invalid("A night can last up to 14 hours.")
  }

  if terms.guarantee > length {
    fail calls.invalid(
      "The guarantee can't be longer than the night, which is {minutes.text(length)}."
    )
  }

  for other_date in overlaps.dates_around(date) {
    if other_date == date { continue }
    if db.nights.get(other_date) is some(other) and other.starts < ends and starts < other.ends {
      fail calls.invalid("{name(date)} would overlap {name(other_date)}.")
    }
  }

  Night { zone: time_zone, starts, ends, guarantee: terms.guarantee }
}

// Names a night in a refusal, as in "Mon, Mar 1".
pub fn name(date: Date) -> Text { zone.format("%a, %b %-d", date.start_of_day()) }
