// Converts between moments and what the hub's clocks show.
import time { Date, TimeOfDay }
import tzdata
import zone { LocalTime, Zone }
import ./state { Night }

pub fn of(night: Night) -> Zone {
  tzdata.load(night.zone) else panic("a night is only saved with a known zone")
}

// Lists the moments at which the clocks show `reading`, from the day before `date` to the day
// after. When the clocks go back, they show some readings twice, and when they go forward, they
// skip some.
pub fn moments_around(clocks: Zone, date: Date, reading: TimeOfDay) -> List<Moment> {
  days = [-1, 0, 1].filter_map(offset => date.plus_days(offset))
  days.flat_map(day => moments_on(clocks, day, reading))
}

// Seconds are dropped, since time is paid by the minute.
pub fn moments_on(clocks: Zone, date: Date, reading: TimeOfDay) -> List<Moment> {
  to_the_minute = TimeOfDay { ..reading, second: 0, ms: 0 }
  match clocks.to_moment(LocalTime { date, time: to_the_minute }) {
    :unique(moment) => [moment]
    :ambiguous(first, second) => [first, second]
    :skipped(_, later) => [later]
  }
}

pub fn reading_at(clocks: Zone, moment: Moment) -> TimeOfDay {
  TimeOfDay { ..clocks.to_local(moment).time, second: 0, ms: 0 }
}

// Tells apart the two moments at which the clocks show one reading, before and after they go back.
pub type Pass = first | second

// Returns none if the clocks only show that moment's reading once.
pub fn pass_at(clocks: Zone, moment: Moment) -> Pass? {
  :ambiguous(_, second) = clocks.to_moment(clocks.to_local(moment)) else return none
  if moment < second { :first } else { :second }
}
