// Turns the clock times that a sorter enters into moments, and back again.
import calls
import time { Date, TimeOfDay }
import ../share/minutes
import ./overlaps
import ./state { Night, Note, Shift, Times }
import ./wall_clock

pub data Entry { starts: TimeOfDay, ends: TimeOfDay, chose_to_leave: Bool = false, note: Note = "" }

pub fn of(night: Night, times: Times) -> Entry {
  clocks = wall_clock.of(night)
  Entry {
    starts: wall_clock.reading_at(clocks, times.starts),
    ends: wall_clock.reading_at(clocks, times.ends),
    chose_to_leave: times.chose_to_leave,
    note: times.note,
  }
}

// When the supervisor would expect them to have finished.
pub fn expected_end(night: Night, shift: Shift) -> Moment { shift.exit?.at else night.ends }

// What the form starts with.
pub fn suggested(night: Night, shift: Shift) -> Entry {
  of(night, Times { starts: night.starts, ends: expected_end(night, shift) })
}

// A clock time doesn't say which day it was on, but only one day's can belong to the night. In the
// hour that's repeated when the clocks go back, it's taken to be the one nearer to what's expected.
pub fn to_times(entry: Entry, date: Date, night: Night, shift: Shift, now: Moment) -> Times {
  claim if succeeds { overlaps.belong_to(result, night) and result.ends <= now }

  // Nobody gives up the guarantee by a box that they didn't tick.
  claim if succeeds and result.chose_to_leave { entry.chose_to_leave }

  clocks = wall_clock.of(night)
  starts = wall_clock.moments_around(clocks, date, entry.starts)
      .filter(moment => night.starts - 4h <= moment < night.ends)
      .min_by(moment => distance(moment, night.starts))
    else fail calls.invalid("Start during the shift, or up to 4 hours before it.", field: "starts")
  ends = wall_clock.moments_around(clocks, clocks.to_local(starts).date, entry.ends)
      .filter(moment => starts <= moment <= starts + 1m * minutes.longest_sheet)
      .min_by(moment => distance(moment, expected_end(night, shift)))
    else fail calls.invalid("Finish after you started, and within 16 hours.", field: "ends")
  if ends > now {
    fail calls.invalid("That finish time hasn't come yet.", field: "ends")
  }

  // The supervisor's record says why someone left, if there is one.
  chose_to_leave = entry.chose_to_leave and shift.exit is none and ends < night.ends
  Times { starts, ends, chose_to_leave, note: entry.note }
}

fn distance(one: Moment, other: Moment) -> Int { (one - other).ms().abs() }
