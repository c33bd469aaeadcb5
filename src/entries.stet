// Turns the clock times that a sorter enters into moments, and back again.
import calls
import time { Date, TimeOfDay }
import zone { Zone }
import ../share/minutes
import ./overlaps
import ./state { Night, Note, Shift, Times }
import ./wall_clock
import ./wall_clock { Pass }

// A pass only matters for a time that the clocks show twice.
pub data Entry {
  starts: TimeOfDay,
  starts_pass: Pass? = none,
  ends: TimeOfDay,
  ends_pass: Pass? = none,
  chose_to_leave: Bool = false,
  note: Note = "",
  did_not_work: Bool = false,
}

pub fn of(night: Night, times: Times) -> Entry {
  clocks = wall_clock.of(night)
  Entry {
    starts: wall_clock.reading_at(clocks, times.starts),
    starts_pass: wall_clock.pass_at(clocks, times.starts),
    ends: wall_clock.reading_at(clocks, times.ends),
    ends_pass: wall_clock.pass_at(clocks, times.ends),
    chose_to_leave: times.chose_to_leave,
    note: times.note,
    did_not_work: times.did_not_work,
  }
}

// When the supervisor would expect them to have finished.
pub fn expected_end(night: Night, shift: Shift) -> Moment { shift.exit?.at else night.ends }

// What the form starts with.
pub fn suggested(night: Night, shift: Shift) -> Entry {
  of(night, Times { starts: night.starts, ends: expected_end(night, shift) })
}

// Whether a sheet for this night might need a pass. The clocks go back by up to two hours.
pub fn may_need_pass(night: Night) -> Bool {
  clocks = wall_clock.of(night)
  (earliest, latest) = (night.starts - 4h, night.ends + 1m * minutes.longest_sheet)
  clocks.offset_at(latest + 2h).seconds < clocks.offset_at(earliest - 2h).seconds
}

// A clock time doesn't say which day it was on, but only one day's can belong to the night.
pub fn to_times(entry: Entry, date: Date, night: Night, shift: Shift, now: Moment) -> Times {
  claim if succeeds { overlaps.belong_to(result, night) and result.ends <= now }

  // Nobody gives up the guarantee by a box that they didn't tick.
  claim if succeeds and result.chose_to_leave { entry.chose_to_leave }

  clocks = wall_clock.of(night)
  possible_starts = wall_clock.moments_around(clocks, date, entry.starts)
    .filter(moment => night.starts - 4h <= moment < night.ends)
  starts = meant(clocks, possible_starts, entry.starts_pass, field: "starts_pass")
    else fail calls.invalid("Start during the shift, or up to 4 hours before it.", field: "starts")
  possible_ends = wall_clock.moments_around(clocks, clocks.to_local(starts).date, entry.ends)
    .filter(moment => starts <= moment <= starts + 1m * minutes.longest_sheet)
  ends = meant(clocks, possible_ends, entry.ends_pass, field: "ends_pass")
    else fail calls.invalid("Finish after you started, and within 16 hours.", field: "ends")
  if ends > now {
    fail calls.invalid("That finish time hasn't come yet.", field: "ends")
  }

  // The supervisor's record says why someone left, if there is one.
  chose_to_leave = entry.chose_to_leave and shift.exit is none and ends < night.ends
  Times { starts, ends, chose_to_leave, note: entry.note }
}

// An hour's pay can turn on which pass it was, so that's never guessed.
fn meant(clocks: Zone, moments: [Moment], pass: Pass?, field: Str) -> Moment? {
  claim if succeeds and result is some(moment) { moments.has(moment) }

  for moment in moments {
    its_pass = wall_clock.pass_at(clocks, moment) else return moment
    if pass is none {
      fail calls.invalid("The clocks show that time twice. Say which you mean.", field: field)
    }

    if pass == its_pass { return moment }
  }

  none
}
