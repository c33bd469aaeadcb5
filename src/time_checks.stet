// What a sorter's times have to pass, whether they're for a first sheet, a correction or a preview.
import calls
import time { Date }
import server/backend { User }
import ./access
import ./entries
import ./entries { Entry }
import ./nights
import ./overlaps
import ./settled
import ./state { Note, State, Times }

pub fn checked_times(db: State, user: User, now: Moment, date: Date, entry: Entry) -> Times {
  spec key = (date, user.id)
  claim if succeeds { result.ends <= now }
  claim if succeeds and not result.did_not_work { overlaps.fits(db, key, result) }
  claim if succeeds and result.did_not_work {
    settled.accepted_pay(db, key) is not none and db.shift_at(key)?.exit?.kind != :sent_home
  }

  (night, shift) = (nights.found(db, date), access.own_shift(db, user, date))
  if entry.did_not_work { return no_times(db, user, now, date, entry.note) }
  times = entries.to_times(entry, date, night, shift, now)
  if overlaps_another(db, user, date, times) {
    fail calls.invalid("Those times overlap another of your sheets.")
  }

  times
}

// What's saved for a night that the sorter says they didn't work. Only a correction may say so.
fn no_times(db: State, user: User, now: Moment, date: Date, note: Note) -> Times {
  starts = nights.found(db, date).starts
  if access.sheet(db, user, (date, user.id))?.is_accepted() != true or now < starts {
    fail calls.invalid("If you didn't work that night, ask to be marked absent.")
  }

  if access.own_shift(db, user, date).exit?.kind == :sent_home {
    fail calls.invalid(
      "You were sent home, so you keep the guarantee. If you did no work, finish when you started.",
      field: "did_not_work",
    )
  }

  Times { starts, ends: starts, note, did_not_work: true }
}

fn overlaps_another(db: State, user: User, date: Date, times: Times) -> Bool {
  claim result != overlaps.is_clear(db, (date, user.id), times)

  for other_date in overlaps.dates_around(date) {
    if other_date == date { continue }
    key = (other_date, user.id)
    if overlap(times, access.sheet(db, user, key)?.times)
        or overlap(times, access.waiting_correction(db, user, key)) {
      return true
    }
  }

  false
}

fn overlap(times: Times, other: Times?) -> Bool {
  other is some(taken)
    and not taken.did_not_work
    and taken.starts < times.ends
    and times.starts < taken.ends
}
