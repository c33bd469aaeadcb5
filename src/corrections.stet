// A sorter corrects a sheet that has been accepted.
import calls { Edit, Seen }
import time { Date }
import server/backend { Now, User }
import server/private_rows { Private }
import ./access
import ./entries
import ./entries { Entry }
import ./history
import ./nights
import ./overlaps
import ./sheets
import ./state { Correction, State }
import ./statements
import ./statements { ShownSheet }

// What the form starts with, or none if the sheet hasn't been accepted. The accepted sheet's note
// is left out, since it doesn't say why that's being corrected.
pub fn current_entry(db: State, user: User, date: Date) -> Entry? {
  key = (date, user.id)
  night = nights.found(db, date)
  sheet = try access.sheet(db, user, key)
  if not sheet.is_accepted() { return none }
  if access.waiting_correction(db, user, key) is some(times) { return entries.of(night, times) }
  Entry { ..entries.of(night, sheet.times), note: "" }
}

// This also changes a correction that's waiting.
export mutation hand_in(
  user: User,
  edit db: State,
  now: Now,
  date: Date,
  entry: Edit<Entry>,
) -> Entry {
  on_the_form = current_entry(db, user, date)
    else fail calls.invalid("That sheet hasn't been accepted, so it needs no correction.")
  check_history_has_room(db, user, date)

  times = sheets.checked_times(db, user, now, date, entry.over(on_the_form))
  if times.note.is_blank() {
    fail calls.invalid("Say why you're correcting it.", field: "note")
  }

  db.corrections.put((date, user.id), Private(user.id, Correction.waiting(times)))
  proof overlaps.a_clear_sheet_is_apart(old db, db, (date, user.id), times)
  entries.of(nights.found(db, date), times)
}

export mutation take_back(user: User, edit db: State, date: Date, seen: Seen<ShownSheet>) {
  key = (date, user.id)
  times = access.waiting_correction(db, user, key)
    else fail calls.not_found("That correction is no longer waiting.")
  check_history_has_room(db, user, date)

  seen.check_unchanged(statements.corrected_sheet(db, user, key, times))
  db.corrections.remove(key)
}

fn check_history_has_room(db: State, user: User, date: Date) {
  if history.is_full(db, (date, user.id)) {
    fail calls.invalid("This shift has been changed too many times.")
  }
}
