// A sorter corrects a sheet that has been accepted.
import calls { Edit, Seen }
import time { Date }
import server/backend { Now, User }
import server/private_rows { Private }
import ./access
import ./entries
import ./entries { Entry }
import ./history
import ./nights
import ./overlaps
import ./recent
import ./state { Correction, ShiftKey, State, Times }
import ./statements
import ./statements { ShownSheet, Statement }
import ./time_checks

// The sorter's shifts that have a request, or a correction that's waiting or was declined in the
// last four weeks. Oldest first.
export query current(user: User, db: State, now: Now) -> List<Statement> {
  access.own_shifts(db, user)
    .map(((date, _)) => (date, Text(user.id)))
    .filter(key => is_current(db, user, now, key))
    .map(key => statements.of(db, user, now, key))
}

fn is_current(db: State, user: User, now: Moment, key: ShiftKey) -> Bool {
  correction = access.correction(db, user, key) else return false
  if correction is not :declined(_) { return true }
  declining = history.latest_word_on_correction(access.history(db, user, key))
    else panic("every decline is in its shift's history")
  recent.includes(declining.at, now)
}

// What the form starts with, or none if the sheet hasn't been accepted. The accepted sheet's note
// is left out, since it doesn't say why that's being corrected.
pub fn current_entry(db: State, user: User, date: Date) -> Entry? {
  key = (date, user.id)
  sheet = try access.sheet(db, user, key)
  if not sheet.is_accepted() { return none }
  if access.waiting_correction(db, user, key) is some(times) {
    return form_for(db, user, date, times)
  }

  Entry { ..form_for(db, user, date, sheet.times), note: "" }
}

// If they didn't work, there are still times to start from, in case they untick that.
fn form_for(db: State, user: User, date: Date, times: Times) -> Entry {
  night = nights.found(db, date)
  if not times.did_not_work { return entries.of(night, times) }
  suggested = entries.suggested(night, access.own_shift(db, user, date))
  Entry { ..suggested, note: times.note, did_not_work: true }
}

// This also changes a correction that's waiting.
export mutation hand_in(
  user: User,
  edit db: State,
  now: Now,
  date: Date,
  entry: Edit<Entry>,
) -> Entry {
  on_the_form = current_entry(db, user, date)
    else fail calls.not_found("A sheet that hasn't been accepted needs no correction.")
  check_history_has_room(db, user, date)

  times = time_checks.checked_times(db, user, now, date, entry.over(on_the_form))
  if times.note.is_blank() {
    fail calls.invalid("Say why you're correcting it.", field: "note")
  }

  db.corrections.put((date, user.id), Private(user.id, Correction.waiting(times)))
  proof overlaps.a_clear_sheet_is_apart(old db, db, (date, user.id), times)
  form_for(db, user, date, times)
}

export mutation take_back(user: User, edit db: State, date: Date, seen: Seen<ShownSheet>) {
  key = (date, user.id)
  times = access.waiting_correction(db, user, key)
    else fail calls.not_found("That correction is no longer waiting.")
  check_history_has_room(db, user, date)

  seen.check_unchanged(statements.corrected_sheet(db, user, key, times))
  db.corrections.remove(key)
}

// There's always room for the answer to a request.
fn check_history_has_room(db: State, user: User, date: Date) {
  key = (date, user.id)
  if history.is_full(db, key) and access.correction(db, user, key) is not some(:requested(_)) {
    fail calls.invalid(
      "This shift has been changed too many times. A supervisor has to ask you for another correction."
    )
  }
}
