// A sorter's own shifts, and ticking the ones that they'd like to leave early.
import calls
import time { Date }
import server/backend { Now, User }
import ./access
import ./exits
import ./exits { ShownExit }
import ./history
import ./nights
import ./nights { ShownNight }
import ./recent
import ./state { Night, Shift, State }

pub data Place { position: Int, volunteers: Int }

pub data OwnShift {
  key date: Date,
  night: ShownNight,
  is_volunteer: Bool,
  is_tick_cleared: Bool,
  has_sheet: Bool,
  place: Place?,
  exit: ShownExit?,
}

// The shifts that haven't ended, soonest first.
export query ahead(user: User, db: State, now: Now) -> List<OwnShift> {
  access.own_shifts(db, user, since: nights.earliest_unfinished_date(now))
    .sorted_by(((date, _)) => nights.found(db, date).starts)
    .map(((date, shift)) => own_shift(db, user, now, date, shift))
    .filter(shift => shift.night.phase is not :over)
}

fn own_shift(db: State, user: User, now: Moment, date: Date, shift: Shift) -> OwnShift {
  night = nights.found(db, date)
  OwnShift {
    date,
    night: nights.shown(date, night, now),
    is_volunteer: shift.is_volunteer(),
    is_tick_cleared: night.phase(now) is :under_way
      and history.is_tick_cleared(access.history(db, user, (date, user.id))),
    has_sheet: db.sheets.has((date, user.id)),
    place: if shift.is_volunteer() { place_of(db, user, date) } else { none },
    exit: shift.exit.map(exit => exits.shown(night, exit)),
  }
}

fn place_of(db: State, user: User, date: Date) -> Place? {
  (position, volunteers) = try access.place_in_line(db, user, date)
  Place { position, volunteers }
}

// The nights that they've been marked absent from in the last four weeks, however old. Oldest
// first.
export query absences(user: User, db: State, now: Now) -> List<Date> {
  access.own_shifts(db, user)
    .filter(
      ((_, shift)) => shift.exit is some(exit)
        and exit.kind is :absent
        and recent.includes(exit.at, now)
    )
    .map(((date, _)) => date)
}

fn tick_refusal(db: State, user: User, now: Moment, date: Date) -> Text? {
  if access.own_shift(db, user, date).exit is some(exit) {
    return "You've already been {exit.kind.words()}."
  }

  if db.sheets.has((date, user.id)) { return "You've handed in your sheet." }
  if nights.found(db, date).phase(now) is :over { return "That night is over." }
  none
}

// There's no parameter for whose shift it is, since it can only be the caller's.
export mutation set_volunteer(
  user: User,
  edit db: State,
  now: Now,
  date: Date,
  is_volunteer: Bool,
) {
  // Someone who is told that they've unticked really has, and so can't be released.
  claim if succeeds { db.shift_at((date, user.id))?.is_volunteer() == is_volunteer }

  shift = access.own_shift(db, user, date)
  if is_volunteer == shift.is_volunteer() { return }
  if tick_refusal(db, user, now, date) is some(reason) { fail calls.invalid(reason) }
  if is_volunteer and history.is_full(db, (date, user.id)) {
    fail calls.invalid("This shift has been changed too many times to tick it again.")
  }

  volunteered_at: Moment? = if is_volunteer { now } else { none }
  db.put_shift((date, user.id), Shift { ..shift, volunteered_at })
}
