// Who did what to a shift, and when, for the day that someone disputes it.
import time { Date, TimeOfDay }
import server/backend { User }
import server/private_rows { Private }
import server/saved_state { Tx }
import ./access
import ./account
import ./entries
import ./entries { Entry }
import ./nights
import ./rules
import ./state { Correction, Event, Happening, Night, Reason, Sheet, Shift, ShiftKey, State }
import ./wall_clock

// ## Recording
// Events are worked out from the rows that a change has edited, so no mutation can leave one out.

pub fn record(before: State, edit after: State, edit tx: Tx) {
  claim every key: (Date, Text, Text) {
    if (old after).history.row(key) is some(row) { identical(after.history.row(key), some(row)) }
  }

  claim identical(tx.members, (old tx).members)

  var found = List<(ShiftKey, Happening)>()
  _ = after.all_shifts().all_changes(before.all_shifts(), (key, old_shift, new_shift) => {
    found.push((key, change_of_shift(old_shift, new_shift)))
    true
  })

  _ = after.sheets.all_changes(before.sheets, (key, old_row, new_row) => {
    // An accepted sheet only changes with its correction, which has the entry for both.
    if rules.opened(old_row)?.is_accepted() != true {
      found.push((key, change_of_sheet(rules.opened(new_row))))
    }

    true
  })

  _ = after.corrections.all_changes(before.corrections, (key, old_row, new_row) => {
    is_own = key.1 == tx.user_id
    found.push((key, change_of_correction(rules.opened(old_row), rules.opened(new_row), is_own)))
    true
  })

  for ((date, sorter_id), what) in found {
    invariant every key: (Date, Text, Text) {
      if (old after).history.row(key) is some(row) { identical(after.history.row(key), some(row)) }
    }

    invariant identical(tx.members, (old tx).members)

    event = Event { what, at: tx.now, by_id: tx.user_id, by_name: after.names.get(tx.user_id) }
    after.history.insert((date, sorter_id, tx.new_id()), Private(sorter_id, event))
  }
}

// Entries are kept for good, so from here on its sorter can't keep adding to them.
pub fn is_full(db: State, key: ShiftKey) -> Bool { db.history.count_under(key) >= 100 }

fn change_of_shift(old_shift: Shift?, new_shift: Shift?) -> Happening {
  was = old_shift else return :put_on_crew
  shift = new_shift else return :taken_off_crew
  if shift.exit is some(exit) { return :left(exit.kind) }
  if was.exit is not none {
    return if was.is_volunteer() and not shift.is_volunteer() {
      :tick_cleared
    } else {
      :exit_undone
    }
  }

  if shift.is_volunteer() { :volunteered } else { :withdrew }
}

fn change_of_sheet(new_sheet: Sheet?) -> Happening {
  sheet = new_sheet else return :taken_back
  match sheet.status {
    :handed_in => :handed_in(sheet.times)
    :returned(reason) => :returned(reason)
    :accepted(_) => :accepted
  }
}

fn change_of_correction(
  old_correction: Correction?,
  new_correction: Correction?,
  is_own: Bool,
) -> Happening {
  match new_correction {
    some(:requested(reason)) => :correction_requested(reason)
    some(:waiting(times)) => :correction_handed_in(times)
    some(:declined(reason)) => :correction_declined(reason)
    none if old_correction is some(:requested(_)) => :request_dropped
    none => if is_own { :correction_taken_back } else { :correction_accepted }
  }
}

// ## What a shift's events say
// Each of these takes them oldest first.

pub fn is_sent_home_since_tick(events: [Event]) -> Bool {
  events.last_where(event => event.what is :volunteered | :left(:sent_home))?.what
    == :left(:sent_home)
}

// An undo cleared their tick, and they haven't ticked since.
pub fn is_tick_cleared(events: [Event]) -> Bool {
  events.last_where(event => event.what is :volunteered | :tick_cleared)?.what == :tick_cleared
}

pub fn latest_return(events: [Event]) -> Reason? {
  :returned(reason) = (try events.last_where(event => event.what is :returned(_))).what else never
  reason
}

// The latest acceptance, of the sheet or of a correction.
pub fn accepted_at(events: [Event]) -> Moment? {
  events.last_where(event => event.what is :accepted | :correction_accepted)?.at
}

// The last that a supervisor said about correcting the sheet as it's now accepted.
pub fn latest_word_on_correction(events: [Event]) -> Event? {
  latest = try events.last_where(event => {
    event.what is :correction_requested(_) | :correction_declined(_) | :correction_accepted
  })

  if latest.what is :correction_accepted { none } else { latest }
}

// ## Reading

// `entry` has the times that were handed in, and `remark` is a note or a reason.
pub data ShownEvent {
  date: Date,
  time: TimeOfDay,
  text: Text,
  entry: Entry? = none,
  remark: Text = "",
}

// Oldest first. `sorter_id` is none for the caller's own shift.
export query of_shift(user: User, db: State, date: Date, sorter_id: Text?) -> List<ShownEvent> {
  events = access.history(db, user, (date, sorter_id else user.id))
  night = nights.found(db, date)
  events.map(event => shown(night, event, account.name_on_record(db, event.by_id, event.by_name)))
}

fn shown(night: Night, event: Event, name: Str) -> ShownEvent {
  local = wall_clock.of(night).to_local(event.at)
  plain = ShownEvent { date: local.date, time: local.time, text: describe(event.what, name) }
  match event.what {
    :handed_in(times) | :correction_handed_in(times) => ShownEvent {
      ..plain,
      entry: if times.did_not_work { none } else { entries.of(night, times) },
      remark: times.note,
    }
    :returned(reason) | :correction_requested(reason) | :correction_declined(reason) => ShownEvent {
      ..plain,
      remark: reason,
    }
    else => plain
  }
}

fn describe(what: Happening, name: Str) -> Text {
  match what {
    :put_on_crew => "Put on the crew by {name}"
    :taken_off_crew => "Taken off the crew by {name}"
    :volunteered => "{name} volunteered to leave early"
    :withdrew => "{name} withdrew"
    :left(:released) => "Released by {name}"
    :left(:sent_home) => "Sent home by {name}"
    :left(:absent) => "Marked absent by {name}"
    :exit_undone => "Undone by {name}"
    :tick_cleared => "Undone by {name}. The tick was cleared, as it was made before being sent home"
    :handed_in(times) => if times.chose_to_leave {
      "{name} chose to leave, and handed in"
    } else {
      "{name} handed in"
    }
    :taken_back => "{name} took the sheet back"
    :returned(_) => "Returned by {name}"
    :accepted => "Accepted by {name}"
    :correction_requested(_) => "{name} asked for a correction"
    :request_dropped => "{name} dropped the request"
    :correction_handed_in(times) if times.did_not_work =>
      "{name} handed in a correction, saying that they didn't work"
    :correction_handed_in(times) => if times.chose_to_leave {
      "{name} chose to leave, and handed in a correction"
    } else {
      "{name} handed in a correction"
    }
    :correction_taken_back => "{name} took the correction back"
    :correction_declined(_) => "Correction declined by {name}"
    :correction_accepted => "Correction accepted by {name}"
  }
}
