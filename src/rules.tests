// These tests break each rule on purpose. The mutations never do, so nothing else would notice if a
// rule were weakened or removed.
import server/members
import server/saved_state
import ./helpers { clock, march }
import ./state { database, Correction, Event, Exit, ExitKind, Run, Status }

// Monday's night runs from 16:00 to 22:00, with four hours guaranteed.
fn at(time: Str) -> Moment { march(1).at(clock(time)) }

fn monday_night(guarantee: Int = 240) -> Night {
  Night { zone: "UTC", starts: at("16:00"), ends: at("22:00"), guarantee }
}

// Monday's night, that much later.
fn moved(later: Duration) -> Night {
  Night { ..monday_night(), starts: at("16:00") + later, ends: at("22:00") + later }
}

const anns = (march(1), Text("ann"))

fn planned() -> State { with_shift(Shift {}) }

fn with_shift(shift: Shift) -> State {
  var db = State()
  db.nights.insert(march(1), monday_night())
  db.put_shift(anns, shift)
  db
}

// Returns the name of the rule that this edit breaks, or "". Sue is a supervisor, and the others
// are sorters.
fn broken(before: State, user_id: Str, time: Str, make_edit: fn(edit State), day: Int = 1) -> Text {
  role = if user_id == "sue" { Role.supervisor } else { Role.sorter }
  var after = copy before
  var tx = saved_state.fake_tx(user_id, march(day).at(clock(time)), role.rank())
  make_edit(edit after)
  saved_state.run_rules(before, after, edit tx)
  tx.broken_rule?.text() else ""
}

test "a sorter never changes a name" {
  (rule, sorter) = ("a sorter never changes a name", each("ann", "bo"))
  expect broken(planned(), sorter, "12:00", db => db.names.put("ann", "Ann")) == rule

  var named = planned()
  named.names.put("ann", "Ann")
  expect broken(named, sorter, "12:00", db => db.names.put("ann", "Anna")) == rule
  expect broken(named, sorter, "12:00", db => db.names.remove("ann")) == rule
}

const others_names = "a supervisor who isn't an admin only changes a sorter's name, or their own"

test "a supervisor who isn't an admin only changes a sorter's name, or their own" {
  (role, their_role, is_allowed) = each<(Role, Role, Bool)>(
    (:supervisor, :sorter, true),
    (:supervisor, :supervisor, false),
    (:supervisor, :admin, false),
    (:admin, :supervisor, true),
    (:admin, :admin, true),
  )

  var tx = saved_state.fake_tx("sue", at("12:00"), role.rank())
  id = members.add_account(edit tx, "bo@example.com", members.no_password(), database).id
  members.set_role(edit tx, id, their_role.rank(), members.allowed_by_app(), database)

  var before = State(), after = State()
  if each(true, false) { before.names.put(id, "Bo") }
  after.names.put(id, "Bob")
  saved_state.run_rules(before, after, edit tx)
  expect (tx.broken_rule?.text() else "") == if is_allowed { "" } else { others_names }
}

test "a supervisor changes their own name, and only removes one that has no account" {
  var named = State()
  for id in ["sue", "gone"] { named.names.put(id, "Old") }
  expect broken(named, "sue", "12:00", db => db.names.put("sue", "New")) == ""
  expect broken(named, "sue", "12:00", db => db.names.remove("gone")) == ""
  expect broken(named, "sue", "12:00", db => db.names.put("gone", "New")) == others_names
}

// Keeps that name for Ann's earlier records.
fn upgrade(edit db: State, name: Str) {
  db.names_at_upgrade.put("ann", name)
  db.is_upgraded = true
}

test "the names for earlier records are those at the upgrade, and never change" {
  rule = "the names for earlier records are those at the upgrade, and never change"
  var db = State()
  db.names.put("ann", "Ann")
  expect broken(db, "", "12:00", after => upgrade(edit after, "Ann")) == ""
  expect broken(db, "", "12:00", after => upgrade(edit after, "Anna")) == rule
  expect broken(db, "", "12:00", after => after.names_at_upgrade.put("ann", "Ann")) == rule

  upgrade(edit db, "Ann")
  db.names.put("ann", "Anna")
  expect broken(db, "sue", "12:00", after => upgrade(edit after, "Anna")) == rule
  expect broken(db, "sue", "12:00", after => after.names_at_upgrade.remove("ann")) == rule
  expect broken(db, "sue", "12:00", after => { after.is_upgraded = false }) == rule
}

test "only a supervisor plans a night" {
  expect broken(planned(), "sue", "12:00", db => db.nights.put(march(2), moved(24h))) == ""
  expect broken(
    planned(),
    "ann",
    "12:00",
    db => db.nights.put(march(each(1, 2)), monday_night(300)),
  ) == "only a supervisor plans a night"
}

test "from 4 hours before it starts, a night never changes" {
  (rule, late) =
    ("from 4 hours before it starts, a night never changes", each("12:00", "16:00", "23:00"))
  changed = each(monday_night(0), moved(12h))
  expect broken(planned(), "sue", "11:59", db => db.nights.put(march(1), changed)) == ""
  expect broken(planned(), "sue", late, db => db.nights.put(march(1), changed)) == rule
  expect broken(planned(), "sue", late, db => db.nights.remove(march(1))) == rule
}

test "a night that's changed starts over 4 hours later" {
  too_soon = moved(each(-2h, -7h))
  expect broken(planned(), "sue", "09:59", db => db.nights.put(march(1), moved(-2h))) == ""
  expect broken(planned(), "sue", "10:00", db => db.nights.put(march(1), too_soon))
    == "a night that's changed starts over 4 hours later"
  expect broken(State(), "sue", "10:00", db => db.nights.put(march(1), too_soon)) == ""
}

test "a night starts on its date, and lasts from its guarantee up to 14 hours" {
  longest = Night { ..monday_night(), ends: at("16:00") + 14h }
  fine = each(longest, monday_night(360))
  expect broken(planned(), "sue", "11:00", db => db.nights.put(march(1), fine)) == ""

  wrong = each(
    Night { ..longest, ends: longest.ends + 1m },
    Night { ..monday_night(0), ends: at("16:00") },
    monday_night(375),
    moved(48h),
    moved(-48h),
  )
  expect broken(State(), "sue", "11:00", db => db.nights.put(march(1), wrong))
    == "a night starts on its date, and lasts from its guarantee up to 14 hours"
}

test "nights don't overlap" {
  expect broken(planned(), "sue", "12:00", db => db.nights.put(march(2), moved(6h))) == ""
  expect broken(planned(), "sue", "12:00", db => db.nights.put(march(2), moved(6h - 1m)))
    == "nights don't overlap"
}

test "only a supervisor picks a crew, and nobody comes off one that has begun" {
  rule = "only a supervisor picks a crew, and nobody comes off one that has begun"
  expect broken(planned(), "sue", "17:00", db => db.put_shift((march(1), "bo"), Shift {})) == ""
  expect broken(planned(), "bo", "12:00", db => db.put_shift((march(1), "bo"), Shift {})) == rule
  expect broken(planned(), "sue", "15:59", db => db.remove_shift(anns)) == ""
  expect broken(planned(), "ann", "15:59", db => db.remove_shift(anns)) == rule
  expect broken(planned(), "sue", "16:00", db => db.remove_shift(anns)) == rule
}

test "from 4 hours before a night, only someone who is no longer a sorter comes off its crew" {
  (time, role, is_disabled, is_allowed) = each<(Str, Role, Bool, Bool)>(
    ("11:59", :sorter, false, true),
    ("12:00", :sorter, false, false),
    ("12:00", :sorter, true, true),
    ("12:00", :supervisor, false, true),
  )

  var tx = saved_state.fake_tx("sue", at(time), Role.supervisor.rank())
  id = members.add_account(edit tx, "bo@example.com", members.no_password(), database).id
  members.set_role(edit tx, id, role.rank(), members.allowed_by_app(), database)
  if is_disabled {
    members.disable(edit tx, id, members.allowed_by_app(), database)
  }

  var before = planned()
  before.put_shift((march(1), id), Shift {})
  saved_state.run_rules(before, planned(), edit tx)
  expect (tx.broken_rule?.text() else "")
    == if is_allowed {
      ""
    } else {
      "from 4 hours before a night, only someone who is no longer a sorter comes off its crew"
    }
}

test "an invitation is only recorded as withdrawn once its account is gone, and for good" {
  rule = "an invitation is only recorded as withdrawn once its account is gone, and for good"
  expect broken(planned(), "sue", "23:00", db => db.withdrawn.put("ann", ())) == ""

  var tx = saved_state.fake_tx("sue", at("23:00"), Role.supervisor.rank())
  id = members.add_account(edit tx, "bo@example.com", members.no_password(), database).id
  var withdrawn = State()
  withdrawn.withdrawn.put(id, ())
  saved_state.run_rules(State(), withdrawn, edit tx)
  expect tx.broken_rule?.text() == rule
  expect broken(withdrawn, "sue", "23:00", db => db.withdrawn.remove(id)) == rule
}

test "every shift has its night" {
  rule = "every shift has its night"
  expect broken(planned(), "sue", "12:00", db => db.put_shift((march(2), "bo"), Shift {})) == rule
  expect broken(planned(), "sue", "11:00", db => db.nights.remove(march(1))) == rule
}

test "only a sorter marks themselves as a volunteer, or unticks" {
  rule = "only a sorter marks themselves as a volunteer, or unticks"
  (other, ticked) = (each("sue", "bo"), Shift { volunteered_at: at("12:00") })
  expect broken(planned(), "ann", "12:00", db => db.put_shift(anns, ticked)) == ""
  expect broken(planned(), other, "12:00", db => db.put_shift(anns, ticked)) == rule
  expect broken(with_shift(ticked), other, "13:00", db => db.put_shift(anns, Shift {})) == rule
  expect broken(planned(), "sue", "12:00", db => db.put_shift((march(1), "bo"), ticked)) == rule
}

fn volunteer() -> Shift { Shift { volunteered_at: at("12:00") } }

fn after_exit(shift: Shift, kind: ExitKind, time: Str = "17:00") -> Shift {
  Shift { ..shift, exit: Exit { kind, at: at(time) } }
}

// Returns the rule that's broken by changing Ann's shift from one thing to another.
fn broken_by_shift(from: Shift, to: Shift, user_id: Str, time: Str) -> Text {
  broken(with_shift(from), user_id, time, db => db.put_shift(anns, to))
}

test "only a volunteer is released" {
  (rule, released) = ("only a volunteer is released", after_exit(volunteer(), :released))
  expect broken_by_shift(volunteer(), released, "sue", "17:00") == ""
  expect broken_by_shift(Shift {}, after_exit(Shift {}, :released), "sue", "17:00") == rule
  expect broken_by_shift(released, after_exit(Shift {}, :released), "ann", "17:00") == rule
}

test "only a supervisor lets someone go, once their night has begun" {
  rule = "only a supervisor lets someone go, once their night has begun"
  gone = after_exit(Shift {}, each(:sent_home, :absent), "16:00")
  expect broken_by_shift(Shift {}, gone, "sue", "16:00") == ""
  expect broken_by_shift(Shift {}, gone, "sue", "15:59") == rule
  expect broken_by_shift(Shift {}, gone, each("ann", "bo"), "17:00") == rule
  expect broken_by_shift(gone, Shift {}, "ann", "17:01") == rule
  expect broken(planned(), "sue", "17:00", db => db.put_shift((march(1), "sue"), gone)) == rule
}

test "an early finish stands, unless it's undone within 10 minutes" {
  rule = "an early finish stands, unless it's undone within 10 minutes"
  sent_home = after_exit(volunteer(), :sent_home)
  (gone, back) = each((after_exit(volunteer(), :released), volunteer()), (sent_home, Shift {}))
  expect broken_by_shift(gone, back, "sue", "17:10") == ""
  expect broken_by_shift(gone, back, "sue", "17:11") == rule
  expect broken_by_shift(
    sent_home,
    after_exit(volunteer(), each(:released, :absent)),
    "sue",
    "17:01",
  ) == rule
  expect broken_by_shift(after_exit(Shift {}, :absent), Shift {}, "sue", "23:00") == ""
}

test "a tick or an exit has the time at which it was made" {
  rule = "a tick or an exit has the time at which it was made"
  gone = after_exit(volunteer(), each(:released, :sent_home, :absent))
  expect broken_by_shift(volunteer(), gone, "sue", "17:00") == ""
  expect broken_by_shift(volunteer(), gone, "sue", each("16:59", "17:01")) == rule
  expect broken_by_shift(Shift {}, volunteer(), "ann", each("11:59", "12:01")) == rule
  expect broken_by_shift(volunteer(), Shift { volunteered_at: at("11:00") }, "ann", "13:00") == rule
}

test "nobody ticks, unticks or is let go once they've left, or their night is over" {
  rule = "nobody ticks, unticks or is let go once they've left, or their night is over"
  kind: ExitKind = each(:released, :sent_home)
  expect broken_by_shift(volunteer(), after_exit(volunteer(), kind, "21:59"), "sue", "21:59") == ""
  expect broken_by_shift(volunteer(), after_exit(volunteer(), kind, "22:00"), "sue", "22:00")
    == rule
  expect broken_by_shift(Shift {}, after_exit(Shift {}, :absent, "22:00"), "sue", "22:00") == ""

  absent = after_exit(volunteer(), :absent)
  expect broken_by_shift(absent, after_exit(volunteer(), kind), "sue", "17:00") == rule
  expect broken_by_shift(absent, after_exit(Shift {}, :absent), "ann", "18:00") == rule
  expect broken_by_shift(volunteer(), Shift {}, "ann", "21:59") == ""
  expect broken_by_shift(volunteer(), Shift {}, "ann", "22:00") == rule
  expect broken_by_shift(Shift {}, Shift { volunteered_at: at("22:00") }, "ann", "22:00") == rule
}

test "someone else clears a tick only by undoing a sending home" {
  rule = "only a sorter marks themselves as a volunteer, or unticks"
  sent_home = after_exit(volunteer(), :sent_home, "21:55")
  expect broken_by_shift(sent_home, Shift {}, "sue", each("21:59", "22:05")) == ""
  expect broken_by_shift(sent_home, Shift { ..sent_home, volunteered_at: none }, "sue", "21:59")
    == rule
  expect broken_by_shift(sent_home, Shift { volunteered_at: at("21:59") }, "sue", "21:59") == rule
  gone = after_exit(volunteer(), each(:released, :absent))
  expect broken_by_shift(gone, Shift {}, "sue", "17:05") == rule
}

test "someone who was sent home comes back without their tick" {
  expect broken_by_shift(after_exit(volunteer(), :sent_home), volunteer(), "sue", "17:05")
    == "someone who was sent home comes back without their tick"
  gone = after_exit(volunteer(), each(:released, :absent))
  expect broken_by_shift(gone, volunteer(), "sue", "17:05") == ""
}

// Ann's sheet, from 16:00.
fn sheet(
  ends: Str = "17:00",
  status: Status = :handed_in,
  chose_to_leave: Bool = false,
) -> Private<Sheet> {
  Private("ann", Sheet {
    times: Times { starts: at("16:00"), ends: at(ends), chose_to_leave },
    status,
  })
}

fn with_sheet(row: Private<Sheet>, shift: Shift = Shift {}) -> State {
  var db = with_shift(shift)
  db.sheets.insert(anns, row)
  db
}

test "only its sorter enters a sheet's times" {
  (rule, other) = ("only its sorter enters a sheet's times", each("sue", "bo"))
  expect broken(planned(), "ann", "23:00", db => db.sheets.put(anns, sheet())) == ""
  expect broken(planned(), other, "23:00", db => db.sheets.put(anns, sheet())) == rule
  expect broken(with_sheet(sheet()), other, "23:00", db => db.sheets.put(anns, sheet("16:30")))
    == rule
  expect broken(
    with_sheet(sheet()),
    other,
    "23:00",
    db => db.sheets.put(anns, sheet(chose_to_leave: true)),
  ) == rule
  expect broken(with_sheet(sheet()), other, "23:00", db => db.sheets.remove(anns)) == rule
}

test "a shift that has a sheet doesn't change" {
  released = after_exit(volunteer(), :released)
  expect broken(
    with_sheet(sheet(), shift: volunteer()),
    "sue",
    "17:00",
    db => db.put_shift(anns, released),
  ) == "a shift that has a sheet doesn't change"
}

test "every sheet has its shift, and belongs to that sorter" {
  rule = "every sheet has its shift, and belongs to that sorter"
  bos = Private("bo", opened(sheet()) else never)
  expect broken(planned(), "bo", "23:00", db => db.sheets.put((march(1), "bo"), bos)) == rule
  expect broken(planned(), "ann", "23:00", db => db.sheets.put(anns, bos)) == rule
  expect broken(with_sheet(sheet()), "sue", "12:00", db => db.remove_shift(anns)) == rule
}

// Ann's sheet, for that long from that far into Monday's night.
fn spell(offset: Duration, length: Duration) -> Private<Sheet> {
  starts = at("16:00") + offset
  Private("ann", Sheet { times: Times { starts, ends: starts + length }, status: :handed_in })
}

test "a sheet doesn't finish in the future" {
  expect broken(planned(), "ann", "17:00", db => db.sheets.put(anns, sheet())) == ""
  expect broken(planned(), "ann", "16:59", db => db.sheets.put(anns, sheet()))
    == "a sheet doesn't finish in the future"
}

test "a sheet starts during its night or up to 4 hours before, and lasts up to 16 hours" {
  rule = "a sheet starts during its night or up to 4 hours before, and lasts up to 16 hours"
  (fine, wrong) = each(
    (spell(-4h, 1h), spell(-4h - 1m, 1h)),
    (spell(6h - 1m, 1h), spell(6h, 1h)),
    (spell(0s, 0s), spell(0s, -1m)),
    (spell(0s, 16h), spell(0s, 16h + 1m)),
  )
  expect broken(planned(), "ann", "12:00", db => db.sheets.put(anns, fine), day: 9) == ""
  expect broken(planned(), "ann", "12:00", db => db.sheets.put(anns, wrong), day: 9) == rule
  expect broken(planned(), "ann", "23:00", db => db.sheets.put((march(9), "ann"), fine), day: 9)
    == rule
  expect broken(with_sheet(fine), "sue", "11:00", db => db.nights.put(march(1), moved(7h))) == rule
}

test "nobody is paid twice for the same minute" {
  tuesdays = (march(2), Text("ann"))
  var before = with_sheet(spell(0s, 7h))
  before.nights.insert(march(2), moved(8h))
  before.put_shift(tuesdays, Shift {})
  expect broken(before, "ann", "12:00", db => db.sheets.put(tuesdays, spell(7h, 1h)), day: 9) == ""
  expect broken(before, "ann", "12:00", db => db.sheets.put(tuesdays, spell(7h - 1m, 1h)), day: 9)
    == "nobody is paid twice for the same minute"
}

const guaranteed = Status.accepted(Pay { worked: 60, top_up: 180 })
const as_worked = Status.accepted(Pay { worked: 60, given_up: 180 })

test "only a supervisor accepts or returns a sheet, and not their own" {
  rule = "only a supervisor accepts or returns a sheet, and not their own"
  decided = sheet(status: each(guaranteed, :returned("Check the finish")))
  expect broken(with_sheet(sheet()), "sue", "23:00", db => db.sheets.put(anns, decided)) == ""
  expect broken(with_sheet(sheet()), each("ann", "bo"), "23:00", db => db.sheets.put(anns, decided))
    == rule

  var promoted = planned()
  promoted.put_shift((march(1), "sue"), Shift {})
  own = Private("sue", opened(decided) else never)
  expect broken(promoted, "sue", "23:00", db => db.sheets.put((march(1), "sue"), own)) == rule
}

test "a sheet is accepted for just the pay that's due" {
  (shift, chose_to_leave, due, wrong) = each(
    (after_exit(volunteer(), :released), false, as_worked, guaranteed),
    (after_exit(volunteer(), :sent_home), true, guaranteed, as_worked),
    (volunteer(), false, guaranteed, as_worked),
    (Shift {}, true, as_worked, guaranteed),
  )

  before = with_sheet(sheet(chose_to_leave: chose_to_leave), shift: shift)
  expect broken(
    before,
    "sue",
    "23:00",
    db => db.sheets.put(anns, sheet("17:00", due, chose_to_leave)),
  ) == ""
  expect broken(
    before,
    "sue",
    "23:00",
    db => db.sheets.put(anns, sheet("17:00", wrong, chose_to_leave)),
  ) == "a sheet is accepted for just the pay that's due"
}

test "an accepted sheet changes only by its sorter's correction, which another supervisor accepts" {
  rule =
    "an accepted sheet changes only by its sorter's correction, which another supervisor accepts"
  before = with_correction(each<Correction?>(none, :waiting(corrected()), :declined("No")))
  expect broken(before, each("ann", "sue"), "23:00", db => db.sheets.put(anns, sheet())) == rule
  expect broken(before, "ann", "23:00", db => db.sheets.remove(anns)) == rule
}

test "only its sorter hands a sheet in, and only then is it accepted or returned" {
  rule = "only its sorter hands a sheet in, and only then is it accepted or returned"
  before = with_sheet(sheet(status: :returned("Check the finish")))
  expect broken(before, "ann", "23:00", db => db.sheets.put(anns, sheet())) == ""
  expect broken(before, each("sue", "bo"), "23:00", db => db.sheets.put(anns, sheet())) == rule

  decided = sheet(status: each(guaranteed, :returned("Check the start")))
  expect broken(before, "sue", "23:00", db => db.sheets.put(anns, decided)) == rule
}

test "someone who is marked absent has no sheet, and no pay" {
  absent = after_exit(Shift {}, :absent)
  expect broken(with_shift(absent), "ann", "23:00", db => db.sheets.put(anns, sheet()))
    == "someone who is marked absent has no sheet"

  // A start tests every row, as if it were new.
  expect not absentees_have_no_sheets(State(), with_sheet(sheet(), shift: absent))

  accepted = sheet(status: each(guaranteed, as_worked))
  expect broken(
    with_sheet(sheet(), shift: absent),
    "sue",
    "23:00",
    db => db.sheets.put(anns, accepted),
  ) == "a sheet is accepted for just the pay that's due"
}

test "a shift's history is never rewritten" {
  rule = "a shift's history is never rewritten"
  key = (march(1), Text("ann"), Text("1"))
  var before = planned()
  before.history.insert(key, Private("ann", Event {
    what: :withdrew,
    at: at("12:00"),
    by_id: "ann",
  }))

  rewritten = Private("ann", Event { what: :volunteered, at: at("12:00"), by_id: "ann" })
  expect broken(before, "sue", "23:00", db => db.history.put(key, rewritten)) == rule
  expect broken(before, "sue", "23:00", db => db.history.remove(key)) == rule
}

fn with_history(take db: State, size: Int) -> State {
  for id in 0..size {
    event = Event { what: :withdrew, at: at("12:00"), by_id: "ann" }
    db.history.insert((march(1), "ann", "{id}"), Private("ann", event))
  }

  db
}

test "once a shift's history is full, its sorter doesn't tick, or change a sheet that's waiting" {
  rule = "once a shift's history is full, its sorter doesn't tick, or change a sheet that's waiting"
  (size, verdict) = each((99, Text("")), (100, Text(rule)))
  (unticked, ticked) = (with_history(planned(), size), with_history(with_shift(volunteer()), size))
  waiting = with_history(with_sheet(sheet()), size)
  returned = with_history(with_sheet(sheet(status: :returned("Check the finish"))), size)
  expect broken(unticked, "ann", "12:00", db => db.put_shift(anns, volunteer())) == verdict
  expect broken(waiting, "ann", "23:00", db => db.sheets.put(anns, sheet("16:30"))) == verdict
  expect broken(waiting, "ann", "23:00", db => db.sheets.remove(anns)) == verdict

  expect broken(ticked, "ann", "12:00", db => db.put_shift(anns, Shift {})) == ""
  expect broken(unticked, "ann", "23:00", db => db.sheets.put(anns, sheet())) == ""
  expect broken(returned, "ann", "23:00", db => db.sheets.put(anns, sheet())) == ""
  expect broken(waiting, "sue", "23:00", db => db.sheets.put(anns, sheet(status: guaranteed))) == ""
}

fn payment(run: Int, worked: Int, top_up: Int) -> Payment {
  Payment { run, name: "Ann", email: "ann@example.com", worked, top_up }
}

fn run_of(paid: Int) -> Run {
  Run { last_night: march(1), paid, closed_at: at("23:00"), closed_by: "sue" }
}

// Saves a run, and all that has then been sent for Ann's shift.
fn close(edit db: State, number: Int, run: Run, payments: [Payment]) {
  db.runs.put(number, run)
  db.sent.put(anns, Private("ann", Sent { payments }))
}

fn with_accepted_sheet() -> State { with_sheet(sheet(status: guaranteed)) }

fn with_run() -> State {
  var db = with_accepted_sheet()
  close(edit db, 1, run_of(240), [payment(1, 60, 180)])
  db
}

test "only a supervisor closes a run, which has the next number, their name and the time" {
  (user_id, number, run) = each<(Str, Int, Run)>(
    ("ann", 1, Run { ..run_of(240), closed_by: "ann" }),
    ("sue", 2, run_of(240)),
    ("sue", 1, Run { ..run_of(240), closed_by: "ann" }),
    ("sue", 1, Run { ..run_of(240), closed_by_name: "Ann" }),
    ("sue", 1, Run { ..run_of(240), closed_at: at("22:00") }),
  )

  before = with_accepted_sheet()
  expect broken(before, "sue", "23:00", db => close(edit db, 1, run_of(240), [payment(1, 60, 180)]))
    == ""
  expect broken(before, user_id, "23:00", db => close(edit db, number, run, [
    payment(number, 60, 180),
  ])) == "only a supervisor closes a run, which has the next number, their name and the time"
}

test "a closed run never changes, and is never removed" {
  (rule, sent) = ("a closed run never changes, and is never removed", payment(1, 60, 180))
  expect broken(with_run(), "sue", "23:00", db => db.runs.remove(1)) == rule
  expect broken(with_run(), "sue", "23:00", db => db.runs.put(1, run_of(0))) == rule
  expect broken(with_run(), "sue", "23:00", db => db.sent.remove(anns)) == rule

  earlier = Run { ..run_of(0), last_night: march(1).plus_days(-1) else never }
  (run, payments) = each<(Run, List<Payment>)>(
    (run_of(0), [Payment { ..sent, email: "bo@example.com" }, payment(2, 0, 0)]),
    (run_of(0), [sent, payment(1, 0, 0)]),
    (run_of(0), [sent, payment(3, 0, 0)]),
    (run_of(0), [payment(2, 60, 180)]),
    (earlier, [sent, payment(2, 0, 0)]),
  )
  expect broken(with_run(), "sue", "23:00", db => close(edit db, 2, run, payments)) == rule
}

test "when a run closes, the runs have sent just the accepted pay of each shift up to its last night" {
  rule =
    "when a run closes, the runs have sent just the accepted pay of each shift up to its last night"
  expect broken(with_accepted_sheet(), "sue", "23:00", db => db.runs.put(1, run_of(0))) == rule

  (before, number, payments) = each<(State, Int, List<Payment>)>(
    (with_accepted_sheet(), 1, [payment(1, 240, 0)]),
    (with_sheet(sheet()), 1, [payment(1, 60, 180)]),
    (with_run(), 2, [payment(1, 60, 180), payment(2, 60, 180)]),
  )
  expect broken(before, "sue", "23:00", db => close(edit db, number, run_of(240), payments)) == rule
}

test "a run's total is what it sent" {
  expect broken(with_accepted_sheet(), "sue", "23:00", db => close(edit db, 1, run_of(60), [
    payment(1, 60, 180),
  ])) == "a run's total is what it sent"
}

test "pay is only sent for a sheet, and belongs to that sorter" {
  (before, owner, sent) =
    each((planned(), "ann", payment(1, 0, 0)), (with_sheet(sheet()), "bo", payment(1, 0, 0)))
  expect broken(before, "sue", "23:00", db => {
    db.runs.put(1, run_of(0))
    db.sent.put(anns, Private(owner, Sent { payments: [sent] }))
  }) == "pay is only sent for a sheet, and belongs to that sorter"
}

// Ann says that she finished then.
fn corrected(ends: Str = "18:00", note: Str = "I misread the clock") -> Times {
  Times { starts: at("16:00"), ends: at(ends), note }
}

fn set_correction(edit db: State, correction: Correction?) {
  if correction is some(row) {
    db.corrections.put(anns, Private("ann", row))
  } else {
    db.corrections.remove(anns)
  }
}

fn with_correction(correction: Correction?) -> State {
  var db = with_accepted_sheet()
  set_correction(edit db, correction)
  db
}

test "only its sorter hands in a correction, for an accepted sheet, with a note and past times" {
  (before, user_id, times) = each<(State, Str, Times)>(
    (with_accepted_sheet(), "sue", corrected()),
    (with_correction(:waiting(corrected("19:00"))), "bo", corrected()),
    (with_sheet(sheet()), "ann", corrected()),
    (with_accepted_sheet(), "ann", corrected(note: " ")),
    (with_accepted_sheet(), "ann", corrected("23:01")),
  )
  expect broken(
    with_accepted_sheet(),
    "ann",
    "23:00",
    db => set_correction(edit db, :waiting(corrected())),
  ) == ""
  expect broken(before, user_id, "23:00", db => set_correction(edit db, :waiting(times)))
    == "only its sorter hands in a correction, for an accepted sheet, with a note and past times"
}

test "every correction has its sheet, and belongs to that sorter" {
  bos = Private("bo", Correction.waiting(corrected()))
  expect broken(with_accepted_sheet(), "ann", "23:00", db => db.corrections.put(anns, bos))
    == "every correction has its sheet, and belongs to that sorter"
}

test "a correction is near its night, and apart from its sorter's other shifts, as a sheet is" {
  tuesdays = (march(2), Text("ann"))
  twice = "nobody is paid twice for the same minute"
  var before = with_correction(:waiting(corrected("23:00")))
  before.nights.insert(march(2), moved(8h))
  before.put_shift(tuesdays, Shift {})
  expect broken(before, "ann", "12:00", db => db.sheets.put(tuesdays, spell(7h - 1m, 1h)), day: 9)
    == twice

  before.sheets.put(tuesdays, spell(7h, 1h))
  for (times, verdict) in [
    (corrected("22:59"), ""),
    (corrected("23:01"), twice),
    (
      Times { ..corrected(), starts: at("11:59") },
      "a sheet starts during its night or up to 4 hours before, and lasts up to 16 hours",
    ),
  ] {
    expect broken(before, "ann", "12:00", db => set_correction(edit db, :waiting(times)), day: 9)
      == verdict
  }
}

// Makes those times Ann's accepted sheet, for two hours' work.
fn accept_correction(edit db: State, times: Times = corrected(), left: Correction? = none) {
  status = Status.accepted(Pay { worked: 120, top_up: 120 })
  db.sheets.put(anns, Private("ann", Sheet { times, status }))
  set_correction(edit db, left)
}

test "a supervisor accepts just the correction that's waiting, which is then used up" {
  (waiting, rule) = (Correction.waiting(corrected()), "only its sorter enters a sheet's times")
  before = with_correction(waiting)
  expect broken(before, "sue", "23:00", db => accept_correction(edit db)) == ""
  expect broken(before, "bo", "23:00", db => accept_correction(edit db)) == rule
  expect broken(before, "ann", "23:00", db => accept_correction(edit db))
    == "only a supervisor accepts or returns a sheet, and not their own"
  expect broken(before, "sue", "23:00", db => accept_correction(edit db, left: waiting)) == rule
  expect broken(before, "sue", "23:00", db => accept_correction(edit db, corrected(note: "Mine")))
    == rule
  expect broken(with_accepted_sheet(), "sue", "23:00", db => accept_correction(edit db)) == rule
}

test "only its sorter takes a correction back, and only another supervisor asks for or decides one" {
  (waiting, declined) = (Correction.waiting(corrected()), Correction.declined("No"))
  requested = Correction.requested("Look again")
  (from, to, allowed_for) = each<(Correction?, Correction?, Str)>(
    (waiting, none, "ann"),
    (waiting, declined, "sue"),
    (none, requested, "sue"),
    (declined, requested, "sue"),
    (requested, none, "sue"),
    (waiting, requested, ""),
    (none, declined, ""),
    (declined, none, ""),
  )

  user_id = each("ann", "bo", "sue")
  expect broken(with_correction(from), user_id, "23:00", db => set_correction(edit db, to))
    == if user_id == allowed_for {
      ""
    } else {
      "only its sorter takes a correction back, and only another supervisor asks for or decides one"
    }
}

test "of two accepted sheets that an earlier release let overlap, one can be corrected" {
  tuesdays = (march(2), Text("ann"))
  var before = with_accepted_sheet()
  before.nights.insert(march(2), moved(8h))
  before.put_shift(tuesdays, Shift {})
  before.sheets.put(tuesdays, spell(30m, 1h))
  shorter = Correction.waiting(corrected("16:30"))
  expect broken(before, "ann", "23:00", db => set_correction(edit db, shorter)) == ""
}

fn not_worked() -> Times { Times { ..corrected("16:00"), did_not_work: true } }

test "only a correction says that someone didn't work, and not if they were sent home" {
  rule = "only a correction says that someone didn't work, and not if they were sent home"
  first = Private("ann", Sheet { times: not_worked(), status: :handed_in })
  expect broken(planned(), "ann", "23:00", db => db.sheets.put(anns, first)) == rule

  kind: ExitKind = each(:released, :sent_home)
  before = with_sheet(sheet(status: guaranteed), shift: after_exit(volunteer(), kind))
  expect broken(before, "ann", "23:00", db => set_correction(edit db, :waiting(not_worked())))
    == if kind is :sent_home { rule } else { "" }
}

test "a night that wasn't worked is accepted for nothing" {
  (pay, verdict) =
    each((Pay {}, ""), (Pay { top_up: 240 }, "a sheet is accepted for just the pay that's due"))
  expect broken(with_correction(:waiting(not_worked())), "sue", "23:00", db => {
    db.sheets.put(anns, Private("ann", Sheet { times: not_worked(), status: :accepted(pay) }))
    set_correction(edit db, none)
  }) == verdict
}

test "once a shift's history is full, its sorter only hands in a correction when asked" {
  rule = "once a shift's history is full, its sorter only hands in a correction when asked"
  (size, waiting) = (each(99, 100), Correction.waiting(corrected()))
  (from, to) = each<(Correction?, Correction?)>(
    (none, waiting),
    (:declined("No"), waiting),
    (:waiting(corrected("19:00")), waiting),
    (waiting, none),
  )
  expect broken(
    with_history(with_correction(from), size),
    "ann",
    "23:00",
    db => set_correction(edit db, to),
  ) == if size == 100 { rule } else { "" }

  asked = with_history(with_correction(:requested("Look again")), size)
  expect broken(asked, "ann", "23:00", db => set_correction(edit db, waiting)) == ""
}
