// What the server saves. Rows are held in memory, and each change is synced to a log on disk before
// the reply is sent.
import time { Date }
import server/members
import server/private_rows { Private }
import server/saved_state
import server/store
import ../share/minutes
import ../share/minutes { Guarantee, Worked }
import ../share/pay { Pay }
import ./history
import ./overlaps
import ./roles { Role }
import ./rules

// A form shows the message that follows each `where`.
pub type UserName = Text
  where not it.is_blank() and it.char_count() <= 100, "Enter a name of up to 100 characters."

// `zone` names the time zone whose clocks the night is worked by.
pub data Night { zone: Text, starts: Moment, ends: Moment, guarantee: Guarantee }

pub type Phase = upcoming | under_way | over

pub fn Night.phase(self, now: Moment) -> Phase {
  if now < @starts { :upcoming } else if now < @ends { :under_way } else { :over }
}

// People may be at work from then on, so it can't be changed or canceled.
pub fn fixed_from(starts: Moment) -> Moment { starts - 4h }

pub fn Night.is_fixed(self, now: Moment) -> Bool { fixed_from(@starts) <= now }

pub type ExitKind = released | sent_home | absent

pub table ExitKind.words(self) -> Str {
  :released  => "released"
  :sent_home => "sent home"
  :absent    => "marked absent"
}

// A supervisor's record that someone is no longer at work.
pub data Exit { kind: ExitKind, at: Moment }

// One sorter's place on one night's crew. It has `volunteered_at` while they'd like to leave early.
pub data Shift { volunteered_at: Moment? = none, exit: Exit? = none }

pub fn Shift.is_volunteer(self) -> Bool { @volunteered_at is not none }

// The night's date, and the sorter's id.
pub type ShiftKey = (Date, Text)

// An exit is found by its sorter, the name of its kind and its moment.
pub data ShiftIndexes { sorter: store.Index<Text>, exits: store.Index<(Text, Text, Moment)> }

pub ShiftIndexes is store.Indexes<ShiftKey, Shift> {
  fn add_keys(edit self, key: ShiftKey, shift: Shift) {
    @sorter.add(key.1)
    if shift.exit is some(exit) { @exits.add((key.1, exit.kind.name, exit.at)) }
  }
}

pub type Shifts = store.Table<ShiftKey, Shift, store.InMemory, ShiftIndexes>

pub type Note = Text where it.char_count() <= 300, "Keep the note to 300 characters."

// What a sorter says that they worked. If it's that they didn't, the times are both the night's
// start.
pub data Times {
  starts: Moment,
  ends: Moment,
  chose_to_leave: Bool = false,
  note: Note = "",
  did_not_work: Bool = false,
}

pub fn Times.worked(self) -> Worked { minutes.between(@starts, @ends) }

pub type Reason = Text
  where not it.is_blank() and it.char_count() <= 300, "Say what's wrong, in up to 300 characters."

pub type Status = handed_in | returned(Reason) | accepted(Pay)

pub data Sheet { times: Times, status: Status }

pub fn Sheet.is_accepted(self) -> Bool { @status is :accepted(_) }

pub data SheetIndexes { waiting: store.Index<Date> }

pub SheetIndexes is store.Indexes<ShiftKey, Private<Sheet>> {
  fn add_keys(edit self, key: ShiftKey, row: Private<Sheet>) {
    if row.read_for_index(@waiting).status is :handed_in { @waiting.add(key.0) }
  }
}

// Where a change to an accepted sheet stands. That sheet counts until the change is accepted.
pub type Correction = requested(Reason) | waiting(Times) | declined(Reason)

pub data CorrectionIndexes { requested: store.Index<Date>, waiting: store.Index<Date> }

pub CorrectionIndexes is store.Indexes<ShiftKey, Private<Correction>> {
  fn add_keys(edit self, key: ShiftKey, row: Private<Correction>) {
    match row.read_for_index(@waiting) {
      :requested(_) => @requested.add(key.0)
      :waiting(_) => @waiting.add(key.0)
      :declined(_) => {}
    }
  }
}

pub type Corrections = store.Table<ShiftKey, Private<Correction>, store.InMemory, CorrectionIndexes>

pub type Happening =
  | put_on_crew
  | taken_off_crew
  | volunteered
  | withdrew  // That is, they unticked. This name is in the saved data.
  | left(ExitKind)
  | exit_undone
  | tick_cleared  // by undoing a sending home
  | handed_in(Times)
  | taken_back
  | returned(Reason)
  | accepted
  | correction_requested(Reason)
  | request_dropped
  | correction_handed_in(Times)
  | correction_taken_back
  | correction_declined(Reason)
  | correction_accepted

// `by_name` is what they were called at the time. Earlier versions didn't save that.
pub data Event { what: Happening, at: Moment, by_id: Text, by_name: Text? = none }

// A pay run that has closed. `paid` is its total, in minutes. `closed_by` is an id, and
// `closed_by_name` is like an Event's `by_name`.
pub data Run {
  last_night: Date,
  paid: Int,
  closed_at: Moment,
  closed_by: Text,
  closed_by_name: Text? = none,
}

// What one run sent for one shift, which may be negative. It has its own copy of the sorter's name
// and address, so that the run's file never changes.
pub data Payment { run: Int, name: Text, email: Text, worked: Int, top_up: Int }

// All that has been sent for one shift, oldest first.
pub data Sent { payments: List<Payment> }

pub data SentIndexes { run: store.Index<Int> }

pub SentIndexes is store.Indexes<ShiftKey, Private<Sent>> {
  fn add_keys(edit self, _key: ShiftKey, row: Private<Sent>) {
    for run in row.read_for_index(@run).payments.map(payment => payment.run) { @run.add(run) }
  }
}

pub type State {
  // By user id. Show these to others, and not email addresses.
  pub names: store.Table<Text, UserName> = store.Table(),
  pub nights: store.Table<Date, Night> = store.Table(),  // by the date that each starts on
  shifts: Shifts = store.Table(),
  pub sheets: store.Table<ShiftKey, Private<Sheet>, store.InMemory, SheetIndexes> = store.Table(),
  pub corrections: Corrections = store.Table(),
  // By their shift, and then an id that keeps them in order.
  pub history: store.Table<(Date, Text, Text), Private<Event>> = store.Table(),
  pub runs: store.Table<Int, Run> = store.Table(),  // by number
  pub sent: store.Table<ShiftKey, Private<Sent>, store.InMemory, SentIndexes> = store.Table(),
  // The ids of those whose invitations were withdrawn, since a query that reads the shifts can't
  // read the accounts too. Someone who is invited again gets a new id.
  pub withdrawn: store.Table<Text, ()> = store.Table(),
  pub is_upgraded: Bool = false,  // by upgrade.stet
  // Everyone's name at that point, for the events and runs that were saved without one.
  pub names_at_upgrade: store.Table<Text, UserName> = store.Table(),
}

pub State is store.Tables

pub fn State.new() -> State { State {} }

// The only way to read a shift. A claim in main.stet lists who may call it. `Private` rows would
// hide less, since any query could still read everyone's exits from the index.
pub fn State.all_shifts(self) -> read Shifts { @shifts }

// For claims, which don't run.
pub spec fn State.shift_at(self, key: ShiftKey) -> Shift? { @shifts.row(key) }

pub spec fn State.differs_only_in_name(self, other: State, id: Text) -> Bool {
  identical(self, State { ..other, names: @names }) and @names.differs_only_at(other.names, id)
}

// Someone who is on the crew already keeps their shift as it is.
pub fn State.add_shift(edit self, key: ShiftKey) {
  if not @shifts.has(key) { @shifts.insert(key, Shift {}) }
}

pub fn State.put_shift(edit self, key: ShiftKey, take shift: Shift) { @shifts.put(key, shift) }
pub fn State.remove_shift(edit self, key: ShiftKey) { @shifts.remove(key) }
pub fn State.remove_crew(edit self, date: Date) { _ = @shifts.remove_range(:under(date)) }

pub const database = saved_state.Database<State>.new()

// Users sign in with an email address that they've shown is theirs. Their session is in a cookie.
pub const store_options: saved_state.Options = saved_state.Options {
  members: members.Options {
    token_transport: :cookie,
    names: :confirmed_emails,
    top_role: Role.admin.rank(),  // so that an admin who leaves can be removed by another
  },
}

pub State is saved_state.Stored {
  keeps_members = true
  keeps_jobs = true
  staff_role = Role.supervisor.rank()  // The lowest rank for an export that takes `Staff`.

  fn add_to_change(before: State, edit after: State, edit tx: saved_state.Tx) {
    history.record(before, edit after, edit tx)
  }

  // This runs after every change, and if a rule is broken, nothing is saved. Each `proved require`
  // also has `stet prove` show that no mutation could break its rule.
  fn rules(before: State, after: State, edit tx: saved_state.Tx) {
    // A new table won't compile until it's listed here, which is a reminder to give it rules.
    State {
      names: _,
      nights: _,
      shifts: _,
      sheets: _,
      corrections: _,
      history: _,
      runs: _,
      sent: _,
      withdrawn: _,
      is_upgraded: _,
      names_at_upgrade: _,
    } = after

    sorters_naming = tx.keeps_rule(
      "a sorter never changes a name",
      rules.sorters_change_no_names(before, after, tx),
    )
    proved require sorters_naming

    supervisors_naming = tx.keeps_rule(
      "a supervisor who isn't an admin only changes a sorter's name, or their own",
      rules.only_admins_name_other_supervisors(before, after, tx),
    )
    proved require supervisors_naming

    earlier_names = tx.keeps_rule(
      "the names for earlier records are those at the upgrade, and never change",
      rules.names_at_upgrade_are_fixed(before, after),
    )
    proved require earlier_names

    planning = tx.keeps_rule(
      "only a supervisor plans a night",
      rules.only_supervisors_plan(before, after, tx),
    )
    proved require planning

    near_nights = tx.keeps_rule(
      "from 4 hours before it starts, a night never changes",
      rules.near_nights_are_fixed(before, after, tx),
    )
    proved require near_nights

    notice = tx.keeps_rule(
      "a night that's changed starts over 4 hours later",
      rules.changes_give_notice(before, after, tx),
    )
    proved require notice

    crews = tx.keeps_rule(
      "only a supervisor picks a crew, and nobody comes off one that has begun",
      rules.crews_are_kept(before, after, tx),
    )
    proved require crews

    near_crews = tx.keeps_rule(
      "from 4 hours before a night, only someone who is no longer a sorter comes off its crew",
      rules.near_crews_keep_their_sorters(before, after, tx),
    )
    proved require near_crews

    invitations = tx.keeps_rule(
      "an invitation is only recorded as withdrawn once its account is gone, and for good",
      rules.withdrawn_invitations_have_no_accounts(before, after, tx),
    )
    proved require invitations

    ticks = tx.keeps_rule(
      "only a sorter marks themselves as a volunteer, or unticks",
      rules.ticks_are_own(before, after, tx),
    )
    proved require ticks

    releases = tx.keeps_rule(
      "only a volunteer is released",
      rules.only_volunteers_are_released(before, after),
    )
    proved require releases

    exits = tx.keeps_rule(
      "only a supervisor lets someone go, once their night has begun",
      rules.exits_are_by_supervisors(before, after, tx),
    )
    proved require exits

    finishes = tx.keeps_rule(
      "an early finish stands, unless it's undone within 10 minutes",
      rules.early_finishes_stand(before, after, tx),
    )
    proved require finishes

    moments = tx.keeps_rule(
      "a tick or an exit has the time at which it was made",
      rules.moments_are_true(before, after, tx),
    )
    proved require moments

    closed_shifts = tx.keeps_rule(
      "nobody ticks, unticks or is let go once they've left, or their night is over",
      rules.finished_shifts_are_closed(before, after, tx),
    )
    proved require closed_shifts

    old_ticks = tx.keeps_rule(
      "someone who was sent home comes back without their tick",
      rules.sending_home_ends_a_tick(before, after),
    )
    proved require old_ticks

    times = tx.keeps_rule(
      "only its sorter enters a sheet's times",
      rules.times_are_own(before, after, tx),
    )
    proved require times

    endings = tx.keeps_rule(
      "a shift that has a sheet doesn't change",
      rules.sheets_fix_their_shifts(before, after),
    )
    proved require endings

    decisions = tx.keeps_rule(
      "only a supervisor accepts or returns a sheet, and not their own",
      rules.decisions_are_by_supervisors(before, after, tx),
    )
    proved require decisions

    amounts = tx.keeps_rule(
      "a sheet is accepted for just the pay that's due",
      rules.accepted_pay_is_due(before, after),
    )
    proved require amounts

    settled = tx.keeps_rule(
      "an accepted sheet changes only by its sorter's correction, which another supervisor accepts",
      rules.accepted_sheets_are_only_corrected(before, after, tx),
    )
    proved require settled

    turns = tx.keeps_rule(
      "only its sorter hands a sheet in, and only then is it accepted or returned",
      rules.sheets_take_turns(before, after, tx),
    )
    proved require turns

    past_times = tx.keeps_rule(
      "a sheet doesn't finish in the future",
      rules.sheets_are_for_the_past(before, after, tx),
    )
    proved require past_times

    corrected_times = tx.keeps_rule(
      "only its sorter hands in a correction, for an accepted sheet, with a note and past times",
      rules.corrections_are_own(before, after, tx),
    )
    proved require corrected_times

    corrected_turns = tx.keeps_rule(
      "only its sorter takes a correction back, and only another supervisor asks for or decides one",
      rules.corrections_take_turns(before, after, tx),
    )
    proved require corrected_turns

    corrected_growth = tx.keeps_rule(
      "once a shift's history is full, its sorter only hands in a correction when asked",
      rules.full_histories_stop_corrections(before, after, tx),
    )
    proved require corrected_growth

    denials = tx.keeps_rule(
      "only a correction says that someone didn't work, and not if they were sent home",
      rules.only_corrections_deny_work(before, after),
    )
    proved require denials

    records =
      tx.keeps_rule("a shift's history is never rewritten", rules.history_only_grows(before, after))
    proved require records

    growth = tx.keeps_rule(
      "once a shift's history is full, its sorter doesn't tick, or change a sheet that's waiting",
      rules.full_histories_stop_growing(before, after, tx),
    )
    proved require growth

    closings = tx.keeps_rule(
      "only a supervisor closes a run, which has the next number, their name and the time",
      rules.runs_are_closed_in_turn(before, after, tx),
    )
    proved require closings

    closed_runs = tx.keeps_rule(
      "a closed run never changes, and is never removed",
      rules.closed_runs_are_fixed(before, after),
    )
    proved require closed_runs

    payments = tx.keeps_rule(
      "when a run closes, the runs have sent just the accepted pay of each shift up to its last night",
      rules.runs_send_the_accepted_pay(before, after),
    )
    proved require payments

    tx.guard_rule("a run's total is what it sent", rules.run_totals_add_up(before, after))

    // These would be invariants, but main.stet doesn't let those look inside a sheet.
    tx.guard_rule(
      "a sheet starts during its night or up to 4 hours before, and lasts up to 16 hours",
      overlaps.sheets_are_near_their_nights(before, after),
    )
    tx.guard_rule(
      "nobody is paid twice for the same minute",
      overlaps.sheets_are_apart(before, after),
    )

    // This is about all the rows at once, so it's proved and never run.
    if not tx.skips_proof {
      proved require if overlaps.all_is_apart(before) { overlaps.all_is_apart(after) }
    }
  }

  // These hold of all the rows, so a new release also tests them on the rows that it starts with.
  fn invariants(before: State, after: State, edit checks: saved_state.Checks) {
    checks.guard_rule("every shift has its night", rules.shifts_have_nights(before, after))
    checks.guard_rule(
      "every sheet has its shift, and belongs to that sorter",
      rules.sheets_have_shifts(before, after),
    )

    checks.guard_rule(
      "every correction has its sheet, and belongs to that sorter",
      rules.corrections_have_sheets(before, after),
    )
    checks.guard_rule(
      "pay is only sent for a sheet, and belongs to that sorter",
      rules.payments_have_sheets(before, after),
    )

    absences = checks.keeps_rule(
      "someone who is marked absent has no sheet",
      rules.absentees_have_no_sheets(before, after),
    )
    proved require absences

    checks.guard_rule(
      "a night starts on its date, and lasts from its guarantee up to 14 hours",
      overlaps.nights_are_workable(before, after),
    )
    checks.guard_rule("nights don't overlap", overlaps.nights_are_apart(before, after))
  }
}
