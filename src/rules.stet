// The rules that every change has to follow. Each function says whether the change from `before` to
// `after` keeps its rule. `State.rules` in state.stet names them and has them enforced.
import server/private_rows { Private }
import server/saved_state { Tx }
import ../share/pay { Pay }
import ./roles { Role }
import ./settled
import ./state { Night, Payment, Sent, Sheet, Shift, ShiftKey, State, Times }

fn is_by_supervisor(tx: Tx) -> Bool { tx.role >= Role.supervisor.rank() }

// ## Names

pub fn sorters_change_no_names(before: State, after: State, tx: Tx) -> Bool {
  after.names.all_changes(before.names, (_, _, _) => is_by_supervisor(tx))
}

// `tx.members` has the accounts as the change leaves them. A name may go with its account, when an
// invitation is withdrawn.
pub fn only_admins_name_other_supervisors(before: State, after: State, tx: Tx) -> Bool {
  after.names.all_changes(before.names, (id, _, new_name) => {
    if tx.role >= Role.admin.rank() or id == tx.user_id { return true }
    member = tx.members.get(id) else return new_name is none
    member.role < Role.supervisor.rank()
  })
}

pub fn names_at_upgrade_are_fixed(before: State, after: State) -> Bool {
  (after.is_upgraded or not before.is_upgraded)
    and after.names_at_upgrade.all_changes(before.names_at_upgrade, (id, _, name) => {
      not before.is_upgraded and after.is_upgraded and name == before.names.get(id)
    })
}

// ## Nights

pub fn only_supervisors_plan(before: State, after: State, tx: Tx) -> Bool {
  after.nights.all_changes(before.nights, (_, _, _) => is_by_supervisor(tx))
}

// That's when the earliest sheet can start. This doesn't call `Night.is_fixed`, which it checks.
fn is_over_4_hours_away(night: Night, tx: Tx) -> Bool { tx.now < night.starts - 4h }

pub fn near_nights_are_fixed(before: State, after: State, tx: Tx) -> Bool {
  after.nights.all_old_rows(before.nights, night => is_over_4_hours_away(night, tx))
}

pub fn changes_give_notice(before: State, after: State, tx: Tx) -> Bool {
  after.nights.all_changes(before.nights, (_, old_night, new_night) => {
    old_night is none or is_over_4_hours_away(new_night else return true, tx)
  })
}

pub fn crews_are_kept(before: State, after: State, tx: Tx) -> Bool {
  after.all_shifts()
    .all_changes(before.all_shifts(), (key, old_shift, new_shift) => match (old_shift, new_shift) {
      (some(_), some(_)) => true
      (none, _) => is_by_supervisor(tx)
      (some(_), none) =>
        is_by_supervisor(tx) and before.nights.get(key.0) is some(night) and tx.now < night.starts
    })
}

// `tx.members` has the accounts as the change leaves them.
pub fn near_crews_keep_their_sorters(before: State, after: State, tx: Tx) -> Bool {
  after.all_shifts().all_changes(before.all_shifts(), (key, _, new_shift) => {
    if new_shift is not none { return true }
    member = tx.members.get(key.1) else return true
    member.disabled
      or member.role >= Role.supervisor.rank()
      or (before.nights.get(key.0) is some(night) and is_over_4_hours_away(night, tx))
  })
}

// Otherwise a shift that's owed pay could drop out of every warning.
pub fn withdrawn_invitations_have_no_accounts(before: State, after: State, tx: Tx) -> Bool {
  after.withdrawn.all_changes(before.withdrawn, (id, _, new_row) => {
    new_row is not none and tx.members.get(id) is none
  })
}

pub fn shifts_have_nights(before: State, after: State) -> Bool {
  after.all_shifts()
      .all_changes(before.all_shifts(), (key, _, shift) => shift is none or after.nights.has(key.0))
    and after.nights.all_changes(
      before.nights,
      (date, _, night) => night is not none or after.all_shifts().count_under(date) == 0,
    )
}

// ## Volunteering and leaving

// This is the one way that a tick changes without its sorter, or once they've left.
fn undoes_sending_home(old_shift: Shift?, shift: Shift) -> Bool {
  old_shift?.exit?.kind == :sent_home and shift.exit is none and shift.volunteered_at is none
}

pub fn ticks_are_own(before: State, after: State, tx: Tx) -> Bool {
  after.all_shifts().all_changes(before.all_shifts(), (key, old_shift, new_shift) => {
    shift = new_shift else return true
    key.1 == tx.user_id
      or shift.volunteered_at == old_shift?.volunteered_at
      or undoes_sending_home(old_shift, shift)
  })
}

// They have to be a volunteer both before and after, so a change can't tick and release in one go.
pub fn only_volunteers_are_released(before: State, after: State) -> Bool {
  after.all_shifts().all_changes(before.all_shifts(), (_, old_shift, new_shift) => {
    new_shift?.exit?.kind != :released
      or (old_shift?.volunteered_at is not none and new_shift?.volunteered_at is not none)
  })
}

// A release takes a tick, and a tick has its true time, so any release after this rests on a new
// one.
pub fn sending_home_ends_a_tick(before: State, after: State) -> Bool {
  after.all_shifts().all_changes(before.all_shifts(), (_, old_shift, new_shift) => {
    old_shift?.exit?.kind != :sent_home or new_shift?.volunteered_at is none
  })
}

pub fn exits_are_by_supervisors(before: State, after: State, tx: Tx) -> Bool {
  after.all_shifts().all_changes(before.all_shifts(), (key, old_shift, new_shift) => {
    shift = new_shift else return true
    if shift.exit == old_shift?.exit { return true }
    is_by_supervisor(tx)
      and key.1 != tx.user_id
      and (shift.exit is none
        or (before.nights.get(key.0) is some(night) and night.starts <= tx.now))
  })
}

pub fn early_finishes_stand(before: State, after: State, tx: Tx) -> Bool {
  after.all_shifts().all_changes(before.all_shifts(), (_, old_shift, new_shift) => {
    exit = old_shift?.exit else return true
    shift = new_shift else return true  // `crews_are_kept` covers a shift that's removed.
    exit.kind is :absent or shift.exit == exit or (shift.exit is none and tx.now <= exit.at + 10m)
  })
}

// The line is ordered by these moments, and the time for undoing an exit is counted from its own.
pub fn moments_are_true(before: State, after: State, tx: Tx) -> Bool {
  after.all_shifts().all_changes(before.all_shifts(), (_, old_shift, new_shift) => {
    Shift { volunteered_at, exit } = new_shift else return true
    (volunteered_at is none
        or volunteered_at == old_shift?.volunteered_at
        or volunteered_at == tx.now)
      and (exit is none or exit == old_shift?.exit or exit?.at == tx.now)
  })
}

// Otherwise a volunteer who was kept all night could be released afterward, and lose their turn.
// An absence may be marked at any time.
pub fn finished_shifts_are_closed(before: State, after: State, tx: Tx) -> Bool {
  after.all_shifts().all_changes(before.all_shifts(), (key, old_shift, new_shift) => {
    shift = new_shift else return true
    if undoes_sending_home(old_shift, shift) { return true }
    is_let_go = shift.exit != old_shift?.exit and shift.exit?.kind is some(:released | :sent_home)
    if not is_let_go and shift.volunteered_at == old_shift?.volunteered_at { return true }
    night = before.nights.get(key.0) else return false
    old_shift?.exit is none and (tx.now < night.starts or tx.now < night.ends)
  })
}

// ## Sheets

// The rules and the history look inside everyone's sheets. A claim in main.stet keeps queries and
// mutations from calling this.
pub fn opened<T: Copy>(stored: Private<T>?) -> T? {
  // If this missed a sheet, the rules would pass without looking at it.
  claim (result is none) == (stored is none)

  row = try stored
  row.read(private_rows.read_as(row.owner))
}

pub fn times_are_own(before: State, after: State, tx: Tx) -> Bool {
  after.sheets.all_changes(before.sheets, (key, old_row, new_row) => {
    key.1 == tx.user_id
      or opened(old_row)?.times == opened(new_row)?.times
      or accepts_correction(before, after, tx, key)
  })
}

pub fn sheets_fix_their_shifts(before: State, after: State) -> Bool {
  after.all_shifts().all_changes(before.all_shifts(), (key, old_shift, new_shift) => {
    old_shift is none or new_shift is none or not before.sheets.has(key)
  })
}

pub fn decisions_are_by_supervisors(before: State, after: State, tx: Tx) -> Bool {
  after.sheets.all_changes(before.sheets, (key, _, new_row) => {
    sheet = opened(new_row) else return true
    sheet.status is :handed_in or (is_by_supervisor(tx) and key.1 != tx.user_id)
  })
}

// So a returned sheet isn't accepted until its sorter has answered, and nobody else can answer for
// them.
pub fn sheets_take_turns(before: State, after: State, tx: Tx) -> Bool {
  after.sheets.all_changes(before.sheets, (key, old_row, new_row) => {
    sheet = opened(new_row) else return true
    match sheet.status {
      :handed_in => key.1 == tx.user_id
      :returned(_) | :accepted(_) =>
        opened(old_row)?.status == :handed_in or accepts_correction(before, after, tx, key)
    }
  })
}

pub fn accepted_pay_is_due(before: State, after: State) -> Bool {
  after.sheets.all_changes(before.sheets, (key, _, new_row) => {
    sheet = opened(new_row) else return true
    :accepted(pay) = sheet.status else return true
    after.nights.get(key.0) is some(night)
      and after.all_shifts().get(key) is some(shift)
      and is_due(pay, night, shift, sheet.times)
  })
}

// This states the brief's rule afresh, so that a slip in share/pay.stet can't pass it.
pub fn is_due(pay: Pay, night: Night, shift: Shift, times: Times) -> Bool {
  worked = (times.ends - times.starts).ms() / 60_000
  gave_up_guarantee = match shift.exit?.kind {
    some(:released) => true
    some(:sent_home) => false
    some(:absent) => return false
    none => times.chose_to_leave
  }

  if times.did_not_work { return pay == Pay {} }

  due = if gave_up_guarantee { worked } else { max(worked, night.guarantee) }
  pay.worked == worked
    and pay.top_up == due - worked
    and pay.given_up == max(worked, night.guarantee) - due
}

pub fn accepted_sheets_are_only_corrected(before: State, after: State, tx: Tx) -> Bool {
  after.sheets.all_changes(before.sheets, (key, old_row, _) => {
    opened(old_row)?.is_accepted() != true or accepts_correction(before, after, tx, key)
  })
}

pub fn sheets_are_for_the_past(before: State, after: State, tx: Tx) -> Bool {
  after.sheets.all_changes(before.sheets, (key, old_row, new_row) => {
    times = opened(new_row)?.times else return true
    times == opened(old_row)?.times
      or times.ends <= tx.now
      or accepts_correction(before, after, tx, key)  // That was tested when it was handed in.
  })
}

pub fn sheets_have_shifts(before: State, after: State) -> Bool {
  after.sheets.all_changes(before.sheets, (key, _, new_row) => {
    row = new_row else return true
    row.owner == key.1 and after.all_shifts().has(key)
  })
    and after.all_shifts().all_changes(
      before.all_shifts(),
      (key, _, shift) => shift is not none or not after.sheets.has(key),
    )
}

// A sheet that's only edited isn't tested again, since that can't break this.
pub fn absentees_have_no_sheets(before: State, after: State) -> Bool {
  after.sheets.all_changes(before.sheets, (key, old_row, _) => {
    old_row is not none or after.all_shifts().get(key)?.exit?.kind != :absent
  })
    and after.all_shifts().all_changes(
      before.all_shifts(),
      (key, _, shift) => shift?.exit?.kind != :absent or not after.sheets.has(key),
    )
}

// ## Corrections

// A supervisor makes the times that another has waiting into their accepted sheet.
fn accepts_correction(before: State, after: State, tx: Tx, key: ShiftKey) -> Bool {
  some(:waiting(times)) = opened(before.corrections.get(key)) else return false
  is_by_supervisor(tx)
    and key.1 != tx.user_id
    and opened(before.sheets.get(key))?.is_accepted() == true
    and opened(after.sheets.get(key)) is some(sheet)
    and sheet.times == times
    and sheet.is_accepted()
    and not after.corrections.has(key)
}

pub fn corrections_are_own(before: State, after: State, tx: Tx) -> Bool {
  after.corrections.all_changes(before.corrections, (key, _, new_row) => {
    some(:waiting(times)) = opened(new_row) else return true
    key.1 == tx.user_id
      and opened(before.sheets.get(key))?.is_accepted() == true
      and not times.note.is_blank()
      and times.ends <= tx.now
  })
}

pub fn corrections_take_turns(before: State, after: State, tx: Tx) -> Bool {
  after.corrections.all_changes(before.corrections, (key, old_row, new_row) => {
    is_own = key.1 == tx.user_id
    match (opened(old_row), opened(new_row)) {
      (_, some(:waiting(_))) => is_own
      (some(:waiting(_)), none) => is_own or accepts_correction(before, after, tx, key)
      (some(:waiting(_)), some(:declined(_)))
        | (none | some(:declined(_)), some(:requested(_)))
        | (some(:requested(_)), none) => is_by_supervisor(tx) and not is_own
      else => false
    }
  })
}

// Otherwise someone who was sent home would lose the guarantee.
pub fn only_corrections_deny_work(before: State, after: State) -> Bool {
  after.sheets.all_changes(before.sheets, (_, _, new_row) => {
    sheet = opened(new_row) else return true
    sheet.status is not :handed_in or not sheet.times.did_not_work
  })
    and after.corrections.all_changes(before.corrections, (key, _, new_row) => {
      some(:waiting(times)) = opened(new_row) else return true
      not times.did_not_work or after.all_shifts().get(key)?.exit?.kind != :sent_home
    })
}

pub fn full_histories_stop_corrections(before: State, after: State, tx: Tx) -> Bool {
  after.corrections.all_changes(before.corrections, (key, old_row, _) => {
    key.1 != tx.user_id
      or before.history.count_under(key) < 100
      or opened(old_row) is some(:requested(_))
  })
}

pub fn corrections_have_sheets(before: State, after: State) -> Bool {
  after.corrections.all_changes(before.corrections, (key, _, new_row) => {
    row = new_row else return true
    row.owner == key.1 and after.sheets.has(key)
  })
}

// ## Pay runs

pub fn payments_in(row: Private<Sent>?) -> List<Payment> { opened(row)?.payments else [] }

pub fn runs_are_closed_in_turn(before: State, after: State, tx: Tx) -> Bool {
  after.runs.all_changes(before.runs, (number, old_run, new_run) => {
    if old_run is not none { return true }
    is_by_supervisor(tx)
      and number == before.runs.size() + 1
      and new_run?.closed_by == tx.user_id
      and new_run?.closed_by_name == before.names.get(tx.user_id)
      and new_run?.closed_at == tx.now
  })
}

// What a shift has been sent only ever gains one payment, from a run that's closing and covers it.
pub fn closed_runs_are_fixed(before: State, after: State) -> Bool {
  after.runs.all_old_rows(before.runs, _ => false)
    and after.sent.all_changes(before.sent, (key, old_row, new_row) => {
      payments = payments_in(new_row)
      latest = payments.last() else return false
      payments[..payments.size - 1] == payments_in(old_row)
        and not before.runs.has(latest.run)
        and after.runs.get(latest.run) is some(run)
        and key.0 <= run.last_night
    })
}

pub fn runs_send_the_accepted_pay(before: State, after: State) -> Bool {
  after.runs.all_changes(before.runs, (_, _, new_run) => {
    run = new_run else return true
    after.all_shifts().all().keys().all(key => key.0 > run.last_night or is_paid_up(after, key))
  })
}

// This doesn't call `runs.unsent`, which it checks.
fn is_paid_up(db: State, key: ShiftKey) -> Bool {
  claim result == settled.is_paid_up(db, key)

  due = if opened(db.sheets.get(key))?.status is some(:accepted(pay)) { pay } else { Pay {} }
  payments = payments_in(db.sent.get(key))
  payments.sum(payment => payment.worked) == due.worked
    and payments.sum(payment => payment.top_up) == due.top_up
}

pub fn run_totals_add_up(before: State, after: State) -> Bool {
  after.runs.total_change(before.runs, run => run.paid)
    == after.sent.total_change(before.sent, row => {
      payments_in(row).sum(payment => payment.worked + payment.top_up)
    })
}

pub fn payments_have_sheets(before: State, after: State) -> Bool {
  after.sent.all_changes(before.sent, (key, _, new_row) => {
    row = new_row else return true
    row.owner == key.1 and after.sheets.has(key)
  })
}

// ## History

pub fn history_only_grows(before: State, after: State) -> Bool {
  after.history.all_old_rows(before.history, _ => false)
}

// A history is kept for good, so one person mustn't be able to fill the server with it. Its sorter
// can still untick, and hand in a sheet, but can't then undo either by themselves.
pub fn full_histories_stop_growing(before: State, after: State, tx: Tx) -> Bool {
  after.all_shifts().all_changes(before.all_shifts(), (key, _, new_shift) => {
    key.1 != tx.user_id
      or before.history.count_under(key) < 100
      or new_shift?.volunteered_at is none
  })
    and after.sheets.all_changes(before.sheets, (key, old_row, _) => {
      key.1 != tx.user_id
        or before.history.count_under(key) < 100
        or opened(old_row)?.status != :handed_in
    })
}
