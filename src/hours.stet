// A week's pay, for a sorter and for a supervisor's report. Only accepted sheets count. Nobody pays
// from the report: payroll gets the files in runs.stet.
import csv
import error
import time { Date, TimeOfDay }
import server/backend { Now, Staff, User }
import server/http
import server/sheets as spreadsheets
import server/verbs { Verbs }
import ../share/pay
import ../share/pay { Pay }
import ./access
import ./history
import ./nights
import ./settled
import ./state { database, ShiftKey, State }
import ./statements
import ./statements { Statement }
import ./wall_clock

pub data OwnWeek { monday: Date, shifts: List<Statement>, total: Pay }

// `unsettled` counts the shifts that have been worked, but whose sheets aren't accepted yet.
// `awaits_sorter` is whether any shift that has begun needs them to hand in a sheet.
pub data SorterWeek {
  key id: Text,
  name: Text,
  accepted: Int,
  unsettled: Int,
  awaits_sorter: Bool,
  total: Pay,
}

// `not_yet_due` counts the shifts that are under way or still to come, and have no sheet.
pub data Report { monday: Date, sorters: List<SorterWeek>, not_yet_due: Int, total: Pay }

export query mine(user: User, db: State, now: Now, week: Date?) -> OwnWeek {
  claim if succeeds and week is some(date) { result.monday == date.monday() }
  claim if succeeds {
    settled.is_total(result.total, db, own_keys(db, user, result.monday))
  }

  monday = (week else nights.working_date(db, now)).monday()
  shifts = statements_of(db, user, now, own_keys(db, user, monday))
  OwnWeek { monday, shifts, total: accepted_total(shifts) }
}

export query everyone(staff: Staff, db: State, now: Now, week: Date?) -> Report {
  claim if succeeds and week is some(date) { result.monday == date.monday() }
  claim if succeeds {
    settled.is_total(result.total, db, all_keys(db, staff, result.monday))
  }

  claim if succeeds {
    is_by_sorter(result.sorters, db, all_keys(db, staff, result.monday))
  }

  monday = (week else nights.working_date(db, now)).monday()
  shifts = statements_of(db, User.of_staff(staff), now, all_keys(db, staff, monday))
  Report {
    monday,
    sorters: sorter_weeks(shifts),
    not_yet_due: shifts.count(shift => shift.stage is :not_yet_due),
    total: accepted_total(shifts),
  }
}

fn sorter_weeks(shifts: [Statement]) -> List<SorterWeek> {
  claim every db: State {
    if every shift in shifts { shift.is_as_saved(db) } { is_by_sorter(result, db, keys_of(shifts)) }
  }

  groups = by_sorter(shifts)
  prove every id, theirs in groups {
    identical(keys_of(theirs), keys_of(shifts).filter(key => key.1 == id))
  }

  groups.map((id, theirs) => SorterWeek {
    id,
    name: theirs[0].name,
    accepted: theirs.count(shift => shift.stage.is_paid()),
    unsettled: theirs.count(shift => shift.stage.is_unsettled()),
    awaits_sorter: theirs.any(shift => shift.awaits_sorter),
    total: accepted_total(theirs),
  })
}

// Everyone who had a shift has one row, which adds up just their own.
spec fn is_by_sorter(rows: [SorterWeek], db: State, keys: [ShiftKey]) -> Bool {
  (every key in keys { rows.any(row => row.id == key.1) })
    and (every i in 0..rows.size {
      every j in 0..i { rows[i].id != rows[j].id }
    })
    and every row in rows {
      settled.is_total(row.total, db, keys.filter(key => key.1 == row.id))
    }
}

// The week's shifts, each once. The claims on totals rest on these two.
fn own_keys(db: State, user: User, monday: Date) -> List<ShiftKey> {
  claim settled.has_no_repeats(result)
  claim every key: ShiftKey {
    result.has(key)
      == (key.1 == user.id and settled.is_in_week(key.0, monday) and db.shift_at(key) is not none)
  }

  nights.week_from(monday)
    .filter(date => access.find_own_shift(db, user, date) is not none)
    .map(date => (date, user.id))
}

fn all_keys(db: State, staff: Staff, monday: Date) -> List<ShiftKey> {
  claim settled.has_no_repeats(result)
  claim every key: ShiftKey {
    result.has(key) == (settled.is_in_week(key.0, monday) and db.shift_at(key) is not none)
  }

  dates = nights.week_from(monday)
  access.shift_keys(db, staff, dates[0], dates[dates.size - 1])
}

fn statements_of(db: State, user: User, now: Moment, keys: [ShiftKey]) -> List<Statement> {
  claim if succeeds { are_statements_of(result, db, keys) }

  keys.map(key => statements.of(db, user, now, key))
}

spec fn are_statements_of(shifts: [Statement], db: State, keys: [ShiftKey]) -> Bool {
  identical(keys, keys_of(shifts)) and every shift in shifts { shift.is_as_saved(db) }
}

spec fn keys_of(shifts: [Statement]) -> [ShiftKey] {
  shifts.map(shift => (shift.date, shift.sorter_id))
}

fn by_sorter(shifts: [Statement]) -> Map<Text, List<Statement>> {
  claim every shift in shifts { result.has(shift.sorter_id) }
  claim every id, theirs in result {
    identical(theirs, shifts.filter(shift => shift.sorter_id == id))
  }

  var groups = Map<Text, List<Statement>>()
  for shift in shifts { groups.get_or_insert(shift.sorter_id, []).push(shift) }
  groups
}

fn accepted_total(shifts: [Statement]) -> Pay {
  claim every db: State {
    if every shift in shifts { shift.is_as_saved(db) } {
      settled.is_total(result, db, keys_of(shifts))
    }
  }

  pay.total(shifts.map(accepted_pay))
}

fn accepted_pay(shift: Statement) -> Pay {
  if shift.stage.is_paid() and shift.sheet is some(sheet) { sheet.pay } else { Pay {} }
}

// This is the report. Its address is from before there were pay runs.
pub fn add_download(edit router: backend.Router) {
  router.read("GET /payroll/:week", (staff: Staff, request: http.Request, now: Now, week: Date) => {
    emails = Map.of(database.members().list().items, member => (member.id, member.name))
    database.read(request, db => download(db, staff, now, week, emails))
  })
}

fn download(
  db: State,
  staff: Staff,
  now: Moment,
  week: Date,
  emails: Map<Text, Text>,
) -> http.Response {
  rows = file_rows(db, staff, now, week, emails) catch e { fail error.other("report: {e}") }
  var file = csv.Writer.for_people(',', [:general, :words, :words])
  file.write_row([
    "Night", "Sorter", "Email", "Started", "Finished", "Ending", "Minutes worked", "Minutes added",
    "Minutes paid", "Accepted",
  ])
  for row in rows { file.write_row(row) }

  spreadsheets.download("hours-report-{week.monday()}.csv", file)
}

fn file_rows(
  db: State,
  staff: Staff,
  now: Moment,
  week: Date,
  emails: Map<Text, Text>,
) -> List<List<Text>> {
  spec accepted =
    all_keys(db, staff, week.monday()).filter(key => settled.pay_of(db, key) is not none)
  claim if succeeds {
    result.size == accepted.size
      and every i, row in result { is_row_for(row, db, accepted[i], emails) }
  }

  shifts = statements_of(db, User.of_staff(staff), now, all_keys(db, staff, week.monday()))
  only_accepted(shifts).map(shift => file_row(db, staff, shift, emails))
}

fn only_accepted(shifts: [Statement]) -> List<Statement> {
  claim every db: State {
    if every shift in shifts { shift.is_as_saved(db) } {
      are_statements_of(
        result,
        db,
        keys_of(shifts).filter(key => settled.pay_of(db, key) is not none),
      )
    }
  }

  shifts.filter(shift => shift.stage.is_paid())
}

spec fn is_row_for(row: [Text], db: State, key: ShiftKey, emails: Map<Text, Text>) -> Bool {
  settled.pay_of(db, key) is some(saved)
    and row.size == 10
    and row[0] == "{key.0}"
    and row[2] == (emails.get(key.1) else "")
    and row[6] == "{saved.worked}"
    and row[7] == "{saved.top_up}"
    and row[8] == "{saved.worked + saved.top_up}"
}

// Two sorters may share a name, so each row has an email address too.
fn file_row(db: State, staff: Staff, shift: Statement, emails: Map<Text, Text>) -> List<Text> {
  claim if succeeds and shift.is_as_saved(db) and shift.stage is :accepted {
    is_row_for(result, db, (shift.date, shift.sorter_id), emails)
  }

  sheet = shift.sheet else panic("an accepted shift has a sheet")
  [
    "{shift.date}",
    shift.name,
    emails.get(shift.sorter_id) else "",
    clock_text(sheet.entry.starts),
    clock_text(sheet.entry.ends),
    sheet.ending.name.replace("_", " "),
    "{sheet.pay.worked}",
    "{sheet.pay.top_up}",
    "{sheet.pay.paid()}",
    accepted_text(db, staff, shift),
  ]
}

// When its sheet was last accepted, by that night's clocks.
fn accepted_text(db: State, staff: Staff, shift: Statement) -> Text {
  events = access.history(db, User.of_staff(staff), (shift.date, shift.sorter_id))
  moment = history.accepted_at(events) else panic("every acceptance is in its shift's history")
  local = wall_clock.of(nights.found(db, shift.date)).to_local(moment)
  "{local.date} {clock_text(local.time)}"
}

fn clock_text(reading: TimeOfDay) -> Text {
  "{reading.hour.zero_pad(2)}:{reading.minute.zero_pad(2)}"
}
