// A week's pay, for a sorter and for payroll. Only accepted sheets count.
import csv
import error
import time { Date, TimeOfDay }
import server/backend { Now, Staff, User }
import server/http
import server/sheets as spreadsheets
import server/verbs { Verbs }
import ../share/pay
import ../share/pay { Pay }
import ./access
import ./nights
import ./state { database, State }
import ./statements
import ./statements { Statement }

pub data OwnWeek { monday: Date, shifts: List<Statement>, total: Pay }

// `unsettled` counts the shifts that have been worked, but whose sheets aren't accepted yet.
pub data SorterWeek { key id: Text, name: Text, accepted: Int, unsettled: Int, total: Pay }

pub data Payroll { monday: Date, sorters: List<SorterWeek>, total: Pay }

export query mine(user: User, db: State, now: Now, week: Date?) -> OwnWeek {
  monday = (week else nights.working_date(db, now)).monday()
  shifts = access.own_shifts(db, user, since: monday)
    .filter(((date, _)) => date.monday() == monday)
    .map(((date, _)) => statements.of(db, user, now, (date, user.id)))
  OwnWeek { monday, shifts, total: accepted_total(shifts) }
}

export query everyone(staff: Staff, db: State, now: Now, week: Date?) -> Payroll {
  monday = (week else nights.working_date(db, now)).monday()
  shifts = shifts_in_week(db, staff, now, monday)
  var by_sorter = Map<Text, List<Statement>>()
  for shift in shifts { by_sorter.get_or_insert(shift.sorter_id, []).push(shift) }

  sorters = by_sorter.map((id, theirs) => SorterWeek {
    id,
    name: theirs[0].name,
    accepted: theirs.count(shift => shift.stage is :accepted),
    unsettled: theirs.count(shift => shift.stage.is_unsettled()),
    total: accepted_total(theirs),
  })

  Payroll { monday, sorters, total: accepted_total(shifts) }
}

fn shifts_in_week(db: State, staff: Staff, now: Moment, week: Date) -> List<Statement> {
  dates = nights.week_of(week)
  access.shift_keys(db, staff, dates[0], dates[dates.size - 1])
    .map(key => statements.of(db, User.of_staff(staff), now, key))
}

fn accepted_total(shifts: [Statement]) -> Pay {
  pay.total(shifts.filter(shift => shift.stage is :accepted).filter_map(shift => shift.sheet?.pay))
}

pub fn add_download(edit router: backend.Router) {
  router.read("GET /payroll/:week", (staff: Staff, request: http.Request, now: Now, week: Date) => {
    emails = Map.of(database.members().list().items, member => (member.id, member.name))
    database.read(request, db => download(db, staff, now, week, emails))
  })
}

fn download(
  db: State,
  staff: Staff,
  now: Moment,
  week: Date,
  emails: Map<Text, Text>,
) -> http.Response {
  shifts = shifts_in_week(db, staff, now, week) catch e { fail error.other("payroll: {e}") }
  spreadsheets.download("payroll-{week.monday()}.csv", payroll_file(shifts, emails))
}

// Two sorters may share a name, so each row has an email address too.
fn payroll_file(shifts: [Statement], emails: Map<Text, Text>) -> csv.Writer {
  var file = csv.Writer.for_people(',', [:general, :words, :words])
  file.write_row([
    "Night", "Sorter", "Email", "Started", "Finished", "Ending", "Minutes worked", "Minutes added",
    "Minutes paid",
  ])
  for shift in shifts {
    if shift.stage is not :accepted { continue }
    sheet = shift.sheet else panic("an accepted shift has a sheet")
    file.write_row([
      "{shift.date}",
      shift.name,
      emails.get(shift.sorter_id) else "",
      clock_text(sheet.entry.starts),
      clock_text(sheet.entry.ends),
      sheet.ending.name.replace("_", " "),
      "{sheet.pay.worked}",
      "{sheet.pay.top_up}",
      "{sheet.pay.paid()}",
    ])
  }

  file
}

fn clock_text(reading: TimeOfDay) -> Text {
  "{reading.hour.zero_pad(2)}:{reading.minute.zero_pad(2)}"
}
