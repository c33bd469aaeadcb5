// Pay runs, which record what payroll has been sent.
import calls { Seen }
import codec
import csv
import error
import sha256 { Sha256 }
import time { Date }
import server/backend { Now, Staff, Tx, User }
import server/http
import server/private_rows { Private }
import server/sheets as spreadsheets
import server/verbs { Verbs }
import ../share/pay { Pay }
import ./access
import ./account
import ./nights
import ./rules
import ./settled
import ./state { database, Payment, Run, Sent, ShiftKey, State }
import ./statements

// Returns how a shift's accepted minutes differ from those that have been sent, or none if they
// don't. The pay may be the same even so.
pub fn unsent(db: State, user: User, key: ShiftKey) -> Pay? {
  claim if succeeds { (result is none) == settled.is_paid_up(db, key) }

  due = if access.sheet(db, user, key)?.status is some(:accepted(pay)) { pay } else { Pay {} }
  payments = access.payments(db, user, key)
  difference = Pay {
    worked: due.worked - payments.sum(payment => payment.worked),
    top_up: due.top_up - payments.sum(payment => payment.top_up),
  }

  if difference == Pay {} { none } else { difference }
}

// ## The next run

data Row { shift: ShiftKey, difference: Pay }

fn rows_through(db: State, staff: Staff, last_night: Date) -> List<Row> {
  claim if succeeds {
    every row in result { row.shift.0 <= last_night }
  }

  claim if succeeds {
    every key: ShiftKey {
      if key.0 <= last_night and db.shift_at(key) is not none {
        settled.is_paid_up(db, key) or result.any(row => row.shift == key)
      }
    }
  }

  user = User.of_staff(staff)
  access.shift_keys_through(db, staff, last_night)
    .filter_map(key => Row { shift: key, difference: try unsent(db, user, key) })
}

// All that closing a run depends on. A first run may have more rows than a request can hold, so
// `fingerprint` stands for them.
pub data Proposal { number: Int, last_night: Date, rows: Int, paid: Int, fingerprint: Text }

fn proposal_for(db: State, last_night: Date, rows: [Row]) -> Proposal {
  claim result.number == db.runs.size() + 1

  var hash = Sha256()
  for Row { shift, difference } in rows {
    hash.add("{shift.0} {shift.1} {difference.worked} {difference.top_up}\n")
  }

  Proposal {
    number: db.runs.size() + 1,
    last_night,
    rows: rows.size,
    paid: rows.sum(row => row.difference.paid()),
    fingerprint: codec.hex(hash.digest()),
  }
}

pub data SorterTotal { key id: Text, name: Text, rows: Int = 0, worked: Int = 0, top_up: Int = 0 }

// `unaccepted` counts the shifts up to its last night with no accepted sheet, apart from absences
// and withdrawn invitations, and `corrections` those with one waiting.
pub data NextRun {
  proposal: Proposal,
  sorters: List<SorterTotal>,
  unaccepted: Int,
  corrections: Int,
}

export query next(staff: Staff, db: State, now: Now, last_night: Date?) -> NextRun {
  last = last_night else latest_sunday(db, now)
  (user, rows) = (User.of_staff(staff), rows_through(db, staff, last))
  NextRun {
    proposal: proposal_for(db, last, rows),
    sorters: sorter_totals(db, rows),
    unaccepted: access.shift_keys_through(db, staff, last)
      .count(key => statements.stage(db, user, now, key).is_unaccepted()),
    corrections: access.waiting_correction_keys(db, staff).count(key => key.0 <= last),
  }
}

fn latest_sunday(db: State, now: Moment) -> Date {
  nights.working_date(db, now).monday().plus_days(-1) else panic("the calendar began long ago")
}

fn sorter_totals(db: State, rows: [Row]) -> List<SorterTotal> {
  var totals = Map<Text, SorterTotal>()
  for Row { shift: (_, id), difference } in rows {
    edit total = totals.get_or_insert(id, SorterTotal { id, name: account.name_of(db, id) })
    total.rows += 1
    total.worked += difference.worked
    total.top_up += difference.top_up
  }

  totals.values()
}

// ## Closing

export mutation close(staff: Staff, edit db: State, edit tx: Tx, seen: Seen<Proposal>) {
  // The run has the number, the last night and the total that the supervisor was shown.
  claim if succeeds {
    db.runs.row(seen.value.number) is some(run)
      and (run.last_night, run.paid) == (seen.value.last_night, seen.value.paid)
  }

  Proposal { number, last_night, paid, .. } = seen.value
  rows = rows_through(db, staff, last_night)
  if rows.is_empty() {
    fail calls.invalid("There's nothing to send up to {nights.name(last_night)}.")
  }

  seen.check_unchanged(
    proposal_for(db, last_night, rows),
    message: "This run has changed since you saw it. Check it, and then close it again.",
  )
  send_all(edit db, staff, tx, number, rows)
  db.runs.insert(number, Run {
    last_night,
    paid,
    closed_at: tx.now,
    closed_by: tx.user_id,
    closed_by_name: db.names.get(tx.user_id),
  })
}

fn send_all(edit db: State, staff: Staff, tx: Tx, number: Int, rows: [Row]) {
  claim if succeeds {
    every row in rows { settled.is_paid_up(db, row.shift) }
  }

  claim if succeeds {
    every key: ShiftKey {
      db.sent.row(key) == (old db).sent.row(key)
        or (rows.any(row => row.shift == key) and is_just_sent(old db, db, number, key))
    }
  }

  for done, row in rows {
    invariant every earlier in rows[..done] { settled.is_paid_up(db, earlier.shift) }
    invariant every key: ShiftKey {
      db.sent.row(key) == (old db).sent.row(key)
        or (rows.any(it => it.shift == key) and is_just_sent(old db, db, number, key))
    }

    send(edit db, staff, tx, number, row.shift)
  }
}

// That run has added one payment to the shift's, which leaves it paid up.
spec fn is_just_sent(before: State, after: State, number: Int, key: ShiftKey) -> Bool {
  payments = rules.payments_in(after.sent.row(key))
  payments.last()?.run == number
    and payments[..payments.size - 1] == rules.payments_in(before.sent.row(key))
    and settled.is_paid_up(after, key)
}

fn send(edit db: State, staff: Staff, tx: Tx, number: Int, key: ShiftKey) {
  claim if succeeds {
    not settled.is_paid_up(old db, key) and is_just_sent(old db, db, number, key)
  }

  claim db.sent.differs_only_at((old db).sent, key)

  (user, sorter_id) = (User.of_staff(staff), key.1)
  difference = unsent(db, user, key) else panic("a run has one row for each shift that it sends")
  var payments = access.payments(db, user, key)
  payments.push(Payment {
    run: number,
    name: account.name_of(db, sorter_id),
    email: tx.members.get(sorter_id)?.name else panic("whoever has handed in keeps their account"),
    worked: difference.worked,
    top_up: difference.top_up,
  })

  db.sent.put(key, Private(sorter_id, Sent { payments }))
}

// ## Closed runs

pub data ShownRun {
  key number: Int,
  last_night: Date,
  paid: Int,
  closed_by: Text,
  closed_at: Moment,
}

// Newest first.
export query closed(_: Staff, db: State) -> List<ShownRun> {
  db.runs.all().reversed().to_list().map(((number, run)) => ShownRun {
    number,
    last_night: run.last_night,
    paid: run.paid,
    closed_by: account.name_on_record(db, run.closed_by, run.closed_by_name),
    closed_at: run.closed_at,
  })
}

pub fn add_download(edit router: backend.Router) {
  router.read("GET /run-files/:number", (staff: Staff, request: http.Request, number: Int) => {
    database.read(request, db => download(db, staff, number))
  })
}

// This reads only what the run saved, so the file is the same each time.
fn download(db: State, staff: Staff, number: Int) -> http.Response {
  if not db.runs.has(number) { fail error.not_found() }

  var file = csv.Writer.for_people(',', [:general, :general, :words, :words])
  file.write_row([
    "Run", "Night", "Sorter", "Email", "Kind", "Minutes worked", "Minutes added", "Minutes paid",
  ])
  rows = access.keys_in_run(db, staff, number)
      .map(key => file_row(db, staff, number, key)) catch e {
    fail error.other("pay run: {e}")
  }

  for row in rows.sorted_by(cells => (cells[1], cells[3])) { file.write_row(row) }

  spreadsheets.download("pay-run-{number}.csv", file)
}

fn file_row(db: State, staff: Staff, number: Int, key: ShiftKey) -> List<Text> {
  payments = access.payments(db, User.of_staff(staff), key)
  earlier = payments.find_where(payment => payment.run == number)
    else panic("the index only has the shifts that the run sent")
  Payment { name, email, worked, top_up, .. } = payments[earlier]
  [
    "{number}",
    "{key.0}",
    name,
    email,
    if earlier == 0 { "sheet" } else { "correction" },
    "{worked}",
    "{top_up}",
    "{worked + top_up}",
  ]
}
