// What the scenes share. A scene starts on Monday, March 1, 2027, just after 09:00 UTC.
import calls { Edit, Seen }
import time { Date, TimeOfDay }
import server/scenarios { TestClient, anonymous, wait }
import ./account { signed_in }
import ./correction_review { Amendment }
import ./corrections
import ./crews
import ./entries { Entry }
import ./exits { Pick }
import ./floor
import ./nights { Terms }
import ./people { id_of, invited }
import ./review { Submission }
import ./runs
import ./sheets
import ./shifts

pub fn march(day: Int) -> Date { Date.of(2027, 3, day) else panic("March has no such day") }

pub fn clock(text: Str) -> TimeOfDay { TimeOfDay.parse(text) else panic("that isn't a time") }

pub fn terms(starts: Str = "22:00", ends: Str = "04:00", guarantee: Int = 240) -> Terms {
  Terms { starts: clock(starts), ends: clock(ends), guarantee }
}

// Lets time pass until that day of March and that time, in UTC.
pub fn wait_until(day: Int, time: Str) { wait(march(day).at(clock(time)) - Clock.now(), jumps: 1) }

// Plans those nights of March, from 22:00 to 04:00 UTC with four hours guaranteed.
pub fn plan_nights(supervisor: TestClient, days: [Int], crew_ids: [Text] = []) {
  supervisor.send(Server.nights.plan(days.map(march), terms(), "UTC", crew_ids))
}

pub data TestSorter { client: TestClient, id: Text }

// They join, but are on no crew yet.
pub fn invite_sorters(names: [Str]) -> List<TestSorter> {
  names.map(name => {
    (client, id) = invited(name)
    TestSorter { client, id }
  })
}

// Invites these sorters, and puts them all on the nights of `days`. Returns them after whoever
// planned those, who is the admin unless a `supervisor` is named.
pub fn hub(
  names: [Str],
  days: [Int] = [1],
  supervisor: Str? = none,
) -> (TestClient, List<TestSorter>) {
  sorters = invite_sorters(names)
  boss = if supervisor is some(name) { invited(name, :supervisor).0 } else { signed_in("admin") }
  plan_nights(boss, days, sorters.map(sorter => sorter.id))
  (boss, sorters)
}

// Invites Flo, who doesn't join, and adds her to those nights. Her client isn't signed in.
pub fn invite_flo(supervisor: TestClient, days: [Int] = [1]) -> TestSorter {
  supervisor.send(Server.people.invite("Flo", "flo@example.com", :sorter))
  id = id_of(supervisor, "flo")
  for day in days { supervisor.send(Server.crews.add(march(day), id)) }
  TestSorter { client: anonymous(), id }
}

// The names of those who are still at work that night, in turn.
pub fn line_on(supervisor: TestClient, day: Int) -> List<Text> {
  supervisor.send(Server.floor.night(march(day))).at_work.map(row => row.sorter.name)
}

// They volunteer in this order, a second apart.
pub fn tick(sorters: [TestSorter], day: Int = 1) {
  for sorter in sorters {
    sorter.client.send(Server.shifts.set_volunteer(march(day), true))
    wait(1s)
  }
}

pub fn release(sorter: TestSorter) -> Pick {
  Pick { sorter_id: sorter.id, way: :release, was_volunteer: true }
}

pub fn send_home(sorter: TestSorter) -> Pick {
  Pick { sorter_id: sorter.id, way: :send_home, was_volunteer: false }
}

pub fn hand_in(
  sorter: TestSorter,
  starts: Str,
  ends: Str,
  day: Int = 1,
  chose_to_leave: Bool = false,
  note: Str = "",
) {
  entry = Entry { starts: clock(starts), ends: clock(ends), chose_to_leave, note }
  on_the_form = sorter.client.send(Server.sheets.mine(march(day))).entry else entry
  _ = sorter.client.send(Server.sheets.hand_in(march(day), Edit.of(on_the_form, entry)))
}

// The sheets that are waiting, as a supervisor's screen has them.
pub fn waiting(supervisor: TestClient) -> List<Submission> {
  supervisor.send(Server.review.queue()).waiting.map(statement => Submission {
    date: statement.date,
    sorter_id: statement.sorter_id,
    sheet: statement.sheet else panic("it has been handed in"),
  })
}

pub fn accept_waiting(supervisor: TestClient) {
  supervisor.send(Server.review.accept(Seen.of(waiting(supervisor))))
}

// It's noon on Tuesday, March 9, and Ana, Ben and Cy were on March 1, 7 and 8. On the first, Ana
// was released, Ben was sent home and Cy stayed. Those sheets are accepted, for 90, 240 and 360
// minutes, and so is Ana's for the whole of March 8. Cy may also be on March 2, from 12:00 to
// 18:00.
pub fn hub_on_march_9(has_day_shift: Bool = false) -> (TestClient, List<TestSorter>) {
  (boss, sorters) = hub(["Ana", "Ben", "Cy"], days: [1, 7, 8])
  [ana, ben, cy] = sorters else never
  if has_day_shift {
    boss.send(Server.nights.plan([march(2)], terms("12:00", "18:00"), "UTC", [cy.id]))
  }

  tick([ana])
  for (time, pick) in [("23:00", send_home(ben)), ("23:30", release(ana))] {
    wait_until(1, time)
    boss.send(Server.exits.let_go(march(1), [pick]))
  }

  wait_until(9, "11:00")
  for (sorter, ends) in [(ana, "23:30"), (ben, "23:00"), (cy, "04:00")] {
    hand_in(sorter, "22:00", ends)
  }

  hand_in(ana, "22:00", "04:00", day: 8)
  accept_waiting(boss)
  wait_until(9, "12:00")
  (boss, sorters)
}

// Closes a run up to that day of March, as an up-to-date screen would.
pub fn close_run(supervisor: TestClient, day: Int = 7) {
  seen = supervisor.send(Server.runs.next(march(day))).proposal
  supervisor.send(Server.runs.close(Seen.of(seen)))
}

// The lines of a CSV file, without their quotes. The first is its heading.
pub fn file_lines(supervisor: TestClient, address: Str) -> List<Text> {
  supervisor.get(address).body.replace("\"", "").lines().map(row => Text(row))
}

pub fn run_rows(supervisor: TestClient, number: Int) -> List<Text> {
  file_lines(supervisor, "/run-files/{number}")[1..]
}

// The rows of the report for the week of that day.
pub fn report_rows(supervisor: TestClient, day: Int = 1) -> List<Text> {
  file_lines(supervisor, "/payroll/{march(day)}")[1..]
}

pub fn correct(
  sorter: TestSorter,
  starts: Str,
  ends: Str,
  day: Int = 1,
  chose_to_leave: Bool = false,
  note: Str = "I misread the clock",
  did_not_work: Bool = false,
) {
  entry = Entry { starts: clock(starts), ends: clock(ends), chose_to_leave, note, did_not_work }
  on_the_form = sorter.client.send(Server.sheets.mine(march(day))).correction else entry
  _ = sorter.client.send(Server.corrections.hand_in(march(day), Edit.of(on_the_form, entry)))
}

// The corrections that are waiting, as a supervisor's screen has them.
pub fn amendments(supervisor: TestClient) -> List<Amendment> {
  supervisor.send(Server.review.queue()).corrections.map(statement => {
    (some(accepted), some(:waiting(corrected))) = (statement.sheet, statement.correction) else never
    Amendment { date: statement.date, sorter_id: statement.sorter_id, accepted, corrected }
  })
}

pub fn accept_corrections(supervisor: TestClient) {
  for seen in amendments(supervisor) {
    supervisor.send(Server.correction_review.accept(Seen.of(seen)))
  }
}
