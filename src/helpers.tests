// What the scenes share. A scene starts on Monday, March 1, 2027, just after 09:00 UTC.
import calls { Edit }
import time { Date, TimeOfDay }
import server/scenarios { TestClient, wait }
import ./account { signed_in }
import ./entries { Entry }
import ./exits { Pick }
import ./nights { Terms }
import ./people { invited }
import ./review { Submission }
import ./sheets
import ./shifts

pub fn march(day: Int) -> Date { Date.of(2027, 3, day) else panic("March has no such day") }

pub fn clock(text: Str) -> TimeOfDay { TimeOfDay.parse(text) else panic("that isn't a time") }

pub fn terms(starts: Str = "22:00", ends: Str = "04:00", guarantee: Int = 240) -> Terms {
  Terms { starts: clock(starts), ends: clock(ends), guarantee }
}

// Lets time pass until that day of March and that time, in UTC.
pub fn wait_until(day: Int, time: Str) { wait(march(day).at(clock(time)) - Clock.now(), jumps: 1) }

// Plans those nights of March, from 22:00 to 04:00 UTC with four hours guaranteed.
pub fn plan_nights(supervisor: TestClient, days: [Int], crew_ids: [Text] = []) {
  supervisor.send(Server.nights.plan(days.map(march), terms(), "UTC", crew_ids))
}

pub data TestSorter { client: TestClient, id: Text }

// Invites these sorters, and puts them all on the nights of `days`. Returns them with the admin.
pub fn hub(names: [Str], days: [Int] = [1]) -> (TestClient, List<TestSorter>) {
  sorters = names.map(name => {
    (client, id) = invited(name)
    TestSorter { client, id }
  })

  boss = signed_in("admin")
  plan_nights(boss, days, sorters.map(sorter => sorter.id))
  (boss, sorters)
}

// They volunteer in this order, a second apart.
pub fn tick(sorters: [TestSorter], day: Int = 1) {
  for sorter in sorters {
    sorter.client.send(Server.shifts.set_volunteer(march(day), true))
    wait(1s)
  }
}

pub fn release(sorter: TestSorter) -> Pick {
  Pick { sorter_id: sorter.id, way: :release, was_volunteer: true }
}

pub fn send_home(sorter: TestSorter) -> Pick {
  Pick { sorter_id: sorter.id, way: :send_home, was_volunteer: false }
}

pub fn hand_in(
  sorter: TestSorter,
  starts: Str,
  ends: Str,
  day: Int = 1,
  chose_to_leave: Bool = false,
  note: Str = "",
) {
  entry = Entry { starts: clock(starts), ends: clock(ends), chose_to_leave, note }
  on_the_form = sorter.client.send(Server.sheets.mine(march(day))).entry else entry
  _ = sorter.client.send(Server.sheets.hand_in(march(day), Edit.of(on_the_form, entry)))
}

// The sheets that are waiting, as a supervisor's screen has them.
pub fn waiting(supervisor: TestClient) -> List<Submission> {
  supervisor.send(Server.review.queue()).waiting.map(statement => Submission {
    date: statement.date,
    sorter_id: statement.sorter_id,
    sheet: statement.sheet else panic("it has been handed in"),
  })
}
