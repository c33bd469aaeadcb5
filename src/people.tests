import calls { Seen }
import test_tabs { BrowserTab, css, open_tab }
import server/scenarios { TestClient, anonymous, checkpoint, wait }
import ./account { mailed_code, signed_in }
import ./exits
import ./floor
import ./helpers {
  TestSorter, accept_waiting, close_run, hand_in, hub, invite_flo, march, run_rows, send_home,
  wait_until, waiting,
}
import ./hours
import ./runs
import ./main { play }
import ./people
import ./reset
import ./review
import ./roles { Role }

// Returns someone whom the admin has invited, and their account's id.
pub fn invited(name: Str, role: Role = :sorter) -> (TestClient, Text) {
  invited_as(name.cut(' ').0.lower_ascii(), name, role)
}

// `login` is their address, up to the @.
pub fn invited_as(login: Str, name: Str, role: Role = :sorter) -> (TestClient, Text) {
  (admin, since) = (signed_in("admin"), checkpoint())
  admin.send(Server.people.invite(name, "{login}@example.com", role))
  anonymous().send(Server.reset.set_password(mailed_code(login, since), "a-password"))
  (signed_in(login), id_of(admin, login))
}

pub fn id_of(staff: TestClient, name: Str) -> Text {
  everyone = staff.send(Server.people.list())
  copy (everyone.first_where(it => it.email == "{name}@example.com") else panic("not listed")).id
}

test "an admin invites a supervisor, demotes them, and disables them" with scenarios, test_tabs {
  play(() => {
    (office, since) = (signed_in("admin").open_tab("/"), checkpoint())
    office.click("People")
    office.click("Invite someone")
    office.type("Their name", "ann")
    office.type("Their email", "ann@example.com")
    office.type("Their role", "Supervisor")
    office.click("Invite")
    anonymous().send(Server.reset.set_password(mailed_code("ann", since), "a-password"))

    ann = signed_in("ann")
    expect ann.send(Server.people.list()).size == 2
    office.click("Change ann@example.com")
    office.click("Make sorter")
    expect ann.send(Server.people.list()) fails e and e.kind is :forbidden
    office.click("Change ann@example.com")
    office.click("Disable")
    office.click("Disable them")
    expect ann.send(Server.people.list()) fails e and e.kind is :signed_out
  })
}

test "a supervisor can't give a role, or change their equals or an admin" with scenarios {
  play(() => {
    ((ann, _), _) = (invited("ann", :supervisor), invited("bo", :supervisor))
    inviting = Server.people.invite("cy", "cy@example.com", :supervisor)
    expect ann.send(inviting) fails e and e.kind is :forbidden
    for person in ann.send(Server.people.list()) {
      expect ann.send(Server.people.set_disabled(person.id, true)) fails e and e.kind is :forbidden
    }
  })
}

test "an admin can disable another, even the first, but not themselves" with scenarios {
  play(() => {
    ((ann, ann_id), first) = (invited("ann", :admin), signed_in("admin"))
    ann.send(Server.people.set_disabled(id_of(ann, "admin"), true))
    expect first.send(Server.people.list()) fails e and e.kind is :signed_out
    expect ann.send(Server.people.set_disabled(ann_id, true)) fails e and e.kind is :forbidden
  })
}

// It's noon on March 5. Cy has no sheet for the 1st, a returned one for the 2nd and a waiting one
// for the 3rd, and was marked absent on the 4th. Di has handed in nothing.
fn cy_is_owed_pay() -> TestClient {
  (boss, [cy, _]) = hub(["cy", "di"], days: [1, 2, 3, 4, 5]) else never
  wait_until(5, "12:00")
  for day in [2, 3] { hand_in(cy, "22:00", "04:00", day: day) }
  boss.send(Server.review.send_back(Seen.of(waiting(boss)[0]), "Check the finish"))
  boss.send(Server.exits.mark_absent(march(4), cy.id))
  boss
}

fn ask_to_disable_cy(boss: TestClient) -> BrowserTab {
  tab = boss.open_tab("/people")
  tab.click("Change cy@example.com")
  tab.click("Disable")
  tab
}

test "the question before disabling lists the shifts that couldn't then be paid"
    with scenarios, test_tabs {
  play(() => {
    boss = cy_is_owed_pay()
    tab = ask_to_disable_cy(boss)
    expect tab.has_text(
      css("dialog"),
      "cy has 2 shifts with no sheet or a returned one: Mar 1, 2027; Mar 2, 2027. "
        + "Those can't be paid unless cy is enabled again and hands in.",
    )
    tab.click("Disable them")
    expect tab.texts(css("td .badge")) == ["Disabled"]
    accept_waiting(boss)
  })
}

test "the question before disabling lists a shift from its start until its sheet is in, however old"
    with scenarios, test_tabs {
  play(() => {
    (boss, [cy, _]) = hub(["cy", "di"]) else never
    awaiting = Server.people.shifts_awaiting(cy.id)
    wait_until(1, "21:59")
    expect not ask_to_disable_cy(boss).has_text(css("dialog"), "paid")
    wait_until(1, "22:00")
    expect boss.send(awaiting) == [march(1)]

    wait(24h * 400, jumps: 1)
    (boss_later, cy_later) = (signed_in("admin"), TestSorter { ..cy, client: signed_in("cy") })
    expect ask_to_disable_cy(boss_later).has_text(css("dialog"), "Mar 1, 2027. It can't be paid")
    hand_in(cy_later, "22:00", "04:00")
    expect boss_later.send(awaiting).is_empty()
    accept_waiting(boss_later)
    expect boss_later.send(awaiting).is_empty()
  })
}

test "Sheets and Hours mark someone as disabled on just the shifts that need a sheet from them"
    with scenarios, test_tabs {
  play(() => {
    boss = cy_is_owed_pay()
    cy_id = id_of(boss, "cy")
    boss.send(Server.people.set_disabled(cy_id, true))
    tab = boss.open_tab("/sheets")
    expect tab.texts(css(".outstanding li", showing: "Disabled"))
      == ["cy Mon, Mar 1 Disabled Not handed in", "cy Tue, Mar 2 Disabled Returned"]
    expect tab.count(css(".waiting .badge", text: "Disabled")) == 0
    tab.click("Accept cy's sheet for Wed, Mar 3")
    expect tab.is_visible("No sheets are waiting.")

    for day in 1..=4 {
      tab.visit("/sheets/{march(day)}/{cy_id}")
      expect tab.is_visible("Disabled") == (day <= 2)
    }

    tab.visit("/hours")
    expect tab.texts(css(".report tbody tr > :first-child")) == ["cy Disabled", "di"]
    boss.send(Server.people.set_disabled(cy_id, false))
    wait(3s)
    expect not tab.is_visible("Disabled")
  })
}

test "Hours doesn't mark someone who is disabled once their sheets are in"
    with scenarios, test_tabs {
  play(() => {
    (boss, [cy, di]) = hub(["cy", "di"]) else never
    wait_until(1, "23:00")
    hand_in(di, "22:00", "23:00")
    for sorter in [cy, di] { boss.send(Server.people.set_disabled(sorter.id, true)) }
    expect boss.open_tab("/hours").texts(css(".report tbody tr > :first-child"))
      == ["cy Disabled", "di"]
  })
}

// ## Withdrawing an invitation

// It's the next morning, and the other three have been accepted for the whole night.
fn flo_was_sent_home() -> (TestClient, TestSorter) {
  (dee, sorters) = hub(["Ana", "Ben", "Cy"], supervisor: "Dee")
  flo = invite_flo(dee)
  wait_until(1, "23:00")
  dee.send(Server.exits.let_go(march(1), [send_home(flo)]))
  wait_until(2, "09:00")
  for sorter in sorters { hand_in(sorter, "22:00", "04:00") }
  accept_waiting(dee)
  (dee, flo)
}

fn ask_to_withdraw_flo(supervisor: TestClient) -> BrowserTab {
  tab = supervisor.open_tab("/people")
  tab.click("Change flo@example.com")
  tab.click("Withdraw invitation")
  tab
}

test "a shift whose invitation is withdrawn is asked about, and then isn't chased or counted"
    with scenarios, test_tabs {
  play(() => {
    (dee, flo) = flo_was_sent_home()
    tab = ask_to_withdraw_flo(dee)
    expect tab.has_text(
      css("dialog"),
      "Flo has 1 shift that has begun: Mar 1, 2027. "
        + "It's paid only if Flo is invited again and added to that night.",
    )
    tab.click("Withdraw it")

    tab.visit("/sheets")
    expect tab.count(css(".outstanding li")) == 0
    for address in ["/hours", "/runs?last_night=2027-03-01"] {
      tab.visit(address)
      expect tab.has_text(css(".stats"), "18h") and tab.count(css(".alert")) == 0
    }

    tab.visit("/schedule/2027-03-01")
    expect tab.texts(css(".gone li", showing: "Flo"))
      == ["F Flo Sent home 11:00 PM Invitation withdrawn"]
    expect tab.texts(css(".stats dd")) == ["0", "1", "0h", "3 of 3"]
    tab.visit("/sheets/2027-03-01/{flo.id}")
    expect tab.texts(css(".history p")) == ["Put on the crew by Dee", "Sent home by Dee"]
  })
}

test "someone who is invited again and added to that night is paid and counted once"
    with scenarios, test_tabs {
  play(() => {
    (dee, withdrawn) = flo_was_sent_home()
    dee.send(Server.people.withdraw(withdrawn.id))
    since = checkpoint()
    id = invite_flo(dee).id
    anonymous().send(Server.reset.set_password(mailed_code("flo", since), "a-password"))
    hand_in(TestSorter { client: signed_in("flo"), id }, "22:00", "23:00", chose_to_leave: false)
    accept_waiting(dee)

    tab = dee.open_tab("/schedule/2027-03-01")
    expect tab.texts(css(".stats dd"))[2..] == ["3h", "4 of 4"]
    tab.visit("/runs?last_night=2027-03-01")
    expect tab.texts(css(".stats dd")) == ["22h", "4", "4"] and tab.count(css(".alert")) == 0
    close_run(dee, day: 1)
    expect dee.send(Server.runs.closed())[0].paid == 1320 and run_rows(dee, 1).size == 4
    expect run_rows(dee, 1)[3] == "1,2027-03-01,Flo,flo@example.com,sheet,60,180,240"
  })
}

test "the question before withdrawing an invitation lists each begun shift, apart from absences"
    with scenarios, test_tabs {
  play(() => {
    (boss, _) = hub([], days: [1, 2, 3, 4])
    flo = invite_flo(boss, days: [1, 2, 3, 4])
    expect not ask_to_withdraw_flo(boss).has_text(css("dialog"), "paid")
    wait_until(3, "23:00")
    boss.send(Server.exits.mark_absent(march(2), flo.id))
    tab = ask_to_withdraw_flo(boss)
    expect tab.has_text(
      css("dialog"),
      "Flo has 2 shifts that have begun: Mar 1, 2027; Mar 3, 2027. "
        + "Those are paid only if Flo is invited again and added to those nights.",
    )
    tab.click("Withdraw it")
    for (day, mark) in [(1, "Invitation withdrawn"), (2, "Absent"), (3, "Invitation withdrawn")] {
      tab.visit("/schedule/{march(day)}")
      expect tab.texts(css(".gone .badge")) == [mark] and not tab.is_visible("Mark Flo absent")
    }
  })
}

test "an invitation withdrawn during the night shows at once, and an old screen can't let them go"
    with scenarios, test_tabs {
  play(() => {
    (boss, [ana]) = hub(["Ana"]) else never
    flo = invite_flo(boss)
    wait_until(1, "23:00")
    is_sent_home = each(true, false)
    if is_sent_home { boss.send(Server.exits.let_go(march(1), [send_home(flo)])) }
    boss.send(Server.people.withdraw(flo.id))
    expect boss.send(Server.exits.let_go(march(1), [send_home(ana), send_home(flo)])) fails e
      and e.message == "Flo's invitation has been withdrawn. Nothing was changed."

    tab = boss.open_tab("/tonight")
    expect tab.texts(css(".others strong")) == ["Ana"] and tab.is_visible("Invitation withdrawn")
    expect tab.texts(css(".stats dd")) == ["1", "0", "1h", "0h"]
  })
}

type Incident = invite | withdraw | disable | send_home | mark_absent | undo | time_passes

const moments: List<(Int, Text)> = [
  (1, "23:00"), (1, "23:05"), (2, "09:00"), (2, "23:00"), (3, "09:00"),
]

// This goes by the accounts, and nobody here hands in a sheet.
fn check_only_accounts_are_chased(boss: TestClient) {
  accounts = boss.send(Server.people.list()).map(person => person.id)
  var due = List<(Date, Text)>(), at_work = 0
  for date in [1, 2].map(march) {
    board = boss.send(Server.floor.night(date))
    expect board.at_work.all(row => accounts.has(row.sorter.id))
    at_work += board.at_work.size
    for row in board.gone {
      expect (row.pay is not none) == (accounts.has(row.id) and row.exit?.kind == :sent_home)
      if accounts.has(row.id) and row.exit?.kind != :absent { due.push((date, row.id)) }
    }
  }

  expect boss.send(Server.review.queue()).outstanding.map(it => (it.date, it.sorter_id)).sorted()
    == due.sorted()
  week = boss.send(Server.hours.everyone(march(1)))
  expect (week.sorters.sum(row => row.unsettled), week.not_yet_due) == (due.size, at_work)
  expect boss.send(Server.runs.next(march(2))).unaccepted == due.size + at_work
}

test "whatever happens to an invitation, just the shifts that still have an account are chased" (
  incidents: [Incident; 12],
) with scenarios {
  set_time_limit(5m)
  play(() => {
    (boss, _) = hub(["ana"], days: [1, 2])
    var flo = invite_flo(boss, days: [1, 2]), step = 0
    wait_until(1, "22:30")
    for incident in incidents {
      date = march(if step < 3 { 1 } else { 2 })

      // Many of these are refused, as when there's no invitation to withdraw.
      {
        match incident {
          :invite => flo = invite_flo(boss, days: [1, 2])
          :withdraw => boss.send(Server.people.withdraw(flo.id))
          :disable => boss.send(Server.people.set_disabled(flo.id, true))
          :send_home => boss.send(Server.exits.let_go(date, [send_home(flo)]))
          :mark_absent => boss.send(Server.exits.mark_absent(date, flo.id))
          :undo => if boss.send(Server.review.statement(date, flo.id)).exit is some(exit) {
            boss.send(Server.exits.undo(date, flo.id, Seen.of(exit)))
          }
          :time_passes => if moments.get(step) is some((day, time)) {
            wait_until(day, time)
            step += 1
          }
        }
      } catch e {
        expect e.kind is :invalid | :not_found
      }

      check_only_accounts_are_chased(boss)
    }
  })
}
