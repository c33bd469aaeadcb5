import tasks
import test_tabs { css }
import server/scenarios { TestClient, wait }
import ./account { signed_in }
import ./helpers {
  TestSorter, accept_corrections, accept_waiting, amendments, close_run, correct, hand_in, hub,
  hub_on_march_9, march, report_rows, run_rows, wait_until, waiting,
}
import ./main { play }
import ./people { invited }
import ./review { Submission }
import ./history
import ./hours
import ./runs
import ./sheets
import ./corrections

with scenarios

fn accepting(seen: Amendment) -> calls.ExportCall<()> {
  Server.correction_review.accept(Seen.of(seen))
}

fn declining(seen: Amendment, reason: Reason = "The gate log says 04:00") -> calls.ExportCall<()> {
  Server.correction_review.decline(Seen.of(seen), reason)
}

fn first_week(supervisor: TestClient) -> Int {
  supervisor.send(Server.hours.everyone(march(1))).total.paid()
}

test "the old sheets count until their corrections are accepted, and the next run has the rest" {
  play(() => {
    (boss, [ana, ben, cy]) = hub_on_march_9() else never
    close_run(boss)
    (first_file, old_report) = (run_rows(boss, 1), report_rows(boss))
    correct(ana, "22:00", "00:00")
    correct(ben, "22:00", "23:30")
    correct(cy, "22:00", "23:00", chose_to_leave: true)
    correct(ana, "22:00", "04:05", day: 8)
    expect first_week(boss) == 690 and report_rows(boss) == old_report and waiting(boss).is_empty()
    expect boss.send(Server.runs.next(none)).corrections == 3
    expect close_run(boss) fails e and e.message.contains("nothing to send")

    wait_until(10, "15:30")
    accept_corrections(boss)
    expect first_week(boss) == 420
      and report_rows(boss).sorted() == [
        "2027-03-01,Ana,ana@example.com,22:00,00:00,released,120,0,120,2027-03-10 15:30",
        "2027-03-01,Ben,ben@example.com,22:00,23:30,sent home,90,150,240,2027-03-10 15:30",
        "2027-03-01,Cy,cy@example.com,22:00,23:00,chose to leave,60,0,60,2027-03-10 15:30",
      ]

    close_run(boss)
    expect run_rows(boss, 1) == first_file
      and run_rows(boss, 2) == [
        "2,2027-03-01,Ana,ana@example.com,correction,30,0,30",
        "2,2027-03-01,Ben,ben@example.com,correction,30,-30,0",
        "2,2027-03-01,Cy,cy@example.com,correction,-300,0,-300",
      ]
  })
}

test "a sheet that's corrected before any run is sent once, and the same minutes give no row" {
  play(() => {
    (boss, [_, _, cy]) = hub_on_march_9() else never
    correct(cy, "22:00", "04:30")
    accept_corrections(boss)
    close_run(boss)
    expect run_rows(boss, 1)[2..] == ["1,2027-03-01,Cy,cy@example.com,sheet,390,0,390"]
    correct(cy, "21:30", "04:00")
    accept_corrections(boss)
    expect boss.send(Server.runs.next(none)).proposal.rows == 0

    correct(cy, "21:30", "04:00", did_not_work: true)
    accept_corrections(boss)
    close_run(boss)
    expect run_rows(boss, 2) == ["2,2027-03-01,Cy,cy@example.com,correction,-390,0,-390"]
  })
}

test "a night that wasn't worked pays nothing, isn't chased, and can be corrected in turn" {
  play(() => {
    (boss, [ana, _, cy]) = hub_on_march_9() else never
    close_run(boss)
    for sorter in [ana, cy] { correct(sorter, "22:00", "04:00", did_not_work: true) }
    accept_corrections(boss)
    close_run(boss)
    expect first_week(boss) == 240
      and report_rows(boss).map(row => Text(row[..14])) == ["2027-03-01,Ben"]
    expect boss.send(Server.review.queue()).outstanding.all(it => it.date != march(1))
    expect cy.client.send(Server.sheets.unsettled()).map(it => it.date) == [march(7), march(8)]
    expect boss.send(Server.people.shifts_awaiting(cy.id)) == [march(7), march(8)]
    expect boss.send(Server.runs.next(march(1))).unaccepted == 0
    expect boss.send(Server.review.statement(march(1), ana.id)).exit?.kind == :released

    correct(cy, "22:00", "04:00")
    accept_corrections(boss)
    close_run(boss)
    expect run_rows(boss, 3) == ["3,2027-03-01,Cy,cy@example.com,correction,360,0,360"]
  })
}

test "a night that wasn't worked takes up none of its sorter's time, once that's accepted" {
  play(() => {
    (boss, [_, _, cy]) = hub_on_march_9(has_day_shift: true) else never
    hand_in(cy, "12:00", "18:00", day: 2)
    accept_waiting(boss)
    correct(cy, "12:00", "18:00", day: 2, did_not_work: true)
    expect correct(cy, "22:00", "13:00") fails e and e.message.contains("overlap")
    accept_corrections(boss)
    correct(cy, "22:00", "13:00")
    correct(cy, "12:00", "18:00", day: 2, note: "I still didn't", did_not_work: true)
    accept_corrections(boss)
    expect first_week(boss) == 90 + 240 + 900
  })
}

test "a correction is decided as it was seen, and never by its own sorter" {
  play(() => {
    (boss, [_, _, cy]) = hub_on_march_9() else never
    correct(cy, "22:00", "05:00")
    too_old = copy amendments(boss)[0]
    correct(cy, "22:00", "04:45")
    expect boss.send(each(accepting(too_old), declining(too_old))) fails e
      and e.code == "changed_elsewhere"
    boss.send(declining(amendments(boss)[0]))
    shown = cy.client.send(Server.sheets.mine(march(1))).statement
    expect shown.correction == :declined("The gate log says 04:00")
      and shown.sheet?.pay.paid() == 360

    correct(cy, "22:00", "04:10")
    seen = copy amendments(boss)[0]
    expect cy.client.send(accepting(seen)) fails e and e.kind is :forbidden
    boss.send(Server.people.set_role(cy.id, :supervisor))
    for call in [accepting(seen), declining(seen)] {
      expect signed_in("cy").send(call) fails e and e.message.contains("your own shift")
    }

    boss.send(accepting(seen))
    expect signed_in("cy").send(Server.hours.mine(march(1))).total.paid() == 370
    expect boss.send(accepting(seen)) fails e and e.message.contains("no longer waiting")
  })
}

test "a correction isn't accepted among the sheets, or from a screen from before it was declined" {
  play(() => {
    (boss, [_, _, cy]) = hub_on_march_9() else never
    correct(cy, "22:00", "04:10")
    seen = copy amendments(boss)[0]
    as_a_sheet = Submission { date: seen.date, sorter_id: seen.sorter_id, sheet: seen.corrected }
    expect boss.send(Server.review.accept(Seen.of([as_a_sheet]))) fails e
      and e.message.contains("accepted already")

    boss.send(declining(seen))
    correct(cy, "22:00", "04:10")
    expect boss.send(accepting(seen)) fails e and e.code == "changed_elsewhere"
    expect amendments(boss)[0].corrected.concerns == ["Declined before: “The gate log says 04:00”"]
    accept_corrections(boss)
    correct(cy, "22:00", "04:05")
    expect amendments(boss)[0].corrected.concerns.is_empty()
  })
}

test "while a correction waits, no other sheet or correction overlaps its times or the old ones" {
  play(() => {
    (boss, [_, _, cy]) = hub_on_march_9(has_day_shift: true) else never
    for finish in ["09:00", "04:00"] {
      correct(cy, "22:00", finish)
      expect hand_in(cy, "08:30", "18:00", day: 2) fails e and e.message.contains("overlap")
      accept_corrections(boss)
    }

    hand_in(cy, "08:30", "18:00", day: 2)
    expect correct(cy, "22:00", "08:31") fails e and e.message.contains("overlap")
    accept_waiting(boss)
    correct(cy, "08:00", "18:00", day: 2)
    expect correct(cy, "22:00", "08:01") fails e and e.message.contains("overlap")
    correct(cy, "22:00", "08:00")
  })
}

test "when a correction is accepted, declined and taken back at once, just one of those stands" {
  play(() => {
    ((sue, _), (boss, sorters)) = (invited("sue", :supervisor), hub_on_march_9())
    correct(sorters[2], "22:00", "05:00")
    seen = copy amendments(boss)[0]
    clients = [boss, sue, sorters[2].client]
    sent = [
      accepting(seen),
      declining(seen),
      Server.corrections.take_back(march(1), Seen.of(seen.corrected)),
    ]
    statuses =
      simulate(only: [], () => tasks.map_index(3, i => clients[i].post_call(sent[i]).status()))
    expect statuses.count(status => status == 200) == 1
    expect first_week(boss) == if statuses[0] == 200 { 750 } else { 690 }
  })
}

// ## Requests

fn asking(
  sorter: TestSorter,
  day: Int = 1,
  reason: Reason = "You came at 22:30",
) -> calls.ExportCall<()> {
  Server.correction_review.ask(march(day), sorter.id, reason)
}

fn dropping(sorter: TestSorter) -> calls.ExportCall<()> {
  seen = Request { date: march(1), sorter_id: sorter.id, reason: "You came at 22:30" }
  Server.correction_review.drop_request(Seen.of(seen))
}

fn requests(supervisor: TestClient) -> List<Text> {
  supervisor.send(Server.review.queue()).requests.map(statement => copy statement.name)
}

test "asking for a correction changes no pay, only its sorter answers, and the history keeps it" {
  play(() => {
    (boss, [_, ben, _]) = hub_on_march_9() else never
    boss.send(asking(ben))
    close_run(boss)
    expect requests(boss) == ["Ben"] and run_rows(boss, 1)[1].ends_with("sheet,60,180,240")
    expect correct(TestSorter { ..ben, client: boss }, "22:30", "23:00") fails e
      and e.kind is :not_found

    correct(ben, "22:30", "23:00")
    expect requests(boss).is_empty()
    expect amendments(boss)[0].corrected.concerns[0] == "Asked for: “You came at 22:30”"
    accept_corrections(boss)
    close_run(boss)
    expect run_rows(boss, 2) == ["2,2027-03-01,Ben,ben@example.com,correction,-30,30,0"]

    events = ben.client.send(Server.history.of_shift(march(1), none))[2..]
    expect events.map(event => (event.text, event.entry?.starts.minute, event.remark)) == [
      ("Ben handed in", some(0), ""),
      ("Accepted by Admin", none, ""),
      ("Admin asked for a correction", none, "You came at 22:30"),
      ("Ben handed in a correction", some(30), "I misread the clock"),
      ("Correction accepted by Admin", none, ""),
    ]
  })
}

test "a request is for an accepted sheet, and never displaces another or a correction" {
  play(() => {
    (boss, [_, ben, cy]) = hub_on_march_9() else never
    expect boss.send(asking(ben, day: 7)) fails e and e.message.contains("hasn't been accepted")
    boss.send(asking(ben))
    expect boss.send(asking(ben)) fails e and e.message.contains("already")
    boss.send(dropping(ben))
    boss.send(asking(ben, reason: "You came at 22:45"))
    expect boss.send(dropping(ben)) fails e and e.code == "changed_elsewhere"
    correct(ben, "22:45", "23:00")
    expect boss.send(asking(ben)) fails e and e.message.contains("has a correction waiting")
    expect boss.send(dropping(ben)) fails e and e.message.contains("answered or dropped")

    boss.send(asking(cy))
    boss.send(Server.people.set_role(cy.id, :supervisor))
    for call in [asking(cy), dropping(cy)] {
      expect signed_in("cy").send(call) fails e and e.message.contains("your own shift")
    }
  })
}

test "once a history has 100 entries, a correction has to be asked for, and can't be changed" {
  play(() => {
    (boss, [_, _, cy]) = hub_on_march_9() else never
    for round in 3..100 { correct(cy, "22:00", "05:00", note: "Round {round}") }
    expect correct(cy, "22:00", "04:10") fails e and e.message.contains("too many times")
    boss.send(declining(amendments(boss)[0]))
    expect correct(cy, "22:00", "04:10") fails e and e.message.contains("too many times")

    boss.send(asking(cy))
    correct(cy, "22:00", "04:10")
    expect correct(cy, "22:00", "04:20") fails e and e.message.contains("too many times")
    taking_back = Server.corrections.take_back(march(1), Seen.of(amendments(boss)[0].corrected))
    expect cy.client.send(taking_back) fails e and e.message.contains("too many times")
    accept_corrections(boss)
    expect first_week(boss) == 700
  })
}

// ## Through the page

test "Sheets shows each correction's times and difference, and Pay runs points out a negative total"
    with test_tabs {
  play(() => {
    (boss, [ana, ben, cy]) = hub_on_march_9() else never
    close_run(boss)
    correct(ana, "22:00", "00:00")
    correct(ben, "22:00", "23:30")
    correct(cy, "22:00", "23:00", chose_to_leave: true)
    tab = boss.open_tab("/runs")
    expect tab.has_text(css("main"), "This leaves out 3 waiting corrections.")
    expect tab.is_disabled("Close run 2")

    tab.visit("/sheets")
    expect tab.texts(css(".count")) == ["3 waiting"]
      and not tab.has_text(css("main"), "nothing to check")
    expect tab.texts(css(".hours > span:first-child")) == [
      "Old: 10:00 PM – 11:30 PM",
      "New: 10:00 PM – 12:00 AM",
      "Old: 10:00 PM – 11:00 PM",
      "New: 10:00 PM – 11:30 PM",
      "Old: 10:00 PM – 4:00 AM",
      "New: 10:00 PM – 11:00 PM",
    ]
    expect tab.texts(css(".difference")) == ["+30m", "0h", "-5h"]
    for name in ["Ana", "Ben", "Cy"] { tab.click("Accept {name}'s correction for Mon, Mar 1") }
    expect tab.is_visible("No sheets are waiting.")
    expect tab.is_visible("Accepted Cy's correction for Mon, Mar 1, which now pays 1h.")

    tab.visit("/hours?week=2027-03-01")
    expect tab.texts(css(".stats dd"))[0] == "7h"
    tab.visit("/runs")
    expect tab.texts(css(".alert.danger")) == ["This run takes pay back from Cy (-5h)."]
    expect tab.texts(css(".next-run strong")) == ["30m", "0h", "-5h"]
    expect tab.texts(css(".stats dd"))[0] == "-4h 30m"
  })
}

test "Accept is stopped once if a correction changed on the screen, and Decline takes a reason"
    with test_tabs {
  play(() => {
    (boss, [_, _, cy]) = hub_on_march_9() else never
    correct(cy, "22:00", "05:00")
    tab = boss.open_tab(each("/sheets", "/sheets/2027-03-01/{cy.id}"))
    correct(cy, "22:00", "04:45")
    wait(3s)
    tab.click("Accept Cy's correction for Mon, Mar 1")
    expect first_week(boss) == 690 and tab.texts(css(".difference")) == ["+45m"]

    tab.click("Decline Cy's correction for Mon, Mar 1")
    tab.type("Why is it declined?", "The gate log says 04:00")
    tab.click("Decline it")
    expect cy.client.open_tab("/").texts(css(".corrections small")) == ["The gate log says 04:00"]

    correct(cy, "22:00", "04:10")
    boss.send(Server.people.set_role(cy.id, :supervisor))
    expect signed_in("cy").open_tab("/sheets").is_visible("For another supervisor")
  })
}

test "a supervisor asks from a sheet's page, and Sheets lists the request until it's dropped"
    with test_tabs {
  play(() => {
    (boss, [_, ben, _]) = hub_on_march_9() else never
    tab = boss.open_tab("/sheets/2027-03-01/{ben.id}")
    tab.click("Ask for a correction")
    tab.type("What should they correct?", "You came at 22:30")
    tab.click("Ask")
    expect tab.has_text(css(".correction"), "You came at 22:30")
    tab.click("Sheets")
    expect tab.texts(css(".requests small")) == ["Mon, Mar 1 · “You came at 22:30”"]
    tab.click("Drop the request to Ben for Mon, Mar 1")
    expect tab.count(css(".requests")) == 0
      and ben.client.send(Server.corrections.current()).is_empty()
    expect ben.client.send(Server.history.of_shift(march(1), none)).last()?.text
      == "Admin dropped the request"
  })
}

test "a request outlasts disabling, stops no run, and isn't revived when its answer is taken back"
    with test_tabs {
  play(() => {
    (dee, sorters) = hub(["Ana", "Ben", "Cy"], supervisor: "Dee")
    [_, ben, cy] = sorters else never
    wait_until(2, "09:00")
    for sorter in sorters { hand_in(sorter, "22:00", "04:00") }
    accept_waiting(dee)
    for sorter in [ben, cy] { dee.send(asking(sorter)) }
    dee.send(Server.people.set_disabled(cy.id, true))
    office = dee.open_tab("/runs?last_night=2027-03-01")
    expect office.texts(css(".stats dd"))[0] == "18h" and office.count(css(".alert")) == 0
    office.visit("/sheets")
    expect office.texts(css(".requests li")) == [
      "Ben Mon, Mar 1 · “You came at 22:30” Drop request",
      "Cy Mon, Mar 1 · “You came at 22:30” Disabled Drop request",
    ]

    correct(ben, "22:30", "04:00")
    wait(3s)
    expect office.texts(css(".versions .warning"))[0] == "Asked for: “You came at 22:30”"
    expect office.texts(css(".difference")) == ["-30m"]

    phone = ben.client.open_tab("/shifts/2027-03-01")
    phone.click("Take back")
    expect phone.texts(css("dialog h2")) == ["Take back this correction?"]
    phone.click("Take it back")
    wait(3s)
    expect office.texts(css(".requests a")) == ["Cy"] and office.count(css(".corrections")) == 0
    phone.visit("/shifts")
    expect phone.count(css(".corrections")) == 0
  })
}
