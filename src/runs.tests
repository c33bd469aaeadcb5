import tasks
import test_tabs { css }
import server/scenarios { TestClient, anonymous, kill, start, wait }
import ./helpers {
  TestSorter, accept_corrections, accept_waiting, close_run, correct, file_lines, hand_in, hub,
  hub_on_march_9, march, report_rows, run_rows, wait_until, waiting,
}
import ./main { play }
import ./people { invited, invited_as }
import ./crews
import ./exits

with scenarios

fn proposed(supervisor: TestClient, day: Int = 7) -> Proposal {
  copy supervisor.send(Server.runs.next(march(day))).proposal
}

fn closing(seen: Proposal) -> calls.ExportCall<()> { Server.runs.close(Seen.of(seen)) }

fn totals(supervisor: TestClient) -> List<(Int, Int)> {
  supervisor.send(Server.runs.closed()).map(run => (run.number, run.paid))
}

test "a run sends what's accepted up to its last night, and only once" {
  play(() => {
    (boss, [ana, _, _]) = hub_on_march_9() else never
    NextRun { proposal, sorters, unaccepted, .. } = boss.send(Server.runs.next(none))
    expect (proposal.last_night, proposal.paid, unaccepted) == (march(7), 690, 3)
    expect sorters.map(it => "{it.name} {it.worked} {it.top_up}").sorted()
      == ["Ana 90 0", "Ben 60 180", "Cy 360 0"]
    expect ana.client.send(closing(proposal)) fails e and e.kind is :forbidden

    close_run(boss)
    expect close_run(boss, day: each(1, 7)) fails e and e.message.contains("nothing to send")
    close_run(boss, day: 8)
    expect totals(boss) == [(2, 360), (1, 690)]
  })
}

test "a run's last night is by default the latest Sunday before tonight" {
  play(() => {
    (boss, _) = hub(["ann"], days: [7, 8])
    february_28 = march(1).plus_days(-1) else never
    for (day, time, sunday) in [
      (7, "12:00", february_28), (8, "03:59", february_28), (8, "04:01", march(7)),
      (14, "23:00", march(7)), (15, "00:01", march(14)),
    ] {
      wait_until(day, time)
      expect boss.send(Server.runs.next(none)).proposal.last_night == sunday
    }
  })
}

test "a run warns of each shift with no accepted sheet, however old, apart from absences" {
  play(() => {
    (boss, [_, ben, cy]) = hub_on_march_9() else never
    boss.send(Server.exits.mark_absent(march(7), ben.id))
    hand_in(cy, "22:00", "04:00", day: 7)
    for (last_night, count) in [
      (Date { year: 0, month: 1, day: 1 }, 0),
      (march(6), 0),
      (march(7), 2),
      (Date { year: 9999, month: 12, day: 31 }, 4),
    ] {
      expect boss.send(Server.runs.next(last_night)).unaccepted == count
    }
  })
}

test "a run closes only with the rows that were seen, whatever is accepted for later nights" {
  play(() => {
    ((sue, _), (boss, sorters)) = (invited("sue", :supervisor), hub_on_march_9())
    too_early = proposed(boss)
    hand_in(sorters[1], "22:00", "04:00", day: 7)
    accept_waiting(sue)
    expect boss.send(closing(too_early)) fails e and e.code == "changed_elsewhere"
    expect totals(boss).is_empty()

    (first, other) = (proposed(boss), proposed(sue))
    hand_in(sorters[1], "22:00", "04:00", day: 8)
    accept_waiting(sue)
    boss.send(closing(first))
    expect sue.send(closing(other)) fails e and e.message.contains("nothing to send")
    expect first.rows == 4 and totals(boss) == [(1, 1050)]
  })
}

test "a run isn't closed if its rows have changed, even though its totals haven't" {
  play(() => {
    (boss, [ana, _, _]) = hub_on_march_9() else never
    seen = boss.send(Server.runs.next(march(8)))
    correct(ana, "22:00", "00:00")
    correct(ana, "22:00", "03:30", day: 8)
    accept_corrections(boss)
    expect boss.send(Server.runs.next(march(8))).sorters == seen.sorters
    expect boss.send(Server.runs.close(Seen.of(seen.proposal))) fails e
      and e.code == "changed_elsewhere"
  })
}

test "a supervisor can't choose a run's number or its total" {
  play(() => {
    (boss, _) = hub_on_march_9()
    seen = proposed(boss)
    for forged in [Proposal { ..seen, number: 2 }, Proposal { ..seen, paid: 1 }] {
      expect boss.send(closing(forged)) fails e and e.code == "changed_elsewhere"
    }
  })
}

test "when two supervisors close at once, just one run is made" {
  play(() => {
    ((sue, _), (boss, _)) = (invited("sue", :supervisor), hub_on_march_9())
    (supervisors, seen) = ([boss, sue], [proposed(boss), proposed(sue, day: each(7, 8))])
    statuses = simulate(
      only: [],
      () => tasks.map_index(2, i => supervisors[i].post_call(closing(seen[i])).status()),
    )
    expect statuses.count(status => status == 200) == 1
    expect totals(boss) == [(1, seen[statuses.find(200) else never].paid)]
  })
}

// ## Files

test "a run's file has a row for each shift that it sent, and is only for supervisors" {
  play(() => {
    (boss, [ana, _, _]) = hub_on_march_9() else never
    expect boss.get("/run-files/1").status() == 404
    close_run(boss)
    expect file_lines(boss, "/run-files/1") == [
      "Run,Night,Sorter,Email,Kind,Minutes worked,Minutes added,Minutes paid",
      "1,2027-03-01,Ana,ana@example.com,sheet,90,0,90",
      "1,2027-03-01,Ben,ben@example.com,sheet,60,180,240",
      "1,2027-03-01,Cy,cy@example.com,sheet,360,0,360",
    ]

    expect ana.client.get("/run-files/1").status() == 403
    expect anonymous().get("/run-files/1").status() == 401
  })
}

test "a late sheet is in the next run, though its sorter has left, and no earlier file changes" {
  play(() => {
    (boss, [_, _, cy]) = hub_on_march_9() else never
    close_run(boss)
    first_file = copy boss.get("/run-files/1").body
    hand_in(cy, "22:00", "04:00", day: 7)
    accept_waiting(boss)
    boss.send(Server.people.set_disabled(cy.id, true))
    wait_until(15, "12:00")
    close_run(boss, day: 14)
    for _ in 0..2 {
      expect run_rows(boss, 2) == [
        "2,2027-03-07,Cy,cy@example.com,sheet,360,0,360",
        "2,2027-03-08,Ana,ana@example.com,sheet,360,0,360",
      ]

      expect boss.get("/run-files/1").body == first_file
      kill()
      start([])
    }
  })
}

test "in a run's file, a night's rows go by email, and not by name or by who joined first" {
  play(() => {
    (boss, sorters) = hub(["Cy", "ann", "Bo"])
    wait_until(2, "09:00")
    for sorter in sorters { hand_in(sorter, "22:00", "04:00") }
    accept_waiting(boss)
    close_run(boss)
    expect run_rows(boss, 1).map(row => Text(row.split(',').list()[2])) == ["ann", "Bo", "Cy"]
  })
}

test "a sheet of no minutes reaches a run's file and the report, and each has its own name" {
  play(() => {
    (dee, [ana, _, _]) = hub(["Ana", "Ben", "Cy"], supervisor: "Dee") else never
    (client, id) = invited_as("Zoe", "Zoe")
    dee.send(Server.crews.add(march(1), id))
    wait_until(2, "09:00")
    hand_in(TestSorter { client, id }, "22:00", "04:00")
    hand_in(ana, "22:00", "22:00")
    anas = copy waiting(dee)[0].sheet
    expect anas.pay.paid() == 240 and anas.concerns == ["Finished 6h before the end"]
    expect dee.send(Server.exits.mark_absent(march(1), ana.id)) fails e
      and e.message == "Ana has handed in a sheet. Nothing was changed."

    accept_waiting(dee)
    close_run(dee, day: 1)
    expect run_rows(dee, 1) == [
      "1,2027-03-01,Zoe,Zoe@example.com,sheet,360,0,360",
      "1,2027-03-01,Ana,ana@example.com,sheet,0,240,240",
    ]

    expect report_rows(dee, day: 3).sorted() == [
      "2027-03-01,Ana,ana@example.com,22:00,22:00,regular,0,240,240,2027-03-02 09:00",
      "2027-03-01,Zoe,Zoe@example.com,22:00,04:00,regular,360,0,360,2027-03-02 09:00",
    ]

    for (address, name) in [
      ("/run-files/1", "pay-run-1.csv"),
      ("/payroll/2027-03-03", "hours-report-2027-03-01.csv"),
    ] {
      expect dee.get(address).header("content-disposition")
        == "attachment; filename=\"{name}\"; filename*=UTF-8''{name}"
    }
  })
}

// ## Through the page

test "Pay runs shows what the next run would send, and lists it once it's closed" with test_tabs {
  play(() => {
    tab = hub_on_march_9().0.open_tab("/")
    tab.click("Pay runs")
    expect tab.value("Last night in the run") == "2027-03-07"
      and tab.is_visible("No run has closed yet.")
    expect tab.texts(css(".stats dd")) == ["11h 30m", "3", "3"]
    expect tab.texts(css(".alert"))
      == ["This leaves out 3 shifts with no accepted sheet. Go to the sheets"]
    expect tab.texts(css(".next-run tbody tr > *")) == [
      "Ana", "1", "1h 30m", "0h", "1h 30m", "Ben", "1", "1h", "3h", "4h", "Cy", "1", "6h", "0h",
      "6h",
    ]

    tab.click("Close run 1")
    tab.click("Close it")
    expect tab.is_disabled("Close run 2")
    tab.type("Last night in the run", "2027-03-08")
    tab.press("enter")
    expect tab.texts(css(".stats dd")) == ["6h", "1", "1"]
    tab.click("Close run 2")
    tab.set_network(each(:ok, :lost_reply(1)))
    tab.click("Close it")
    wait(45s)
    expect tab.texts(css(".closed tbody tr > *")) == [
      "2", "Mar 8, 2027", "6h", "Admin", "Mar 9, 2027, 12:00 PM", "Download",
      "1", "Mar 7, 2027", "11h 30m", "Admin", "Mar 9, 2027, 12:00 PM", "Download",
    ]

    expect tab.attribute("Download run 1", "href") == "/run-files/1"
  })
}

test "Close is stopped once if a sheet was accepted while the run was on the screen"
    with test_tabs {
  play(() => {
    (boss, [_, ben, _]) = hub_on_march_9() else never
    (tab, is_asked_first) = (boss.open_tab("/runs"), each(true, false))
    if is_asked_first { tab.click("Close run 1") }
    hand_in(ben, "22:00", "04:00", day: 7)
    accept_waiting(boss)
    wait(3s)
    if not is_asked_first { tab.click("Close run 1") }
    tab.click("Close it")
    expect totals(boss).is_empty() and tab.texts(css(".stats dd"))[0] == "17h 30m"
    tab.click("Close run 1")
    tab.click("Close it")
    expect totals(boss) == [(1, 1050)]
  })
}

test "a sorter sees which run sent each of their own shifts, and what isn't sent yet"
    with test_tabs {
  play(() => {
    (boss, [ana, _, _]) = hub_on_march_9() else never
    close_run(boss)
    tab = ana.client.open_tab("/my-hours")
    expect tab.texts(css(".sent li")) == ["6h isn't sent yet"] and not tab.is_visible("Pay runs")
    tab.click("Previous week")
    expect tab.texts(css(".sent li")) == ["Run 1 sent 1h 30m"]
    tab.click("Mon, Mar 1")
    expect tab.texts(css(".sent li")) == ["Run 1 sent 1h 30m"]

    expect ana.client.send(Server.runs.next(none)) fails e and e.kind is :forbidden
    expect ana.client.send(Server.runs.closed()) fails e and e.kind is :forbidden
  })
}
