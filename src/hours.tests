import calls { Seen }
import test_tabs { css }
import server/scenarios { TestClient, anonymous, wait }
import ./account { signed_in }
import ./exits
import ./helpers {
  TestSorter, accept_waiting, file_lines, hand_in, hub, march, release, report_rows, send_home,
  terms, tick, wait_until,
}
import ./main { play }

with scenarios

// Ann is released on Friday and sent home on Saturday, each after an hour and a half, and works all
// of Sunday and the next Monday. Those sheets are accepted. Bo works Friday, which is accepted, and
// Saturday, which is only handed in, and hands in nothing for the rest.
fn worked_week() -> (TestClient, TestSorter) {
  (boss, [ann, bo]) = hub(["ann", "bo"], days: [5, 6, 7, 8]) else never
  tick([ann], day: 5)
  for (day, pick) in [(5, release(ann)), (6, send_home(ann))] {
    wait_until(day, "23:30")
    boss.send(Server.exits.let_go(march(day), [pick]))
    hand_in(ann, "22:00", "23:30", day: day)
  }

  wait_until(9, "09:00")
  for day in [7, 8] { hand_in(ann, "22:00", "04:10", day: day) }
  hand_in(bo, "21:55", "04:00", day: 5)
  accept_waiting(boss)
  hand_in(bo, "22:00", "04:00", day: 6)
  (boss, ann)
}

test "a sorter's week has Sunday's night but not Monday's, and nobody else's" with test_tabs {
  play(() => {
    tab = worked_week().1.client.open_tab("/my-hours")
    expect tab.texts(css(".stats dd")) == ["6h 10m", "6h 10m", "0h", "0h"]
    tab.click("Previous week")
    expect tab.texts(css(".stats dd")) == ["11h 40m", "9h 10m", "2h 30m", "2h 30m"]
    expect tab.texts(css(".nights .paid")) == ["1h 30m", "4h", "6h 10m"]
    expect tab.texts(css(".nights .badge"))
      == ["Released", "Accepted", "Sent home", "Accepted", "Accepted"]
    tab.click("Previous week")
    expect tab.is_visible("You have no shifts in this week.")
  })
}

test "Hours counts only accepted sheets, and says how many it leaves out" with test_tabs {
  play(() => {
    tab = worked_week().0.open_tab("/hours?week=2027-03-07")
    expect tab.texts(css(".stats dd")) == ["17h 45m", "15h 15m", "2h 30m", "2h 30m"]
    expect tab.has_text(css(".alert"), "This leaves out 2 shifts")
    expect tab.texts(css(".report tbody tr > *"))
      == ["ann", "3", "0", "9h 10m", "2h 30m", "11h 40m", "bo", "1", "2", "6h 05m", "0h", "6h 05m"]
    expect tab.attribute("Download report", "href") == "/payroll/2027-03-01"
    expect tab.has_text(css("main"), "don't pay from it")
  })
}

test "Hours counts the shifts that aren't due a sheet yet apart from the rest" with test_tabs {
  play(() => {
    (boss, [ana, _, _, _]) = hub(["ana", "ben", "cy", "di"], days: [1, 8]) else never
    wait_until(1, "23:00")
    boss.send(Server.exits.let_go(march(1), [send_home(ana)]))
    wait_until(1, "23:30")
    expect boss.open_tab("/hours").texts(css(".alert")) == [
      "This leaves out 1 shift with no accepted sheet yet. Go to the sheets",
      "This leaves out 3 shifts that aren't due a sheet yet.",
    ]

    wait_until(2, "04:00")
    tab = boss.open_tab("/hours")
    expect tab.texts(css(".alert"))
      == ["This leaves out 4 shifts with no accepted sheet yet. Go to the sheets"]
    tab.click("Next week")
    expect tab.texts(css(".alert")) == ["This leaves out 4 shifts that aren't due a sheet yet."]
  })
}

test "the week's report has a row for each accepted sheet, and is only for supervisors" {
  play(() => {
    (boss, ann) = worked_week()
    expect report_rows(boss).sorted() == [
      "2027-03-05,ann,ann@example.com,22:00,23:30,released,90,0,90,2027-03-09 09:00",
      "2027-03-05,bo,bo@example.com,21:55,04:00,regular,365,0,365,2027-03-09 09:00",
      "2027-03-06,ann,ann@example.com,22:00,23:30,sent home,90,150,240,2027-03-09 09:00",
      "2027-03-07,ann,ann@example.com,22:00,04:10,regular,370,0,370,2027-03-09 09:00",
    ]

    expect ann.client.get("/payroll/2027-03-01").status() == 403
    expect anonymous().get("/payroll/2027-03-01").status() == 401
  })
}

test "a sheet that's accepted late is in the week that was worked, with when it was accepted" {
  play(() => {
    (boss, [ana]) = hub(["ana"], days: [20]) else never
    boss.send(Server.nights.plan([march(7)], terms(), "America/Chicago", [ana.id]))
    wait_until(8, "12:00")
    hand_in(ana, "22:00", "04:00", day: 7)

    // The second is after the clocks have gone forward, and on the day before by them.
    (day, time, accepted) =
      each((9, "16:15", "2027-03-09 10:15"), (16, "04:05", "2027-03-15 23:05"))
    wait_until(day, time)
    boss_later = signed_in("admin")
    accept_waiting(boss_later)
    wait(1h)
    [heading, row] = file_lines(boss_later, "/payroll/2027-03-01") else never
    expect heading.ends_with("Minutes paid,Accepted") and row.ends_with(",360,0,360,{accepted}")
    expect file_lines(boss_later, "/payroll/2027-03-08") == [heading]
  })
}

test "the first and last weeks of the calendar are just empty" {
  play(() => {
    (boss, _) = hub(["ann"])
    for week in [Date { year: 0, month: 1, day: 1 }, Date { year: 9999, month: 12, day: 31 }] {
      expect boss.send(Server.hours.everyone(week)).sorters.is_empty()
      expect boss.send(Server.nights.schedule(week)).days.all(day => day.night is none)
    }
  })
}
