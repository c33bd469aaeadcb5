import calls { Seen }
import test_tabs { BrowserTab, css }
import server/scenarios { TestClient, wait }
import ./exits { Pick }
import ./helpers {
  TestSorter, accept_waiting, hand_in, hub, line_on, march, release, send_home, tick, wait_until,
}
import ./main { play }
import ./shifts { Place }

with scenarios

test "releasing the first in line each night gives everyone a turn, however quickly they tick" {
  play(() => {
    (boss, sorters) = hub(["ann", "bo", "cy"], days: [1, 2, 3, 4, 5, 6])
    var released = List<Text>()
    for day in 1..=6 {
      tick(sorters.reversed(), day)
      wait_until(day, "23:00")
      first = copy boss.send(Server.floor.night(march(day))).at_work[0].sorter
      boss.send(Server.exits.let_go(march(day), [
        Pick { sorter_id: first.id, way: :release, was_volunteer: true },
      ]))
      released.push(first.name)
    }

    expect released == ["cy", "bo", "ann", "cy", "bo", "ann"]
  })
}

test "being sent home and being released are shared out separately" {
  play(() => {
    (boss, [ann, bo, cy]) = hub(["ann", "bo", "cy"], days: [1, 2, 3]) else never
    tick([bo])
    wait_until(1, "23:00")
    boss.send(Server.exits.let_go(march(1), [send_home(ann), release(bo)]))
    tick([bo, ann, cy], day: 3)
    expect line_on(boss, 2) == ["bo", "cy", "ann"]
    expect line_on(boss, 3) == ["ann", "cy", "bo"]
  })
}

test "a release that's undone doesn't use up a turn" {
  play(() => {
    (boss, [ann, bo]) = hub(["ann", "bo"]) else never
    tick([bo, ann])
    wait_until(1, "23:00")
    boss.send(Server.exits.let_go(march(1), [release(bo)]))
    exit = copy (boss.send(Server.floor.night(march(1))).gone[0].exit else never)
    boss.send(Server.exits.undo(march(1), bo.id, Seen.of(exit)))
    expect line_on(boss, 1) == ["bo", "ann"]
  })
}

test "a volunteer is told their place in line, which moves up as others go or untick" {
  play(() => {
    (boss, [ann, bo, cy, di]) = hub(["ann", "bo", "cy", "di"]) else never
    tick([cy, bo, ann])
    expect di.client.send(Server.shifts.ahead())[0].place is none
    expect ann.client.send(Server.shifts.ahead())[0].place == Place { position: 3, volunteers: 3 }
    wait_until(1, "23:00")
    boss.send(Server.exits.let_go(march(1), [release(cy)]))
    bo.client.send(Server.shifts.set_volunteer(march(1), false))
    tick([bo])
    expect ann.client.send(Server.shifts.ahead())[0].place == Place { position: 1, volunteers: 2 }
  })
}

test "tonight is the night that's under way, even after midnight, and then the next" {
  play(() => {
    (boss, _) = hub([], days: [1, 4])
    wait_until(2, "03:59")
    expect boss.send(Server.floor.tonight())?.night.date == march(1)
    wait_until(2, "04:00")
    expect boss.send(Server.floor.tonight())?.night.date == march(4)
    wait_until(5, "04:00")
    expect boss.send(Server.floor.tonight()) is none
  })
}

// ## Through the page

// It's an hour and a half into Tuesday's night. Ann ticked first, but was released on Monday, when
// Cy was sent home. So the line is Bo, Ann, Di and Cy.
fn light_night() -> (BrowserTab, List<TestSorter>) {
  (boss, sorters) = hub(["ann", "bo", "cy", "di"], days: [1, 2])
  tick(sorters[..1])
  wait_until(1, "23:00")
  boss.send(Server.exits.let_go(march(1), [release(sorters[0]), send_home(sorters[2])]))
  tick(sorters[..2], day: 2)
  wait_until(2, "23:30")
  (boss.open_tab("/"), sorters)
}

test "the suggestion takes volunteers first, and only those sent home cost anything"
    with test_tabs {
  play(() => {
    (tab, _) = light_night()
    expect tab.texts(css(".crew li strong")) == ["bo", "ann", "di", "cy"]
    expect tab.texts(css(".crew li small"))
      == ["Never released", "Last released Mar 1", "Never sent home", "Last sent home Mar 1"]
    expect tab.texts(css(".stats dd")) == ["4", "2", "1h 30m", "0h"]
    expect tab.is_visible("From 2:00 AM, sending someone home costs no guaranteed hours.")

    tab.click("One more")
    expect tab.texts(css(".who dd")) == ["bo"]
    expect tab.texts(css(".cost dd")) == ["0h", "2h 30m", "4h 30m"]
    tab.click("One more")
    tab.click("One more")
    expect tab.texts(css(".who dd")) == ["bo and ann", "di"]
    expect tab.texts(css(".cost dd")) == ["2h 30m", "5h", "11h"]

    tab.click("Let 3 go now")
    expect tab.has_text(
      css("dialog"),
      "di will be sent home, with the guarantee. That costs 2h 30m",
    )
    tab.click("Let them go")
    expect tab.texts(css(".stats dd")) == ["1", "0", "1h 30m", "2h 30m"]
    expect tab.texts(css(".gone .badge"))
      == ["Released 11:30 PM", "Released 11:30 PM", "Sent home 11:30 PM"]
    expect tab.texts(css(".gone small"))
      == ["1h 30m for 1h 30m worked", "1h 30m for 1h 30m worked", "4h for 1h 30m worked"]
  })
}

test "how many can go may be typed, up to all who are at work" with test_tabs {
  play(() => {
    (tab, _) = light_night()
    tab.type("How many can go", "3")
    expect tab.texts(css(".who dd")) == ["bo and ann", "di"]
    tab.click("One fewer")
    expect tab.value("How many can go") == "2"
    tab.click("Let cy go")
    expect tab.value("How many can go") == "3"

    for _ in 0..2 {
      tab.type("How many can go", "30")
      tab.press("enter")
      expect tab.value("How many can go") == "4" and tab.is_visible("Let 4 go now")
    }

    tab.type("How many can go", each("", "-1", "two"))
    expect tab.count(css(".who")) == 0
    tab.type("How many can go", "1")
    tab.click("Let 1 go now")
    tab.click("Let them go")
    expect tab.texts(css(".gone strong")) == ["bo"] and tab.value("How many can go") == "0"
  })
}

test "sending someone home costs less as the night goes on, until the guarantee is worked"
    with test_tabs {
  play(() => {
    (tab, _) = light_night()
    tab.click("Let di go")
    wait(1m + 5s)
    expect tab.texts(css(".cost dd")) == ["2h 29m", "0h", "2h"]
    tab.hide()
    wait_until(3, "02:30")
    tab.show()
    wait(3s)
    expect tab.texts(css(".cost dd")) == ["0h", "0h", "1h 30m"]
  })
}

test "a supervisor who chooses out of turn is told whom that passes over" with test_tabs {
  play(() => {
    (tab, _) = light_night()
    tab.click("Let ann go")
    expect tab.has_text(css(".planner"), "This passes over bo.")
    tab.click("Go by turn")
    expect tab.is_checked("Let bo go") and not tab.is_checked("Let ann go")
    tab.click("Send volunteers home too, with their guarantee")
    expect tab.texts(css(".who dt")) == ["Send home"]
      and tab.texts(css(".cost dd")) == ["2h 30m", "0h", "2h"]
  })
}

test "if a volunteer unticks while the supervisor confirms, nobody goes in their place"
    with test_tabs {
  play(() => {
    (tab, sorters) = light_night()
    tab.click("One more")
    tab.click("Let 1 go now")
    sorters[1].client.send(Server.shifts.set_volunteer(march(2), false))
    wait(3s)
    tab.click("Let them go")
    expect tab.has_text(css("body"), "bo has withdrawn, and can't be released. Nobody was let go.")
    expect tab.count(css(".gone li")) == 0 and tab.texts(css(".who dd")) == ["ann"]
  })
}

test "one press lets one person go, whatever the network does" with test_tabs {
  play(() => {
    (tab, _) = light_night()
    tab.click("One more")
    tab.click("Let 1 go now")
    tab.set_network(each(:lost_request(1), :lost_reply(1), :repeat(5s)))
    tab.click("Let them go")
    wait(45s)
    expect tab.texts(css(".gone strong")) == ["bo"] and not tab.has_text(css("body"), "already")
  })
}

test "an absent sorter leaves the line, and is back in it once that's undone" with test_tabs {
  play(() => {
    (tab, _) = light_night()
    tab.click("More for bo")
    tab.click("Mark absent")
    tab.click("Mark them absent")
    expect tab.texts(css(".volunteers strong")) == ["ann"]
      and tab.texts(css(".gone .badge")) == ["Absent"]
    tab.click("Undo for bo")
    expect tab.texts(css(".volunteers strong")) == ["bo", "ann"]
  })
}

test "a night that's over shows how each shift ended, and goes by the sheets that are in"
    with test_tabs {
  play(() => {
    (boss, [ann, bo, cy, di, _]) = hub(["ann", "bo", "cy", "di", "ed"]) else never
    tick([ann])
    wait_until(1, "23:00")
    boss.send(Server.exits.let_go(march(1), [release(ann), send_home(bo), send_home(cy)]))
    wait_until(2, "09:00")
    hand_in(bo, "22:00", "23:10")
    accept_waiting(boss)
    hand_in(di, "22:00", "04:00")

    tab = boss.open_tab("/schedule/2027-03-01")
    expect tab.texts(css(".stats dd")) == ["1", "2", "5h 50m", "1 of 5"]
    expect tab.texts(css(".gone small"))
      == ["1h for 1h worked", "4h for 1h 10m worked", "4h for 1h worked", "6h for 6h worked"]
    expect tab.count(css(".gone button")) == 1
    tab.click("Mark ed absent")
    tab.click("Mark them absent")
    expect tab.texts(css(".stats dd")) == ["1", "2", "5h 50m", "1 of 4"]
  })
}

test "before a night begins, a supervisor sees the cost but can't let anyone go" with test_tabs {
  play(() => {
    (boss, [_, bo]) = hub(["ann", "bo"]) else never
    tick([bo])
    tab = boss.open_tab("/")
    for _ in 0..2 { tab.click("One more") }
    expect tab.texts(css(".who dd")) == ["bo", "ann"]
      and tab.texts(css(".cost dd")) == ["4h", "4h", "8h"]
    expect tab.is_disabled("One more") and not tab.is_visible("Let 2 go now")
  })
}
