import test_tabs { css }
import server/scenarios { kill, start, wait }
import ./account { signed_in }
import ./crews
import ./helpers { hub, march, plan_nights, release, send_home, tick, wait_until }
import ./main { play }
import ./people { invited }

with scenarios

test "a tick is only ever on the caller's own shift" {
  play(() => {
    (boss, sorters) = hub(["ann", "bo"])
    (ann, bo) = (sorters[0].client, sorters[1].client)
    ann.send(Server.shifts.set_volunteer(march(1), true))
    expect boss.send(Server.shifts.set_volunteer(march(1), true)) fails e
      and e.message == "You aren't on the crew for that night."
    kill()
    start([])
    expect ann.send(Server.shifts.ahead())[0].is_volunteer
    expect not bo.send(Server.shifts.ahead())[0].is_volunteer
  })
}

test "a sorter can tick during the night, but not once it's over" {
  play(() => {
    ann = hub(["ann"]).1[0].client
    wait_until(2, "03:59")
    ann.send(Server.shifts.set_volunteer(march(1), true))
    wait_until(2, "04:00")
    expect ann.send(Server.shifts.set_volunteer(march(1), false)) fails e
      and e.message == "That night is over."
    expect ann.send(Server.shifts.ahead()).is_empty()
  })
}

test "adding someone to a crew twice doesn't clear their tick" {
  play(() => {
    (boss, (ann, ann_id)) = (signed_in("admin"), invited("ann"))
    plan_nights(boss, [1], [ann_id, ann_id])
    ann.send(Server.shifts.set_volunteer(march(1), true))
    boss.send(Server.crews.add(march(1), ann_id))
    expect ann.send(Server.shifts.ahead())[0].is_volunteer
  })
}

test "a sorter sees just their own nights, and ticks the ones that they'd leave" with test_tabs {
  play(() => {
    (boss, (ann, ann_id)) = (signed_in("admin"), invited("ann"))
    plan_nights(boss, [1, 3, 4], [ann_id])
    plan_nights(boss, [2])
    tab = ann.open_tab("/")
    expect tab.has_text(css(".next"), "Monday, Mar 1") and tab.has_text(css(".next"), "at least 4h")
    expect tab.texts(css(".later strong")) == ["Wed, Mar 3", "Thu, Mar 4"]
    tab.click("I'd like to leave early")
    tab.click("Leave early on Thu, Mar 4")
    expect ann.send(Server.shifts.ahead()).map(shift => shift.is_volunteer) == [true, false, true]
  })
}

test "if unticking can't reach the server, the screen says so, and the tick comes back"
    with test_tabs {
  play(() => {
    ann = hub(["ann"]).1[0].client
    tab = ann.open_tab("/")
    tab.click("I'd like to leave early")
    tab.set_network(:offline)
    tab.click("I'd like to leave early")
    expect tab.is_visible("Not saved yet…")
    wait(1m)
    expect tab.is_checked("I'd like to leave early")
  })
}

test "a volunteer sees their place, and everyone is told how they were let go" with test_tabs {
  play(() => {
    (boss, [ann, bo, cy, di]) = hub(["ann", "bo", "cy", "di"]) else never
    tick([bo, ann, di])
    wait_until(1, "23:30")
    (anns, cys) = (ann.client.open_tab("/"), cy.client.open_tab("/"))
    expect anns.is_visible("Number 2 of 3 in line")
    expect anns.count(css(".spot")) == 3 and anns.count(css(".spot + .spot.mine + .spot")) == 1

    boss.send(Server.exits.let_go(march(1), [release(ann), send_home(cy)]))
    wait(3s)
    expect anns.is_visible("You were released at 11:30 PM")
      and not anns.is_visible("I'd like to leave early")
    expect cys.is_visible("You were sent home at 11:30 PM")
      and cys.has_text(css(".next"), "at least 4h")
  })
}
