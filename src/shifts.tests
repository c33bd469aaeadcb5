import test_tabs { BrowserTab, css }
import server/scenarios { kill, start, wait }
import ./account { signed_in }
import ./crews
import ./floor
import ./helpers { hub, march, plan_nights, release, send_home, terms, tick, wait_until }
import ./main { play }
import ./people { invited }

with scenarios

test "a tick is only ever on the caller's own shift" {
  play(() => {
    (boss, sorters) = hub(["ann", "bo"])
    (ann, bo) = (sorters[0].client, sorters[1].client)
    ann.send(Server.shifts.set_volunteer(march(1), true))
    expect boss.send(Server.shifts.set_volunteer(march(1), true)) fails e
      and e.message == "You aren't on the crew for that night."
    kill()
    start([])
    expect ann.send(Server.shifts.ahead())[0].is_volunteer
    expect not bo.send(Server.shifts.ahead())[0].is_volunteer
  })
}

test "a sorter can tick during the night, but not once it's over" {
  play(() => {
    ann = hub(["ann"]).1[0].client
    wait_until(2, "03:59")
    ann.send(Server.shifts.set_volunteer(march(1), true))
    wait_until(2, "04:00")
    expect ann.send(Server.shifts.set_volunteer(march(1), false)) fails e
      and e.message == "That night is over."
    expect ann.send(Server.shifts.ahead()).is_empty()
  })
}

test "adding someone to a crew twice doesn't clear their tick" {
  play(() => {
    (boss, (ann, ann_id)) = (signed_in("admin"), invited("ann"))
    plan_nights(boss, [1], [ann_id, ann_id])
    ann.send(Server.shifts.set_volunteer(march(1), true))
    boss.send(Server.crews.add(march(1), ann_id))
    expect ann.send(Server.shifts.ahead())[0].is_volunteer
  })
}

test "a sorter sees just their own nights, and ticks the ones that they'd leave" with test_tabs {
  play(() => {
    (boss, (ann, ann_id)) = (signed_in("admin"), invited("ann"))
    plan_nights(boss, [1, 3, 4], [ann_id])
    plan_nights(boss, [2])
    tab = ann.open_tab("/")
    expect tab.has_text(css(".next"), "Monday, Mar 1") and tab.has_text(css(".next"), "at least 4h")
    expect tab.texts(css(".later strong")) == ["Wed, Mar 3", "Thu, Mar 4"]
    tab.click("I'd like to leave early")
    tab.click("Leave early on Thu, Mar 4")
    expect ann.send(Server.shifts.ahead()).map(shift => shift.is_volunteer) == [true, false, true]
  })
}

test "a withdrawal that can't reach the server says so, and the tick comes back" with test_tabs {
  play(() => {
    ann = hub(["ann"]).1[0].client
    tab = ann.open_tab("/")
    tab.click("I'd like to leave early")
    tab.set_network(:offline)
    tab.click("I'd like to leave early")
    expect tab.is_visible("Not saved yet…")
    wait(1m)
    expect tab.is_checked("I'd like to leave early")
  })
}

test "a volunteer sees their place, and everyone is told how they were let go" with test_tabs {
  play(() => {
    (boss, [ann, bo, cy, di]) = hub(["ann", "bo", "cy", "di"]) else never
    tick([bo, ann, di])
    wait_until(1, "23:30")
    (anns, cys) = (ann.client.open_tab("/"), cy.client.open_tab("/"))
    expect anns.is_visible("Number 2 of 3 in line")
    expect anns.count(css(".spot")) == 3 and anns.count(css(".spot + .spot.mine + .spot")) == 1

    boss.send(Server.exits.let_go(march(1), [release(ann), send_home(cy)]))
    wait(3s)
    expect anns.is_visible("You were released at 11:30 PM")
      and not anns.is_visible("I'd like to leave early")
    expect cys.is_visible("You were sent home at 11:30 PM")
      and cys.has_text(css(".next"), "at least 4h")
  })
}

test "tonight stays on everyone's screen when a later night is in another time zone" {
  play(() => {
    (boss, [ann]) = hub(["ann"], days: [20]) else never
    boss.send(Server.nights.plan([march(1)], terms(), "America/Los_Angeles", [ann.id]))
    wait_until(2, "02:00")  // It's 18:00 on Monday at the hub.
    expect ann.client.send(Server.shifts.ahead()).map(shift => shift.date) == [march(1), march(20)]
    expect boss.send(Server.floor.tonight())?.night.date == march(1)
  })
}

// ## Absences

// They sign in again, since a session lasts 30 days.
fn absences_listed(login: Str) -> List<Text> {
  tab = signed_in(login).open_tab("/shifts")
  listed = tab.texts(css(".absences li"))
  tab.close()
  listed
}

fn check_asks_about_ana(tab: BrowserTab) {
  expect tab.texts(css("dialog h2")) == ["Mark Ana absent on Mon, Mar 1?"]
  expect tab.has_text(css("dialog"), "That shift will pay nothing.")
}

const march_1_absence =
  "Mon, Mar 1 This shift pays nothing. If that's wrong, ask a supervisor to undo it. Absent"

test "Mark absent asks first, and My shifts lists the absence until it's old or undone"
    with test_tabs {
  play(() => {
    (dee, sorters) = hub(["Ana", "Ben", "Cy"], supervisor: "Dee")
    wait_until(2, "09:00")
    (office, phone) = (dee.open_tab("/schedule/2027-03-01"), sorters[0].client.open_tab("/shifts"))
    office.click("Mark Ana absent")
    check_asks_about_ana(office)
    office.click("Cancel")
    wait(3s)
    expect phone.is_visible("Hand in Mon, Mar 1")

    office.click("Mark Ana absent")
    office.click("Mark them absent")
    wait(3s)
    expect phone.texts(css(".absences li")) == [march_1_absence]
    expect not phone.is_visible("Hand in Mon, Mar 1") and absences_listed("ben").is_empty()
    if each(true, false) {
      wait_until(3, "09:00")
      office.click("Undo for Ana")
      wait(3s)
      expect phone.is_visible("Hand in Mon, Mar 1") and phone.count(css(".absences")) == 0
    } else {
      for tab in [office, phone] { tab.close() }
      for (day, is_listed) in [(29, true), (31, false)] {
        wait_until(day, "12:00")
        expect absences_listed("ana").size == if is_listed { 1 } else { 0 }
        expect absences_listed("ben").is_empty()
      }
    }
  })
}

test "it asks from the line too, and is answered even if the night ends meanwhile" with test_tabs {
  play(() => {
    (dee, _) = hub(["Ana", "Ben", "Cy"], supervisor: "Dee")
    wait_until(2, "03:58")
    office = dee.open_tab("/schedule/2027-03-01")
    for answer in ["Cancel", "Mark them absent"] {
      expect absences_listed("ana").is_empty()
      office.click("More for Ana")
      office.click("Mark absent")
      check_asks_about_ana(office)
      if answer != "Cancel" { wait(each(0s, 5m)) }
      office.click(answer)
    }

    expect absences_listed("ana") == [march_1_absence]
  })
}

test "an absence is listed for four weeks from when it was marked, however old its night is" {
  play(() => {
    (_, [ana]) = hub(["ana"]) else never
    wait(24h * 100, jumps: 1)
    signed_in("admin").send(Server.exits.mark_absent(march(1), ana.id))
    wait(24h * 28 - 1m, jumps: 1)
    expect signed_in("ana").send(Server.shifts.absences()) == [march(1)]
    wait(1m)
    expect signed_in("ana").send(Server.shifts.absences()).is_empty()
  })
}
