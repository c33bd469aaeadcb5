import tasks
import test_tabs { css }
import server/scenarios { wait }
import ../share/pay { Pay }
import ./account { signed_in }
import ./helpers { hand_in, hub, march, release, send_home, tick, wait_until, waiting }
import ./main { play }
import ./people { invited }
import ./sheets
import ./exits
import ./hours

with scenarios

fn accepting(submissions: List<Submission>) -> calls.ExportCall<()> {
  Server.review.accept(Seen.of(submissions))
}

test "a sheet that's changed after the supervisor saw it isn't accepted, and nor are the rest" {
  play(() => {
    (boss, [ann, bo]) = hub(["ann", "bo"]) else never
    wait_until(2, "09:00")
    for sorter in [ann, bo] { hand_in(sorter, "22:00", "04:00") }
    seen = waiting(boss)
    hand_in(bo, "22:00", "08:00")
    expect boss.send(accepting(seen)) fails e and e.message.contains("corrected since you saw it")
    expect waiting(boss).size == 2
  })
}

test "a supervisor can't choose what a sheet pays" {
  play(() => {
    (boss, [ann]) = hub(["ann"]) else never
    wait_until(2, "09:00")
    hand_in(ann, "22:00", "23:00")
    var forged = waiting(boss)
    forged[0].sheet.pay = Pay { worked: 60 }
    expect boss.send(accepting(forged)) fails e and e.code == "changed_elsewhere"
  })
}

test "an accepted sheet can't be handed in again, taken back, returned or accepted twice" {
  play(() => {
    (boss, [ann]) = hub(["ann"]) else never
    wait_until(2, "09:00")
    hand_in(ann, "22:00", "04:00")
    seen = waiting(boss)
    boss.send(accepting(seen))
    expect hand_in(ann, "22:00", "08:00") fails e and e.message.contains("has been accepted")
    for (client, call) in [
      (ann.client, Server.sheets.take_back(march(1), Seen.of(seen[0].sheet))),
      (boss, Server.review.send_back(Seen.of(seen[0]), "Too late")),
      (boss, accepting(seen)),
    ] {
      expect client.send(call) fails e and e.message.contains("has been accepted")
    }
  })
}

test "a sorter can't accept a sheet, and once promoted can't decide on their own" {
  play(() => {
    (boss, [ann]) = hub(["ann"]) else never
    wait_until(2, "09:00")
    hand_in(ann, "22:00", "04:00")
    seen = waiting(boss)
    expect ann.client.send(accepting(seen)) fails e and e.kind is :forbidden
    boss.send(Server.people.set_role(ann.id, :supervisor))
    for call in [accepting(seen), Server.review.send_back(Seen.of(seen[0]), "Wrong")] {
      expect signed_in("ann").send(call) fails e and e.message.contains("your own shift")
    }
  })
}

test "when one supervisor accepts as another returns, just one of them decides" {
  play(() => {
    (boss, [ann]) = hub(["ann"]) else never
    supervisors = [boss, invited("sue", :supervisor).0]
    wait_until(2, "09:00")
    hand_in(ann, "22:00", "04:00")
    seen = waiting(boss)
    decisions = [accepting(seen), Server.review.send_back(Seen.of(seen[0]), "Check the finish")]
    statuses = simulate(
      only: [],
      () => tasks.map_index(2, i => supervisors[i].post_call(decisions[i]).status()),
    )
    stage = ann.client.send(Server.sheets.mine(march(1))).statement.stage
    expect (statuses[0] == 200, statuses[1] == 200) == (stage is :accepted, stage is :returned)
    expect stage is :accepted | :returned
  })
}

// ## Through the page

test "the queue shows what each sheet pays, and only plain ones are accepted together"
    with test_tabs {
  play(() => {
    (boss, [ann, bo, cy, di, _]) = hub(["ann", "bo", "cy", "di", "ed"], days: [1, 2]) else never
    tick([ann])
    wait_until(1, "23:30")
    boss.send(Server.exits.let_go(march(1), [release(ann), send_home(bo)]))
    wait_until(2, "09:00")
    hand_in(ann, "22:00", "23:35")
    hand_in(bo, "22:00", "23:35")
    hand_in(cy, "22:00", "04:05")
    hand_in(di, "22:00", "01:00")

    tab = boss.open_tab("/sheets")
    expect tab.texts(css(".count")) == ["4 waiting"]
    expect tab.texts(css(".waiting .badge")) == ["Released", "Sent home", "Regular", "Regular"]
    expect tab.texts(css(".pays strong")) == ["1h 35m", "4h", "6h 05m", "4h"]
    expect tab.texts(css(".times small")) == ["Finished 3h before the end"]
    expect tab.texts(css(".outstanding a")) == ["ed"]

    tab.click("Accept 3 with nothing to check")
    expect tab.has_text(css("dialog"), "They pay 11h 40m in all")
    tab.click("Accept them")
    expect tab.texts(css(".waiting a")) == ["di"] and tab.texts(css(".count")) == ["1 waiting"]
  })
}

test "a returned sheet goes to its sorter with the reason, and comes back changed" with test_tabs {
  play(() => {
    (boss, [ann]) = hub(["ann"]) else never
    wait_until(2, "09:00")
    hand_in(ann, "22:00", "01:00")
    (office, phone) = (boss.open_tab("/sheets"), ann.client.open_tab("/"))
    office.click("Return ann's sheet for Mon, Mar 1")
    office.type("What should they correct?", " ")
    office.click("Return it")
    expect office.is_visible("Say what's wrong, in up to 300 characters.")
    office.type("What should they correct?", "You asked to go")
    office.click("Return it")
    expect office.is_visible("No sheets are waiting.")
      and office.texts(css(".outstanding .badge")) == ["Returned"]

    wait(3s)
    phone.click("Correct Mon, Mar 1")
    expect phone.has_text(css(".alert"), "You asked to go")
    phone.click("I chose to leave early")
    phone.click("Hand in again")
    wait(3s)
    office.click("ann")
    expect office.texts(css(".pay output")) == ["3h"]
    office.click("Accept ann's sheet for Mon, Mar 1")

    phone.visit("/shifts/2027-03-01")
    expect phone.is_visible("Accepted") and phone.texts(css(".pay output")) == ["3h"]
    expect not phone.is_visible("Hand in again")
  })
}

test "Accept is stopped once if the sheet was changed while it was on the screen" with test_tabs {
  play(() => {
    (boss, [ann]) = hub(["ann"]) else never
    wait_until(2, "09:00")
    hand_in(ann, "22:00", "04:00")
    tab = boss.open_tab("/sheets")
    hand_in(ann, "22:00", "08:00")
    wait(3s)
    tab.click("Accept ann's sheet for Mon, Mar 1")
    expect waiting(boss).size == 1 and tab.texts(css(".pays strong")) == ["10h"]
    tab.click("Accept ann's sheet for Mon, Mar 1")
    expect waiting(boss).is_empty()
      and tab.is_visible("Accepted ann's sheet for Mon, Mar 1, for 10h.")
  })
}

test "Return is stopped once if the sheet was changed while it was on the screen" with test_tabs {
  play(() => {
    (boss, [ann]) = hub(["ann"]) else never
    wait_until(2, "09:00")
    hand_in(ann, "22:00", "04:00")
    (tab, is_opened_first) = (boss.open_tab("/sheets"), each(true, false))
    if is_opened_first { tab.click("Return ann's sheet for Mon, Mar 1") }
    hand_in(ann, "22:00", "08:00")
    wait(3s)
    if not is_opened_first { tab.click("Return ann's sheet for Mon, Mar 1") }
    tab.type("What should they correct?", "Check the finish")
    for still_waiting in [1, 0] {
      tab.click("Return it")
      expect waiting(boss).size == still_waiting
    }
  })
}

test "accepting together leaves out a sheet with a note, and the supervisor's own" with test_tabs {
  play(() => {
    (boss, [ann, bo, cy, di]) = hub(["ann", "bo", "cy", "di"]) else never
    wait_until(2, "09:00")
    for sorter in [ann, cy, di] { hand_in(sorter, "22:00", "04:00") }
    hand_in(bo, "22:00", "04:00", note: "My scanner was down")
    boss.send(Server.people.set_role(ann.id, :supervisor))

    tab = signed_in("ann").open_tab("/sheets")
    tab.click("Accept 2 with nothing to check")
    tab.click("Accept them")
    expect tab.texts(css(".waiting a")) == ["ann", "bo"]
    expect tab.texts(css(".waiting small")) == ["For another supervisor", "“My scanner was down”"]
  })
}

test "a sheet that comes back after a return is pointed out, and only accepted alone"
    with test_tabs {
  play(() => {
    (boss, [_, ben, cy, di]) = hub(["ana", "ben", "cy", "di"]) else never
    wait_until(2, "04:10")
    for sorter in [ben, cy, di] { hand_in(sorter, "22:00", "04:00") }
    boss.send(Server.review.send_back(Seen.of(waiting(boss)[0]), "You weren't here"))
    if each(true, false) {
      returned = ben.client.send(Server.sheets.mine(march(1))).statement.sheet else never
      ben.client.send(Server.sheets.take_back(march(1), Seen.of(returned)))
    }

    hand_in(ben, "22:00", "04:00")
    tab = boss.open_tab("/sheets")
    expect tab.texts(css(".times small")) == ["Returned before: “You weren't here”"]
    tab.click("Accept 2 with nothing to check")
    tab.click("Accept them")
    expect tab.texts(css(".waiting a")) == ["ben"]

    tab.click("ben")
    expect tab.is_visible("Returned before: “You weren't here”")
    tab.click("Accept ben's sheet for Mon, Mar 1")
    expect ben.client.send(Server.hours.mine(march(1))).total.paid() == 360
    expect not tab.is_visible("Returned before: “You weren't here”")
  })
}

test "a screen from before a return doesn't accept the same times, handed in again" {
  play(() => {
    (boss, [ben, cy]) = hub(["ben", "cy"]) else never
    wait_until(2, "04:10")
    for sorter in [ben, cy] { hand_in(sorter, "22:00", "04:00") }
    seen = waiting(boss)
    invited("sue", :supervisor).0
      .send(Server.review.send_back(Seen.of(seen[0]), "You weren't here"))
    hand_in(ben, "22:00", "04:00")
    expect boss.send(accepting(seen)) fails e and e.code == "changed_elsewhere"
  })
}
