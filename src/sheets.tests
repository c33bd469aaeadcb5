import server/scenarios { kill, start }
import ../share/pay { Pay }
import ./exits { Pick }
import ./floor
import ./helpers {
  TestSorter, clock, hand_in, hub, march, release, send_home, terms, tick, wait_until,
}
import ./main { play }
import ./shifts

with scenarios

fn sheet_of(sorter: TestSorter) -> ShownSheet {
  copy (sorter.client.send(Server.sheets.mine(march(1))).statement.sheet
    else panic("there's no sheet"))
}

test "the same hour and a half pays by how the shift ended, and not by the tick alone" {
  play(() => {
    (boss, sorters) = hub(["ann", "bo", "cy", "di", "ed"])
    [released, sent_home, volunteer_sent_home, left, volunteer_told_to_go] = sorters else never
    tick([released, volunteer_sent_home, volunteer_told_to_go])
    wait_until(1, "23:30")
    boss.send(Server.exits.let_go(march(1), [
      release(released),
      send_home(sent_home),
      Pick { ..send_home(volunteer_sent_home), was_volunteer: true },
    ]))

    for sorter in sorters {
      hand_in(sorter, "22:00", "23:30", chose_to_leave: sorter.id == left.id)
    }

    kill()
    start([])
    expect sorters.map(sorter => sheet_of(sorter).pay.paid()) == [90, 240, 240, 90, 240]
  })
}

test "pay goes by the times on the sheet, and not by when the release was recorded" {
  play(() => {
    (boss, [ann, bo]) = hub(["ann", "bo"]) else never
    tick([ann])
    wait_until(2, "01:55")
    boss.send(Server.exits.let_go(march(1), [release(ann), send_home(bo)]))
    wait_until(2, "09:00")
    hand_in(ann, "22:10", "02:00")
    hand_in(bo, "21:50", "02:00")
    expect sheet_of(ann).pay == Pay { worked: 230, given_up: 10 }
    expect sheet_of(bo).pay == Pay { worked: 250 }
  })
}

test "times can't be handed in ahead, or for a shift that the sorter didn't work" {
  play(() => {
    (boss, [ann, bo]) = hub(["ann", "bo"]) else never
    wait_until(1, "21:00")
    expect hand_in(ann, "20:00", "20:30") fails e and e.message == "That night hasn't begun."
    wait_until(2, "03:59")
    expect hand_in(ann, "22:00", "04:00") fails e
      and e.message == "That finish time hasn't come yet."
    expect hand_in(ann, "22:00", "23:00", day: 2) fails e and e.kind is :not_found
    boss.send(Server.exits.mark_absent(march(1), bo.id))
    expect hand_in(bo, "22:00", "23:00") fails e and e.message.starts_with("You're marked absent.")
  })
}

test "while a sheet is in, how the shift ended can't change, until the sheet is taken back" {
  play(() => {
    (boss, [ann, bo]) = hub(["ann", "bo"]) else never
    tick([ann])
    wait_until(1, "23:30")
    boss.send(Server.exits.let_go(march(1), [send_home(bo)]))
    for sorter in [ann, bo] { hand_in(sorter, "22:00", "23:30") }

    exit = copy boss.send(Server.floor.night(march(1))).gone[0].exit
    for call in [
      Server.exits.let_go(march(1), [release(ann)]),
      Server.exits.mark_absent(march(1), ann.id),
      Server.exits.undo(march(1), bo.id, Seen.of(exit)),
    ] {
      expect boss.send(call) fails e and e.message.contains("has handed in a sheet")
    }

    expect ann.client.send(Server.shifts.set_volunteer(march(1), false)) fails e
      and e.message == "You've handed in your sheet."
    expect boss.send(Server.floor.night(march(1))).at_work.is_empty()
    ann.client.send(Server.sheets.take_back(march(1), Seen.of(sheet_of(ann))))
    boss.send(Server.exits.let_go(march(1), [release(ann)]))
  })
}

test "nobody is paid twice for the same minute" {
  play(() => {
    (boss, [ann]) = hub(["ann"]) else never
    boss.send(Server.nights.plan([march(2)], terms("05:00", "09:00"), "UTC", [ann.id]))
    wait_until(2, "10:00")
    hand_in(ann, "22:00", "05:00")
    expect hand_in(ann, "04:59", "09:00", day: 2) fails e
      and e.message == "Those times overlap another of your sheets."
    hand_in(ann, "05:00", "09:00", day: 2)
    expect hand_in(ann, "22:00", "05:01") fails e and e.message.contains("overlap")
  })
}

test "a form that's out of date doesn't overwrite what was handed in from another device" {
  play(() => {
    (_, [ann]) = hub(["ann"]) else never
    wait_until(2, "05:00")
    first_seen = Entry { starts: clock("22:00"), ends: clock("04:00") }
    hand_in(ann, "22:00", "04:20")
    stale = Edit.of(first_seen, Entry { ..first_seen, ends: clock("04:05") })
    expect ann.client.send(Server.sheets.hand_in(march(1), stale)) fails e
      and e.code == "changed_elsewhere"
  })
}
