import tasks
import test_tabs { css }
import server/scenarios { TestClient, wait }
import ./account { signed_in }
import ./helpers { hand_in, hub, march, release, send_home, tick, wait_until, waiting }
import ./main { play }
import ./people { invited }
import ./floor
import ./history
import ./shifts

with scenarios

fn exit_of(sorter: TestClient) -> ShownExit? { copy sorter.send(Server.shifts.ahead())[0].exit }

fn undo_for(sorter: TestClient, id: Str) -> calls.ExportCall<()> {
  Server.exits.undo(march(1), id, Seen.of(exit_of(sorter) else panic("they haven't left")))
}

test "a release fails if the volunteer has unticked, and the rest of the group stays too" {
  play(() => {
    (boss, [ann, bo]) = hub(["ann", "bo"]) else never
    tick([ann, bo])
    wait_until(1, "23:30")
    bo.client.send(Server.shifts.set_volunteer(march(1), false))
    expect boss.send(Server.exits.let_go(march(1), [release(ann), release(bo)])) fails e
      and e.message == "bo has withdrawn, and can't be released. Nobody was let go."
    expect exit_of(ann.client) is none and exit_of(bo.client) is none
  })
}

test "a supervisor can't release someone by saying that they volunteered" {
  play(() => {
    (boss, [ann]) = hub(["ann"]) else never
    wait_until(1, "23:30")
    for was_volunteer in [true, false] {
      pick = Pick { sorter_id: ann.id, way: :release, was_volunteer }
      expect boss.send(Server.exits.let_go(march(1), [pick])) fails e and e.kind is :invalid
    }
  })
}

test "a volunteer is only sent home by a supervisor who knows that they've volunteered" {
  play(() => {
    (boss, [ann]) = hub(["ann"]) else never
    wait_until(1, "23:30")
    tick([ann])
    expect boss.send(Server.exits.let_go(march(1), [send_home(ann)])) fails e
      and e.message.contains("ann has just volunteered")
    boss.send(Server.exits.let_go(march(1), [Pick { ..send_home(ann), was_volunteer: true }]))
    expect exit_of(ann.client)?.kind == :sent_home
  })
}

test "when a release races an unticking, exactly one of them succeeds" {
  play(() => {
    (boss, [ann]) = hub(["ann"]) else never
    tick([ann])
    wait_until(1, "23:30")
    statuses = simulate(only: [], () => tasks.map_index(2, i => {
      if i == 0 {
        return boss.post_call(Server.exits.let_go(march(1), [release(ann)])).status()
      }

      ann.client.post_call(Server.shifts.set_volunteer(march(1), false)).status()
    }))

    shift = copy ann.client.send(Server.shifts.ahead())[0]
    expect (statuses[0] == 200) != (statuses[1] == 200)
    expect shift.is_volunteer == (statuses[0] == 200)
      and (shift.exit is not none) == (statuses[0] == 200)
  })
}

test "of two supervisors who let the same person go at once, one is told that it's been done" {
  play(() => {
    (boss, [ann]) = hub(["ann"]) else never
    supervisors = [boss, invited("sue", :supervisor).0]
    wait_until(1, "23:30")
    sending = Server.exits.let_go(march(1), [send_home(ann)])
    replies = simulate(only: [], () => tasks.map_index(2, i => supervisors[i].post_call(sending)))
    expect replies.count(reply => reply.status() == 200) == 1
    expect replies.count(reply => reply.contains("ann has already been sent home")) == 1
  })
}

test "a group goes together or not at all, even if the server crashes or its disk fails" {
  play(() => {
    (boss, [ann, bo]) = hub(["ann", "bo"]) else never
    tick([ann])
    wait_until(1, "23:30")
    letting_go = Server.exits.let_go(march(1), [release(ann), send_home(bo)])
    same_call = boss.with_header("idempotency-key", "light-night")
    _ = simulate(() => same_call.post_call(letting_go))
    expect (exit_of(ann.client) is none) == (exit_of(bo.client) is none)
    same_call.send(letting_go)
    expect exit_of(ann.client)?.kind == :released and exit_of(bo.client)?.kind == :sent_home
  })
}

test "people are only let go while the night is under way" {
  play(() => {
    (boss, [ann]) = hub(["ann"]) else never
    sending = Server.exits.let_go(march(1), [send_home(ann)])
    wait_until(1, "21:59")
    expect boss.send(sending) fails e and e.message == "That night hasn't begun."
    expect boss.send(Server.exits.mark_absent(march(1), ann.id)) fails e
      and e.message == "That night hasn't begun."
    wait_until(2, "04:00")
    expect boss.send(sending) fails e and e.message == "That night is over."
  })
}

test "a sorter can't let anyone go, and once promoted can't send themselves home" {
  play(() => {
    (boss, [ann]) = hub(["ann"]) else never
    wait_until(1, "23:30")
    sending = Server.exits.let_go(march(1), [send_home(ann)])
    expect ann.client.send(sending) fails e and e.kind is :forbidden
    boss.send(Server.people.set_role(ann.id, :supervisor))
    expect signed_in("ann").send(sending) fails e and e.message.contains("your own shift")
  })
}

test "once a volunteer is released, it's too late to untick" {
  play(() => {
    (boss, [ann]) = hub(["ann"]) else never
    tick([ann])
    wait_until(1, "23:30")
    boss.send(Server.exits.let_go(march(1), [release(ann)]))
    expect ann.client.send(Server.shifts.set_volunteer(march(1), false)) fails e
      and e.message == "You've already been released."
  })
}

test "an early finish can be undone for 10 minutes, and an absence at any time" {
  play(() => {
    (boss, [ann, bo, cy]) = hub(["ann", "bo", "cy"]) else never
    wait_until(1, "23:30")
    boss.send(Server.exits.let_go(march(1), [send_home(ann), send_home(bo)]))
    boss.send(Server.exits.mark_absent(march(1), cy.id))
    wait(9m + 55s)
    boss.send(undo_for(ann.client, ann.id))
    wait(10s)
    expect boss.send(undo_for(bo.client, bo.id)) fails e and e.message.contains("so it stands")
    boss.send(undo_for(cy.client, cy.id))
    expect [ann, bo, cy].map(sorter => exit_of(sorter.client)?.kind)
      == [none, some(:sent_home), none]
  })
}

test "an old screen doesn't undo a newer exit" {
  play(() => {
    (boss, [ann]) = hub(["ann"]) else never
    wait_until(1, "23:30")
    boss.send(Server.exits.mark_absent(march(1), ann.id))
    old_undo = undo_for(ann.client, ann.id)
    boss.send(old_undo)
    boss.send(Server.exits.let_go(march(1), [send_home(ann)]))
    expect boss.send(old_undo) fails e and e.code == "changed_elsewhere"
  })
}

test "a volunteer who was sent home can't be released on that tick once it's undone" {
  play(() => {
    (boss, [ana]) = hub(["ana"]) else never
    tick([ana])
    wait_until(1, "23:00")
    boss.send(Server.exits.let_go(march(1), [Pick { ..release(ana), way: :send_home }]))
    wait_until(1, "23:05")
    boss.send(undo_for(ana.client, ana.id))

    // The second is from a screen that still shows her tick.
    for was_volunteer in [false, true] {
      expect boss.send(Server.exits.let_go(march(1), [
        Pick { ..release(ana), was_volunteer },
      ])) fails e
        and e.message
          == "ana hasn't ticked since being sent home, and can't be released. Nobody was let go."
    }

    line = boss.send(Server.floor.night(march(1))).at_work
    expect line.map(row => (row.sorter.name, row.sorter.is_volunteer())) == [("ana", false)]
    hand_in(ana, "22:00", "23:00", chose_to_leave: false)
    expect waiting(boss).map(it => it.sheet.pay.paid()) == [240]
  })
}

test "someone who was sent home can be released on a new tick, and undoing a release keeps a tick" {
  play(() => {
    (boss, [ana, ben]) = hub(["ana", "ben"]) else never
    tick([ana, ben])
    bens_tick = boss.send(Server.floor.night(march(1))).at_work[1].sorter.volunteered_at
    wait_until(1, "23:00")
    boss.send(Server.exits.let_go(march(1), [
      Pick { ..release(ana), way: :send_home },
      release(ben),
    ]))
    wait_until(1, "23:05")
    for sorter in [ana, ben] { boss.send(undo_for(sorter.client, sorter.id)) }
    wait_until(1, "23:06")
    tick([ana])

    line = boss.send(Server.floor.night(march(1))).at_work.map(row => row.sorter)
    expect line.map(sorter => sorter.name) == ["ben", "ana"]
    expect bens_tick is not none and line[0].volunteered_at == bens_tick

    wait_until(1, "23:30")
    boss.send(Server.exits.let_go(march(1), [release(ana)]))
    hand_in(ana, "22:00", "23:30")
    expect waiting(boss).map(it => it.sheet.pay.paid()) == [90]
  })
}

test "when an undo clears a tick, its sorter is told why, and can still be marked absent"
    with test_tabs {
  play(() => {
    (boss, [ana, ben]) = hub(["ana", "ben"]) else never
    tick([ana])
    wait_until(1, "23:00")
    boss.send(Server.exits.let_go(march(1), [
      Pick { ..release(ana), way: :send_home },
      send_home(ben),
    ]))
    for sorter in [ana, ben] { boss.send(undo_for(sorter.client, sorter.id)) }

    // Ben had no tick to clear.
    expect not ben.client.open_tab("/").is_visible("Your tick was cleared")
    expect [ana, ben].map(
      it => it.client.send(Server.history.of_shift(march(1), none)).last()?.text
    )
      == [
        some("Undone by Admin. The tick was cleared, as it was made before being sent home"),
        some("Undone by Admin"),
      ]

    phone = ana.client.open_tab("/")
    expect phone.is_visible("Your tick was cleared")
      and phone.has_text(css(".next"), "You were sent home, and then that was undone.")
      and not phone.is_checked("I'd like to leave early")
    boss.send(Server.exits.mark_absent(march(1), ana.id))
    boss.send(undo_for(ana.client, ana.id))
    for _ in 0..2 {
      phone.click("I'd like to leave early")
      expect not phone.is_visible("Your tick was cleared")
    }
  })
}
