import calls { Seen }
import server/scenarios { TestClient }
import ./exits { Pick }
import ./helpers { hub, march, release, send_home, tick, wait_until }
import ./main { play }
import ./shifts { Place }

with scenarios

fn line_on(supervisor: TestClient, day: Int) -> List<Text> {
  supervisor.send(Server.floor.night(march(day))).at_work.map(row => row.sorter.name)
}

test "releasing the first in line each night gives everyone a turn, however quickly they tick" {
  play(() => {
    (boss, sorters) = hub(["ann", "bo", "cy"], days: [1, 2, 3, 4, 5, 6])
    var released = List<Text>()
    for day in 1..=6 {
      tick(sorters.reversed(), day)
      wait_until(day, "23:00")
      first = copy boss.send(Server.floor.night(march(day))).at_work[0].sorter
      boss.send(Server.exits.let_go(march(day), [
        Pick { sorter_id: first.id, way: :release, was_volunteer: true },
      ]))
      released.push(first.name)
    }

    expect released == ["cy", "bo", "ann", "cy", "bo", "ann"]
  })
}

test "being sent home and being released are shared out separately" {
  play(() => {
    (boss, [ann, bo, cy]) = hub(["ann", "bo", "cy"], days: [1, 2, 3]) else never
    tick([bo])
    wait_until(1, "23:00")
    boss.send(Server.exits.let_go(march(1), [send_home(ann), release(bo)]))
    tick([bo, ann, cy], day: 3)
    expect line_on(boss, 2) == ["bo", "cy", "ann"]
    expect line_on(boss, 3) == ["ann", "cy", "bo"]
  })
}

test "a release that's undone doesn't use up a turn" {
  play(() => {
    (boss, [ann, bo]) = hub(["ann", "bo"]) else never
    tick([bo, ann])
    wait_until(1, "23:00")
    boss.send(Server.exits.let_go(march(1), [release(bo)]))
    exit = copy boss.send(Server.floor.night(march(1))).gone[0].exit
    boss.send(Server.exits.undo(march(1), bo.id, Seen.of(exit)))
    expect line_on(boss, 1) == ["bo", "ann"]
  })
}

test "a volunteer is told their place in line, which moves up as others go or withdraw" {
  play(() => {
    (boss, [ann, bo, cy, di]) = hub(["ann", "bo", "cy", "di"]) else never
    tick([cy, bo, ann])
    expect di.client.send(Server.shifts.ahead())[0].place is none
    expect ann.client.send(Server.shifts.ahead())[0].place == Place { position: 3, volunteers: 3 }
    wait_until(1, "23:00")
    boss.send(Server.exits.let_go(march(1), [release(cy)]))
    bo.client.send(Server.shifts.set_volunteer(march(1), false))
    tick([bo])
    expect ann.client.send(Server.shifts.ahead())[0].place == Place { position: 1, volunteers: 2 }
  })
}

test "tonight is the night that's under way, even after midnight, and then the next" {
  play(() => {
    (boss, _) = hub([], days: [1, 4])
    wait_until(2, "03:59")
    expect boss.send(Server.floor.tonight())?.night.date == march(1)
    wait_until(2, "04:00")
    expect boss.send(Server.floor.tonight())?.night.date == march(4)
    wait_until(5, "04:00")
    expect boss.send(Server.floor.tonight()) is none
  })
}
