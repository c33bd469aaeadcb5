import tasks
import server/scenarios
import ../share/pay { Pay }
import ./account { signed_in }
import ./helpers { hand_in, hub, march, wait_until, waiting }
import ./main { play }
import ./people { invited }
import ./sheets

with scenarios

fn accepting(submissions: List<Submission>) -> calls.ExportCall<()> {
  Server.review.accept(Seen.of(submissions))
}

test "a sheet that's corrected after the supervisor saw it isn't accepted, and nor are the rest" {
  play(() => {
    (boss, [ann, bo]) = hub(["ann", "bo"]) else never
    wait_until(2, "09:00")
    for sorter in [ann, bo] { hand_in(sorter, "22:00", "04:00") }
    seen = waiting(boss)
    hand_in(bo, "22:00", "08:00")
    expect boss.send(accepting(seen)) fails e and e.message.contains("corrected since you saw it")
    expect waiting(boss).size == 2
  })
}

test "a supervisor can't choose what a sheet pays" {
  play(() => {
    (boss, [ann]) = hub(["ann"]) else never
    wait_until(2, "09:00")
    hand_in(ann, "22:00", "23:00")
    var forged = waiting(boss)
    forged[0].sheet.pay = Pay { worked: 60 }
    expect boss.send(accepting(forged)) fails e and e.code == "changed_elsewhere"
  })
}

test "an accepted sheet can't be corrected, taken back, returned or accepted again" {
  play(() => {
    (boss, [ann]) = hub(["ann"]) else never
    wait_until(2, "09:00")
    hand_in(ann, "22:00", "04:00")
    seen = waiting(boss)
    boss.send(accepting(seen))
    expect hand_in(ann, "22:00", "08:00") fails e and e.message.contains("has been accepted")
    for (client, call) in [
      (ann.client, Server.sheets.take_back(march(1), Seen.of(seen[0].sheet))),
      (boss, Server.review.send_back(Seen.of(seen[0]), "Too late")),
      (boss, accepting(seen)),
    ] {
      expect client.send(call) fails e and e.message.contains("has been accepted")
    }
  })
}

test "a sorter can't accept a sheet, and once promoted can't decide on their own" {
  play(() => {
    (boss, [ann]) = hub(["ann"]) else never
    wait_until(2, "09:00")
    hand_in(ann, "22:00", "04:00")
    seen = waiting(boss)
    expect ann.client.send(accepting(seen)) fails e and e.kind is :forbidden
    boss.send(Server.people.set_role(ann.id, :supervisor))
    for call in [accepting(seen), Server.review.send_back(Seen.of(seen[0]), "Wrong")] {
      expect signed_in("ann").send(call) fails e and e.message.contains("your own shift")
    }
  })
}

test "when one supervisor accepts as another returns, just one of them decides" {
  play(() => {
    (boss, [ann]) = hub(["ann"]) else never
    supervisors = [boss, invited("sue", :supervisor).0]
    wait_until(2, "09:00")
    hand_in(ann, "22:00", "04:00")
    seen = waiting(boss)
    decisions = [accepting(seen), Server.review.send_back(Seen.of(seen[0]), "Check the finish")]
    statuses = simulate(
      only: [],
      () => tasks.map_index(2, i => supervisors[i].post_call(decisions[i]).status()),
    )
    stage = ann.client.send(Server.sheets.mine(march(1))).statement.stage
    expect (statuses[0] == 200, statuses[1] == 200) == (stage is :accepted, stage is :returned)
    expect stage is :accepted | :returned
  })
}
