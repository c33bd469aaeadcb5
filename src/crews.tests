import test_tabs { css }
import server/scenarios
import ./account { signed_in }
import ./helpers { hub, line_on, march, plan_nights, wait_until }
import ./main { play }
import ./people { invited }
import ./floor

with scenarios

test "only a sorter whose account is in use is put on a crew" {
  play(() => {
    (boss, (_, sue_id), (_, bo_id)) =
      (signed_in("admin"), invited("sue", :supervisor), invited("bo"))
    boss.send(Server.people.set_disabled(bo_id, true))
    plan_nights(boss, [1])
    for id in [sue_id, bo_id, "nobody"] {
      expect boss.send(Server.crews.add(march(1), id)) fails e
        and e.message.contains("Only a sorter")
    }

    expect boss.send(Server.crews.sorters()).is_empty()
  })
}

test "once a night has begun, someone can be added to it but not taken off" {
  play(() => {
    (boss, [ann]) = hub(["ann"]) else never
    (_, bo_id) = invited("bo")
    wait_until(1, "22:00")
    expect boss.send(Server.crews.remove(march(1), ann.id)) fails e
      and e.message.contains("has begun")
    boss.send(Server.crews.add(march(1), bo_id))
    expect line_on(boss, 1) == ["ann", "bo"]
  })
}

test "a sorter who is disabled or promoted comes off the nights that haven't begun" {
  play(() => {
    (boss, [ann]) = hub(["ann"], days: [1, 2]) else never
    wait_until(1, "23:00")
    boss.send(
      each(Server.people.set_disabled(ann.id, true), Server.people.set_role(ann.id, :supervisor))
    )
    expect line_on(boss, 1) == ["ann"] and line_on(boss, 2) == []
  })
}

test "withdrawing an invitation takes its sorter off coming nights, and past ones keep their name" {
  play(() => {
    boss = signed_in("admin")
    boss.send(Server.people.invite("cy", "cy@example.com", :sorter))
    cy_id = boss.send(Server.crews.sorters())[0].id
    plan_nights(boss, [1, 2], [cy_id])
    wait_until(1, "23:00")
    boss.send(Server.people.withdraw(cy_id))
    expect line_on(boss, 1) == [] and line_on(boss, 2) == []
    expect [1, 2].map(day => boss.send(Server.floor.night(march(day))).gone.map(row => row.name))
      == [["cy"], []]
  })
}

test "a sorter who is invited again comes off coming nights only if it's as a supervisor" {
  play(() => {
    boss = signed_in("admin")
    boss.send(Server.people.invite("cy", "cy@example.com", :sorter))
    plan_nights(boss, [1, 2], [boss.send(Server.crews.sorters())[0].id])
    wait_until(1, "23:00")
    boss.send(Server.people.invite("cy", "cy@example.com", :sorter))
    expect line_on(boss, 2) == ["cy"]
    boss.send(Server.people.invite("cy", "cy@example.com", :supervisor))
    expect line_on(boss, 1) == ["cy"] and line_on(boss, 2) == []
  })
}

test "disabling, promoting or withdrawing an invitation takes a sorter off even a fixed night" {
  play(() => {
    boss = signed_in("admin")
    boss.send(Server.people.invite("cy", "cy@example.com", :sorter))
    cy_id = boss.send(Server.crews.sorters())[0].id
    plan_nights(boss, [1], [cy_id])
    wait_until(1, "21:59")
    boss.send(Server.people.set_role(cy_id, :sorter))
    expect line_on(boss, 1) == ["cy"]
    boss.send(
      each(
        Server.people.set_disabled(cy_id, true),
        Server.people.set_role(cy_id, :supervisor),
        Server.people.withdraw(cy_id),
      )
    )
    expect line_on(boss, 1) == []
  })
}

type AccountChange = invite(Role) | set_role(Role) | disable | enable | withdraw

test "whatever is done to an account, it's on a coming night only while it's a sorter's" (
  changes: [AccountChange; 6],
) {
  play(() => {
    boss = signed_in("admin")
    plan_nights(boss, [2])
    boss.send(Server.people.invite("cy", "cy@example.com", :sorter))
    for change in changes {
      id = boss.send(Server.people.list()).first_where(person => person.name == "cy")?.id
        else "gone"
      was_on_crew = boss.post_call(Server.crews.add(march(2), id)).status() == 200
      _ = boss.post_call(match change {
        :invite(role) => Server.people.invite("cy", "cy@example.com", role)
        :set_role(role) => Server.people.set_role(id, role)
        :disable => Server.people.set_disabled(id, true)
        :enable => Server.people.set_disabled(id, false)
        :withdraw => Server.people.withdraw(id)
      })

      is_sorter = boss.send(Server.people.list())
        .any(person => person.id == id and person.role is :sorter and not person.is_disabled)
      expect line_on(boss, 2).size == if was_on_crew and is_sorter { 1 } else { 0 }
    }
  })
}

test "a supervisor picks a week's crew, and then changes one night's" with test_tabs {
  play(() => {
    _ = (invited("ann"), invited("bo"), invited("cy"))
    boss = signed_in("admin")
    tab = boss.open_tab("/schedule")
    tab.click("Plan nights")
    tab.click("cy")
    tab.click("Add to the schedule")
    expect tab.count(css(".week li", showing: "2 sorters")) == 5

    tab.click("Tue, Mar 2")
    tab.click("More for ann")
    tab.click("Take off the crew")
    tab.click("Add to the crew")
    tab.click("cy")
    expect line_on(boss, 1) == ["ann", "bo"] and line_on(boss, 2) == ["bo", "cy"]
  })
}
