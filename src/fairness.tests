import test_tabs { css }
import server/scenarios
import ./exits
import ./helpers { hand_in, hub, line_on, march, release, send_home, tick, wait_until, waiting }
import ./main { play }

with scenarios

test "Turns counts each outcome, but not a night that's still open" with test_tabs {
  play(() => {
    (boss, [ann, bo, cy]) = hub(["ann", "bo", "cy"], days: [1, 2, 3, 4]) else never
    tab = boss.open_tab("/turns")
    expect tab.is_visible("No nights have been worked lately.")
    tab.close()

    for day in 1..=4 { tick([bo, ann], day) }
    for (day, picks) in [
      (1, [release(bo), send_home(cy)][..]),
      (2, [release(ann)][..]),
      (3, [release(bo)][..]),
    ] {
      wait_until(day, "23:00")
      boss.send(Server.exits.let_go(march(day), picks))
    }

    later = boss.open_tab("/turns")
    expect later.texts(css(".turns tbody tr > *")).chunks(6).map(row => row.join("|"))
      == ["cy|Never||0|0|1", "ann|Mar 2, 2027||1|1|0", "bo|Mar 3, 2027||2|1|0"]

    expect ["1", "2", "3"].map(
      nth => later.attribute(css("tbody tr:last-child .mark:nth-child({nth})"), "title") else ""
    ) == ["Mon, Mar 1: Released", "Tue, Mar 2: Volunteered, not let go", "Wed, Mar 3: Released"]
  })
}

test "a release from over four weeks ago has no mark in Turns, but is still that sorter's last" {
  play(() => {
    (boss, [ann]) = hub(["ann"], days: [1, 2]) else never
    tick([ann])
    wait_until(1, "23:00")
    boss.send(Server.exits.let_go(march(1), [release(ann)]))
    wait_until(30, "08:00")
    record = copy boss.send(Server.fairness.records())[0]
    expect record.marks == [Mark { date: march(2), outcome: :stayed }]
      and record.last_released == march(1)
  })
}

test "leaving by one's own choice uses up no turn, and even a late release uses one"
    with test_tabs {
  play(() => {
    (dee, [ana, ben, _]) = hub(["Ana", "Ben", "Cy"], days: [1, 2], supervisor: "Dee") else never
    tick([ben, ana])
    wait_until(1, "23:00")
    hand_in(ana, "22:00", "23:00", chose_to_leave: true)
    wait_until(2, "03:55")
    dee.send(Server.exits.let_go(march(1), [release(ben)]))
    hand_in(ben, "22:00", "03:55")
    expect waiting(dee).map(it => it.sheet.pay.paid()) == [60, 355]

    wait_until(2, "09:00")
    tick([ben, ana], day: 2)
    expect line_on(dee, 2) == ["Ana", "Ben", "Cy"]
    tab = dee.open_tab("/turns")
    expect tab.texts(css(".turns tbody tr > :first-child")) == ["Ana", "Cy", "Ben"]
    expect ["first", "last"].map(row => tab.attribute(css("tr:{row}-child .mark"), "title") else "")
      == ["Mon, Mar 1: Volunteered, not let go", "Mon, Mar 1: Released"]
  })
}
