import random
import tasks
import test_tabs { css }
import server/scenarios { kill, start, wait }
import ../share/pay { Pay }
import ./account { signed_in }
import ./exits { Pick }
import ./floor
import ./helpers {
  TestSorter, clock, hand_in, hub, march, release, send_home, terms, tick, wait_until,
}
import ./main { play }
import ./shifts

with scenarios

fn sheet_of(sorter: TestSorter) -> ShownSheet {
  copy (sorter.client.send(Server.sheets.mine(march(1))).statement.sheet
    else panic("there's no sheet"))
}

test "the same hour and a half pays by how the shift ended, and not by the tick alone" {
  play(() => {
    (boss, sorters) = hub(["ann", "bo", "cy", "di", "ed"])
    [released, sent_home, volunteer_sent_home, left, volunteer_told_to_go] = sorters else never
    tick([released, volunteer_sent_home, volunteer_told_to_go])
    wait_until(1, "23:30")
    boss.send(Server.exits.let_go(march(1), [
      release(released),
      send_home(sent_home),
      Pick { ..send_home(volunteer_sent_home), was_volunteer: true },
    ]))

    for sorter in sorters {
      hand_in(sorter, "22:00", "23:30", chose_to_leave: sorter.id == left.id)
    }

    kill()
    start([])
    expect sorters.map(sorter => sheet_of(sorter).pay.paid()) == [90, 240, 240, 90, 240]
  })
}

test "pay goes by the times on the sheet, and not by when the release was recorded" {
  play(() => {
    (boss, [ann, bo]) = hub(["ann", "bo"]) else never
    tick([ann])
    wait_until(2, "01:55")
    boss.send(Server.exits.let_go(march(1), [release(ann), send_home(bo)]))
    wait_until(2, "09:00")
    hand_in(ann, "22:10", "02:00")
    hand_in(bo, "21:50", "02:00")
    expect sheet_of(ann).pay == Pay { worked: 230, given_up: 10 }
    expect sheet_of(bo).pay == Pay { worked: 250 }
  })
}

test "times can't be handed in ahead, or for a shift that the sorter didn't work" {
  play(() => {
    (boss, [ann, bo]) = hub(["ann", "bo"]) else never
    wait_until(1, "21:00")
    expect hand_in(ann, "20:00", "20:30") fails e and e.message == "That night hasn't begun."
    wait_until(2, "03:59")
    expect hand_in(ann, "22:00", "04:00") fails e
      and e.message == "That finish time hasn't come yet."
    expect hand_in(ann, "22:00", "23:00", day: 2) fails e and e.kind is :not_found
    boss.send(Server.exits.mark_absent(march(1), bo.id))
    expect hand_in(bo, "22:00", "23:00") fails e and e.message.starts_with("You're marked absent.")
  })
}

test "while a sheet is in, how the shift ended can't change, until the sheet is taken back" {
  play(() => {
    (boss, [ann, bo]) = hub(["ann", "bo"]) else never
    tick([ann])
    wait_until(1, "23:30")
    boss.send(Server.exits.let_go(march(1), [send_home(bo)]))
    for sorter in [ann, bo] { hand_in(sorter, "22:00", "23:30") }

    exit = copy (boss.send(Server.floor.night(march(1))).gone[0].exit else never)
    for call in [
      Server.exits.let_go(march(1), [release(ann)]),
      Server.exits.mark_absent(march(1), ann.id),
      Server.exits.undo(march(1), bo.id, Seen.of(exit)),
    ] {
      expect boss.send(call) fails e and e.message.contains("has handed in a sheet")
    }

    expect ann.client.send(Server.shifts.set_volunteer(march(1), false)) fails e
      and e.message == "You've handed in your sheet."
    board = boss.send(Server.floor.night(march(1)))
    expect board.at_work.is_empty() and board.gone.map(row => row.may_undo) == [false, false]
    ann.client.send(Server.sheets.take_back(march(1), Seen.of(sheet_of(ann))))
    boss.send(Server.exits.let_go(march(1), [release(ann)]))
  })
}

test "nobody is paid twice for the same minute" {
  play(() => {
    (boss, [ann]) = hub(["ann"]) else never
    boss.send(Server.nights.plan([march(2)], terms("05:00", "09:00"), "UTC", [ann.id]))
    wait_until(2, "10:00")
    hand_in(ann, "22:00", "05:00")
    expect hand_in(ann, "04:59", "09:00", day: 2) fails e
      and e.message == "Those times overlap another of your sheets."
    hand_in(ann, "05:00", "09:00", day: 2)
    expect hand_in(ann, "22:00", "05:01") fails e and e.message.contains("overlap")
  })
}

// In UTC, Monday's night ends at 23:00 on Tuesday, and Thursday's starts at 10:00 on Wednesday.
test "nobody is paid twice by sheets that are three dates apart, in distant time zones" {
  play(() => {
    (boss, [ann]) = hub(["ann"], days: [9]) else never
    boss.send(Server.nights.plan([march(1)], terms("22:00", "12:00"), "Pacific/Pago_Pago", [
      ann.id,
    ]))
    boss.send(Server.nights.plan([march(4)], terms("00:00", "06:00"), "Pacific/Kiritimati", [
      ann.id,
    ]))
    wait_until(4, "09:00")
    hand_in(ann, "11:00", "00:00")
    expect hand_in(ann, "00:59", "06:00", day: 4) fails e and e.message.contains("overlap")
    hand_in(ann, "01:00", "06:00", day: 4)
  })
}

test "of two overlapping sheets that are handed in at once, just one is taken" {
  play(() => {
    (boss, [ann]) = hub(["ann"]) else never
    boss.send(Server.nights.plan([march(2)], terms("05:00", "09:00"), "UTC", [ann.id]))
    wait_until(2, "10:00")
    handing_in = [(1, "22:00", "05:30"), (2, "05:00", "09:00")].map(((day, starts, ends)) => {
      on_the_form = ann.client.send(Server.sheets.mine(march(day))).entry else never
      entry = Entry { starts: clock(starts), ends: clock(ends) }
      Server.sheets.hand_in(march(day), Edit.of(on_the_form, entry))
    })

    replies = simulate(only: [], () => tasks.map_index(2, i => ann.client.post_call(handing_in[i])))
    expect replies.count(reply => reply.status() == 200) == 1
    expect replies.count(reply => reply.contains("overlap another of your sheets")) == 1
  })
}

test "when a sheet races a mark of absence, exactly one of them stands" {
  play(() => {
    (boss, [ann]) = hub(["ann"]) else never
    wait_until(2, "05:00")
    entry = Entry { starts: clock("22:00"), ends: clock("04:00") }
    statuses = simulate(only: [], () => tasks.map_index(2, i => {
      if i == 0 {
        return boss.post_call(Server.exits.mark_absent(march(1), ann.id)).status()
      }

      ann.client.post_call(Server.sheets.hand_in(march(1), Edit.of(entry, entry))).status()
    }))

    shown = ann.client.send(Server.sheets.mine(march(1))).statement
    expect statuses.sorted() == [200, 400]
    expect (shown.exit is not none, shown.sheet is not none)
      == (statuses[0] == 200, statuses[1] == 200)
  })
}

test "a form that's out of date doesn't overwrite or take back what was handed in from another device" {
  play(() => {
    (_, [ann]) = hub(["ann"]) else never
    wait_until(2, "05:00")
    first_seen = Entry { starts: clock("22:00"), ends: clock("04:00") }
    hand_in(ann, "22:00", "04:10")
    taking_back = Server.sheets.take_back(march(1), Seen.of(sheet_of(ann)))
    hand_in(ann, "22:00", "04:20")
    expect ann.client.send(taking_back) fails e and e.code == "changed_elsewhere"
    stale = Edit.of(first_seen, Entry { ..first_seen, ends: clock("04:05") })
    expect ann.client.send(Server.sheets.hand_in(march(1), stale)) fails e
      and e.code == "changed_elsewhere"
  })
}

// ## Through the page

test "someone who was sent home sees the guarantee added, and hands in their times" with test_tabs {
  play(() => {
    (boss, [ann]) = hub(["ann"], days: [1, 2]) else never
    wait_until(1, "23:30")
    boss.send(Server.exits.let_go(march(1), [send_home(ann)]))
    tab = ann.client.open_tab("/")
    expect tab.texts(css(".sheets strong")) == ["Mon, Mar 1"]
    tab.click("Hand in Mon, Mar 1")
    expect tab.value("Finished") == "23:30" and not tab.is_visible("I chose to leave early")

    tab.type("Started", "22:18")
    wait(1s)
    expect tab.texts(css(".pay output")) == ["4h"]
    expect tab.texts(css(".pay dt")) == ["Worked", "Added by the guarantee"]
    expect tab.texts(css(".pay dd")) == ["1h 12m", "2h 48m"]
    expect [".worked", ".top-up", ".mark"].map(
      part => tab.attribute(css(".bar {part}"), "style") else ""
    ) == ["width: 17.1%;", "width: 40%;", "inset-inline-start: 57.1%;"]

    tab.click("Hand in")
    expect tab.texts(css(".sheets small")) == ["Pays 4h once it's accepted"]
  })
}

test "someone who left by choice sees the guarantee go when they say so" with test_tabs {
  play(() => {
    (_, [ann]) = hub(["ann"]) else never
    wait_until(2, "01:00")
    tab = ann.client.open_tab("/")
    tab.click("Left already? Hand in your times")
    tab.click("Hand in")
    expect tab.texts(css(".field-error")) == ["That finish time hasn't come yet."]

    tab.type("Finished", "00:45")
    wait(1s)
    expect tab.texts(css(".pay output")) == ["4h"]
    tab.click("I chose to leave early")
    wait(1s)
    expect tab.texts(css(".pay output")) == ["2h 45m"]
    expect tab.texts(css(".pay dt")) == ["Worked", "Guarantee given up"]
    expect tab.texts(css(".pay dd")) == ["2h 45m", "1h 15m"]
    tab.click("Hand in")
    expect tab.is_visible("You've handed in your sheet")

    tab.click("Open Mon, Mar 1")
    tab.click("Take back")
    tab.click("Take it back")
    expect ann.client.send(Server.sheets.unsettled()).is_empty()
  })
}

test "Take back is stopped once if the sheet was changed on another device" with test_tabs {
  play(() => {
    (_, [ann]) = hub(["ann"]) else never
    wait_until(2, "05:00")
    (tab, is_changed) = (ann.client.open_tab("/shifts/2027-03-01"), each(true, false))
    for ends in if is_changed { ["04:10", "04:20"][..] } else { ["04:10"][..] } {
      hand_in(ann, "22:00", ends)
      wait(3s)
    }

    for is_stopped in if is_changed { [true, false][..] } else { [false][..] } {
      tab.click("Take back")
      expect tab.texts(css("dialog h2")) == ["Take back this sheet?"]
      tab.click("Take it back")
      expect tab.is_visible("Handed in") == is_stopped
    }
  })
}

test "a sheet is handed in once, even if the reply is lost" with test_tabs {
  play(() => {
    (_, [ann]) = hub(["ann"]) else never
    wait_until(2, "05:00")
    tab = ann.client.open_tab("/shifts/2027-03-01")
    tab.type("Finished", "04:07")
    tab.set_network(each(:lost_request(1), :lost_reply(1)))
    tab.click("Hand in")
    wait(45s)
    expect tab.texts(css(".sheets small")) == ["Pays 6h 07m once it's accepted"]
  })
}

test "when the clocks go back, a sorter says which 01:30 they left at" with test_tabs {
  play(() => {
    (boss, [ann]) = hub(["ann"]) else never
    fall = Date { year: 2027, month: 11, day: 6 }
    boss.send(Server.nights.plan([fall], terms(), "America/Chicago", [ann.id]))
    expect not ann.client.open_tab("/shifts/{march(1)}").is_visible("Which finish")

    wait(fall.start_of_day() + 48h - Clock.now(), jumps: 1)
    tab = signed_in("ann").open_tab("/shifts/{fall}")
    tab.type("Finished", "01:30")
    tab.click("I chose to leave early")
    tab.click("Hand in")
    expect tab.texts(css(".field-error"))
      == ["The clocks show that time twice. Say which you mean."]

    (side, paid) = each(("Before", "3h 30m"), ("After", "4h 30m"))
    tab.type("Which finish", "{side} they went back")
    tab.click("Hand in")
    expect tab.texts(css(".sheets small")).last() == "Pays {paid} once it's accepted"
    expect signed_in("admin").open_tab("/sheets").texts(css(".times span"))
      == ["10:00 PM – 1:30 AM ({side.lower_ascii()} the clocks went back)"]
  })
}

// Ann has handed in Monday's sheet, until 07:00. Tuesday's night began at 06:00.
fn with_a_morning_shift() -> TestSorter {
  (boss, [ann]) = hub(["ann"]) else never
  boss.send(Server.nights.plan([march(2)], terms("06:00", "12:00"), "UTC", [ann.id]))
  wait_until(2, "13:00")
  hand_in(ann, "22:00", "07:00")
  ann
}

test "a preview doesn't promise pay for minutes that are on another sheet" {
  play(() => {
    entry = Entry { starts: clock("06:00"), ends: clock("12:00") }
    expect with_a_morning_shift().client.send(Server.sheets.preview(march(2), entry))
      == Preview { problem: "Those times overlap another of your sheets." }
  })
}

test "a preview is just what handing in those times would give" (seed: u64) {
  play(() => {
    ann = with_a_morning_shift()
    var rng = random.new(seed)
    for _ in 0..8 {
      starts = clock("00:00").plus(30m * rng.below(28))
      ends = starts.plus(30m * rng.below(16))
      entry = Entry { starts, ends, chose_to_leave: rng.below(2) == 0 }
      promised = ann.client.send(Server.sheets.preview(march(2), entry))
      on_the_form = ann.client.send(Server.sheets.mine(march(2))).entry else never
      _ = ann.client.send(Server.sheets.hand_in(march(2), Edit.of(on_the_form, entry))) catch e {
        expect promised == Preview { problem: e.message }
        continue
      }

      saved = ann.client.send(Server.sheets.mine(march(2))).statement.sheet
      expect promised == Preview { sheet: saved }
    }
  })
}
