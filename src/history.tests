import calls { Seen }
import test_tabs { css }
import server/scenarios
import ./exits
import ./helpers { accept_waiting, hand_in, hub, march, release, tick, wait_until, waiting }
import ./main { play }
import ./review
import ./shifts
import ./crews
import ./sheets
import ./state { ExitKind }

with scenarios

test "a sorter and their supervisor read the same history of a shift" with test_tabs {
  play(() => {
    (boss, [ann, bo]) = hub(["ann", "bo"]) else never
    tick([ann, bo])
    ann.client.send(Server.shifts.set_volunteer(march(1), false))
    tick([ann, ann])
    wait_until(1, "23:30")
    boss.send(Server.exits.let_go(march(1), [release(ann), release(bo)]))
    wait_until(2, "08:00")
    hand_in(ann, "22:00", "01:30")
    boss.send(Server.review.send_back(Seen.of(waiting(boss)[0]), "You left before midnight"))
    hand_in(ann, "22:00", "23:30")
    accept_waiting(boss)

    for tab in [
      ann.client.open_tab("/shifts/2027-03-01"),
      boss.open_tab("/sheets/2027-03-01/{ann.id}"),
    ] {
      expect tab.texts(css(".history p")) == [
        "Put on the crew by Admin",
        "ann volunteered to leave early",
        "ann withdrew",
        "ann volunteered to leave early",
        "Released by Admin",
        "ann handed in 10:00 PM – 1:30 AM",
        "Returned by Admin: “You left before midnight”",
        "ann handed in 10:00 PM – 11:30 PM",
        "Accepted by Admin",
      ]

      expect tab.texts(css(".history small"))[4..6]
        == ["Mon, Mar 1, 11:30 PM", "Tue, Mar 2, 8:00 AM"]
    }
  })
}

test "what's undone stays in the history" {
  play(() => {
    (boss, [ann]) = hub(["ann"]) else never
    boss.send(Server.crews.remove(march(1), ann.id))
    boss.send(Server.crews.add(march(1), ann.id))
    wait_until(1, "23:30")
    boss.send(Server.exits.mark_absent(march(1), ann.id))
    absence = ann.client.send(Server.shifts.ahead())[0].exit else never
    boss.send(Server.exits.undo(march(1), ann.id, Seen.of(absence)))
    hand_in(ann, "22:00", "23:00", chose_to_leave: true)
    ann.client.send(Server.sheets.take_back(march(1), Seen.of(waiting(boss)[0].sheet)))
    expect ann.client.send(Server.history.of_shift(march(1), none)).map(event => event.text)[1..]
      == [
        "Taken off the crew by Admin",
        "Put on the crew by Admin",
        "Marked absent by Admin",
        "Undone by Admin",
        "ann chose to leave, and handed in",
        "ann took the sheet back",
      ]
  })
}

test "a sorter can't read another's history" {
  play(() => {
    (_, [ann, bo]) = hub(["ann", "bo"]) else never
    expect bo.client.send(Server.history.of_shift(march(1), ann.id)) fails e
      and e.kind is :not_found
  })
}

test "a sorter can't make a shift's history grow without end" {
  play(() => {
    (boss, [ann]) = hub(["ann"]) else never
    wait_until(1, "23:00")
    is_ticking = each(true, false)
    for round in 0..150 {
      if is_ticking {
        _ = ann.client.post_call(Server.shifts.set_volunteer(march(1), round % 2 == 0))
      } else {
        hand_in(ann, "22:00", "22:30", note: "Round {round}") catch _ {}
      }
    }

    // The hundredth entry is a tick, which they can still take back.
    expect boss.send(Server.history.of_shift(march(1), ann.id)).size
      == if is_ticking { 101 } else { 100 }
  })
}

test "a sorter whose shift has a full history can still untick, and be paid" {
  play(() => {
    (boss, [ann]) = hub(["ann"], days: [1, 2]) else never
    for round in 0..100 {
      ann.client.send(Server.shifts.set_volunteer(march(1), round % 2 == 0))
    }

    expect tick([ann]) fails e and e.message.contains("too many times")
    tick([ann], day: 2)

    wait_until(2, "09:00")
    hand_in(ann, "22:00", "04:00")
    expect hand_in(ann, "22:00", "04:10") fails e and e.message.contains("too many times")
    expect ann.client.send(
      Server.sheets.take_back(march(1), Seen.of(waiting(boss)[0].sheet))
    ) fails e and e.message.contains("too many times")
    boss.send(Server.review.send_back(Seen.of(waiting(boss)[0]), "Correct it, then"))
    hand_in(ann, "22:00", "04:10")
    expect waiting(boss).map(it => it.sheet.pay.paid()) == [370]
  })
}

test "a tick that an earlier version's undo left is known to be from before the sending home" {
  (kind, afterward, is_from_before) = each<(ExitKind, List<Happening>, Bool)>(
    (:sent_home, [], true),
    (:sent_home, [:left(:absent), :exit_undone], true),
    (:sent_home, [:withdrew, :volunteered], false),
    (:released, [], false),
  )

  undone: List<Happening> = [:put_on_crew, :volunteered, :left(kind), :exit_undone]
  events = (undone + afterward).map(what => Event { what, at: Clock.now(), by_id: "" })
  expect is_sent_home_since_tick(events) == is_from_before
}
