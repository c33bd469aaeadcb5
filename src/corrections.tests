import tasks
import test_tabs { css }
import server/scenarios { wait }
import ./account { signed_in }
import ./correction_review
import ./helpers {
  TestSorter, accept_corrections, amendments, clock, close_run, correct, hand_in, hub_on_march_9,
  march,
}
import ./main { play }
import ./statements { Statement }
import ./sheets

with scenarios

fn statement_of(sorter: TestSorter, day: Int = 1) -> Statement {
  copy sorter.client.send(Server.sheets.mine(march(day))).statement
}

fn waiting_for(sorter: TestSorter) -> ShownSheet? {
  if statement_of(sorter).correction is some(:waiting(sheet)) { sheet } else { none }
}

fn taking_back(sorter: TestSorter) -> calls.ExportCall<()> {
  Server.corrections.take_back(march(1), Seen.of(waiting_for(sorter) else never))
}

test "a correction needs an accepted sheet and a note, and is checked as any sheet is" {
  play(() => {
    (_, [_, _, cy]) = hub_on_march_9() else never
    expect correct(cy, "22:00", "05:00", note: each("", " ")) fails e
      and e.message == "Say why you're correcting it."
    expect correct(cy, "17:59", "04:00") fails e and e.message.starts_with("Start during")
    expect correct(cy, "22:00", "14:01") fails e and e.message.contains("within 16 hours")
    hand_in(cy, "22:00", "04:00", day: 7)
    for day in [7, 8] {
      expect correct(cy, "22:00", "05:00", day: day) fails e
        and e.message.contains("hasn't been accepted")
    }

    expect statement_of(cy).correction is none
  })
}

test "a correction is previewed and paid by how the supervisor recorded that the shift ended" {
  play(() => {
    (_, sorters) = hub_on_march_9()
    entry = Entry {
      starts: clock("22:00"),
      ends: clock("00:00"),
      chose_to_leave: true,
      note: "Oops",
    }

    for sorter in sorters {
      promised = sorter.client.send(Server.sheets.preview(march(1), entry))
      correct(sorter, "22:00", "00:00", chose_to_leave: true, note: "Oops")
      expect promised.sheet == waiting_for(sorter)
    }

    expect sorters.filter_map(waiting_for).map(sheet => (sheet.ending, sheet.pay.paid()))
      == [(:released, 120), (:sent_home, 240), (:chose_to_leave, 120)]
    expect sorters.map(sorter => statement_of(sorter).sheet?.pay.paid() else 0) == [90, 240, 360]
  })
}

test "a correction can be changed or taken back, but not from a form that's out of date" {
  play(() => {
    (_, [_, _, cy]) = hub_on_march_9() else never
    first_seen = cy.client.send(Server.sheets.mine(march(1))).correction else never
    correct(cy, "22:00", "05:00")
    too_old = taking_back(cy)
    correct(cy, "22:00", "04:45")
    stale = Edit.of(first_seen, Entry { ..first_seen, note: "From my other phone" })
    expect cy.client.send(Server.corrections.hand_in(march(1), stale)) fails e
      and e.code == "changed_elsewhere"
    expect cy.client.send(too_old) fails e and e.code == "changed_elsewhere"
    expect waiting_for(cy)?.pay.paid() == 405

    cy.client.send(taking_back(cy))
    expect statement_of(cy).correction is none and statement_of(cy).sheet?.pay.paid() == 360
  })
}

test "of a correction and a sheet that overlap and are handed in at once, just one is taken" {
  play(() => {
    (_, [_, _, cy]) = hub_on_march_9(has_day_shift: true) else never
    accepted = cy.client.send(Server.sheets.mine(march(1))).correction else never
    suggested = cy.client.send(Server.sheets.mine(march(2))).entry else never
    later = Entry { ..accepted, ends: clock("09:00"), note: "I stayed on" }
    handing_in = [
      Server.corrections.hand_in(march(1), Edit.of(accepted, later)),
      Server.sheets.hand_in(
        march(2),
        Edit.of(suggested, Entry { ..suggested, starts: clock("08:30") }),
      ),
    ]

    replies = simulate(only: [], () => tasks.map_index(2, i => cy.client.post_call(handing_in[i])))
    expect replies.count(reply => reply.status() == 200) == 1
    expect replies.count(reply => reply.contains("overlap another of your sheets")) == 1
  })
}

test "only a correction says that they didn't work, and someone who was sent home keeps the guarantee" {
  play(() => {
    (_, [_, ben, _]) = hub_on_march_9() else never
    suggested = ben.client.send(Server.sheets.mine(march(7))).entry else never
    denial = Edit.of(suggested, Entry { ..suggested, did_not_work: true })
    expect ben.client.send(Server.sheets.hand_in(march(7), denial)) fails e
      and e.message.contains("marked absent")
    expect correct(ben, "22:00", "23:00", did_not_work: true) fails e
      and e.message.contains("you keep the guarantee")
    correct(ben, "23:00", "23:00")
    expect waiting_for(ben)?.pay.paid() == 240
  })
}

// ## Through the page

test "a sorter previews a correction, hands it in, changes it and takes it back" with test_tabs {
  play(() => {
    (_, [_, _, cy]) = hub_on_march_9() else never
    tab = cy.client.open_tab("/shifts/2027-03-01")
    tab.click("Correct this sheet")
    tab.type("Finished", "05:00")
    wait(1s)
    expect tab.texts(css(".pay output")) == ["6h", "7h"]
    tab.click("Hand in")
    expect tab.texts(css(".field-error")) == ["Say why you're correcting it."]
    tab.type("Why are you correcting it?", "I stayed on")
    tab.click("Hand in")
    expect tab.texts(css(".corrections small")) == ["Pays 7h once it's accepted"]

    tab.click("Open Mon, Mar 1")
    expect tab.value("Why are you correcting it?") == "I stayed on"
    tab.type("Finished", "04:45")
    tab.click("Hand in again")
    expect tab.texts(css(".corrections small")) == ["Pays 6h 45m once it's accepted"]
    tab.click("Open Mon, Mar 1")
    tab.click("Take back")
    tab.click("Take it back")
    expect tab.texts(css(".pay output")) == ["6h"]
      and tab.texts(css(".history p"))[3..] == [
        "Cy handed in a correction 10:00 PM – 5:00 AM: “I stayed on”",
        "Cy handed in a correction 10:00 PM – 4:45 AM: “I stayed on”",
        "Cy took the correction back",
      ]
  })
}

test "My shifts shows a request until it's answered, and a decline for four weeks" with test_tabs {
  play(() => {
    (boss, [_, ben, _]) = hub_on_march_9() else never
    boss.send(Server.correction_review.ask(march(1), ben.id, "You came at 22:30"))
    tab = ben.client.open_tab("/")
    expect tab.texts(css(".corrections small")) == ["You came at 22:30"]
    tab.click("Correct Mon, Mar 1")
    expect tab.has_text(css(".alert"), "You came at 22:30")
    expect not tab.is_visible("I didn't work that night")
    tab.type("Started", "22:15")
    tab.type("Why are you correcting it?", "I was late")
    tab.click("Hand in")
    expect tab.texts(css(".corrections .badge")) == ["Correction waiting"]

    boss.send(Server.correction_review.decline(Seen.of(amendments(boss)[0]), "The log says 22:30"))
    wait(3s)
    expect tab.texts(css(".corrections small")) == ["The log says 22:30"]
    tab.close()
    for (days, listed) in [(27, 1), (1, 0)] {
      wait(24h * days, jumps: 1)
      expect signed_in("ben").send(Server.corrections.current()).size == listed
    }

    expect signed_in("ben").open_tab("/shifts/2027-03-01").texts(css(".alert"))
      == ["Your correction was declined: The log says 22:30"]
  })
}

test "a sorter says that they didn't work, and sees what's taken back" with test_tabs {
  play(() => {
    (boss, [_, ben, cy]) = hub_on_march_9() else never
    close_run(boss)
    tab = cy.client.open_tab("/shifts/2027-03-01")
    tab.click("Correct this sheet")
    tab.type("Started", "")
    tab.click("I didn't work that night")
    wait(1s)
    expect tab.texts(css(".pay output")) == ["6h", "0h"] and not tab.is_visible("Finished")
    tab.type("Why are you correcting it?", "Wrong night")
    tab.click("Hand in")
    correct(ben, "22:00", "23:30")
    accept_corrections(boss)
    expect ben.client.open_tab("/my-hours?week=2027-03-01").texts(css(".sent li"))
      == ["Run 1 sent 4h", "A correction isn't sent yet, but pays the same"]

    tab.visit("/shifts/2027-03-01")
    expect tab.is_visible("You didn't work") and tab.is_visible("Not worked")
    expect tab.texts(css(".sent li")) == ["Run 1 sent 6h", "-6h isn't sent yet"]
    close_run(boss)
    wait(3s)
    expect tab.texts(css(".sent li")) == ["Run 1 sent 6h", "Run 2 sent -6h"]
    tab.click("Correct this sheet")
    tab.click("I didn't work that night")
    expect (tab.value("Started"), tab.value("Finished")) == ("22:00", "04:00")
  })
}
