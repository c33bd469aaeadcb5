import tasks
import server/scenarios
import ./helpers { TestSorter, clock, correct, hand_in, hub_on_march_9, march }
import ./main { play }
import ./statements { Statement }

with scenarios

fn statement_of(sorter: TestSorter, day: Int = 1) -> Statement {
  copy sorter.client.send(Server.sheets.mine(march(day))).statement
}

fn waiting_for(sorter: TestSorter) -> ShownSheet? {
  if statement_of(sorter).correction is some(:waiting(sheet)) { sheet } else { none }
}

fn taking_back(sorter: TestSorter) -> calls.ExportCall<()> {
  Server.corrections.take_back(march(1), Seen.of(waiting_for(sorter) else never))
}

test "a correction needs an accepted sheet and a note, and is checked as any sheet is" {
  play(() => {
    (_, [_, _, cy]) = hub_on_march_9() else never
    expect correct(cy, "22:00", "05:00", note: each("", " ")) fails e
      and e.message == "Say why you're correcting it."
    expect correct(cy, "17:59", "04:00") fails e and e.message.starts_with("Start during")
    expect correct(cy, "22:00", "14:01") fails e and e.message.contains("within 16 hours")
    hand_in(cy, "22:00", "04:00", day: 7)
    for day in [7, 8] {
      expect correct(cy, "22:00", "05:00", day: day) fails e
        and e.message.contains("hasn't been accepted")
    }

    expect statement_of(cy).correction is none
  })
}

test "a correction is previewed and paid by how the supervisor recorded that the shift ended" {
  play(() => {
    (_, sorters) = hub_on_march_9()
    entry = Entry {
      starts: clock("22:00"),
      ends: clock("00:00"),
      chose_to_leave: true,
      note: "Oops",
    }

    for sorter in sorters {
      promised = sorter.client.send(Server.sheets.preview(march(1), entry))
      correct(sorter, "22:00", "00:00", chose_to_leave: true, note: "Oops")
      expect promised.sheet == waiting_for(sorter)
    }

    expect sorters.filter_map(waiting_for).map(sheet => (sheet.ending, sheet.pay.paid()))
      == [(:released, 120), (:sent_home, 240), (:chose_to_leave, 120)]
    expect sorters.map(sorter => statement_of(sorter).sheet?.pay.paid() else 0) == [90, 240, 360]
  })
}

test "a correction can be changed or taken back, but not from a form that's out of date" {
  play(() => {
    (_, [_, _, cy]) = hub_on_march_9() else never
    first_seen = cy.client.send(Server.sheets.mine(march(1))).correction else never
    correct(cy, "22:00", "05:00")
    too_old = taking_back(cy)
    correct(cy, "22:00", "04:45")
    stale = Edit.of(first_seen, Entry { ..first_seen, note: "From my other phone" })
    expect cy.client.send(Server.corrections.hand_in(march(1), stale)) fails e
      and e.code == "changed_elsewhere"
    expect cy.client.send(too_old) fails e and e.code == "changed_elsewhere"
    expect waiting_for(cy)?.pay.paid() == 405

    cy.client.send(taking_back(cy))
    expect statement_of(cy).correction is none and statement_of(cy).sheet?.pay.paid() == 360
  })
}

test "of a correction and a sheet that overlap and are handed in at once, just one is taken" {
  play(() => {
    (_, [_, _, cy]) = hub_on_march_9(has_day_shift: true) else never
    accepted = cy.client.send(Server.sheets.mine(march(1))).correction else never
    suggested = cy.client.send(Server.sheets.mine(march(2))).entry else never
    later = Entry { ..accepted, ends: clock("09:00"), note: "I stayed on" }
    handing_in = [
      Server.corrections.hand_in(march(1), Edit.of(accepted, later)),
      Server.sheets.hand_in(
        march(2),
        Edit.of(suggested, Entry { ..suggested, starts: clock("08:30") }),
      ),
    ]

    replies = simulate(only: [], () => tasks.map_index(2, i => cy.client.post_call(handing_in[i])))
    expect replies.count(reply => reply.status() == 200) == 1
    expect replies.count(reply => reply.contains("overlap another of your sheets")) == 1
  })
}

test "only a correction says that they didn't work, and someone who was sent home keeps the guarantee" {
  play(() => {
    (_, [_, ben, _]) = hub_on_march_9() else never
    suggested = ben.client.send(Server.sheets.mine(march(7))).entry else never
    denial = Edit.of(suggested, Entry { ..suggested, did_not_work: true })
    expect ben.client.send(Server.sheets.hand_in(march(7), denial)) fails e
      and e.message.contains("marked absent")
    expect correct(ben, "22:00", "23:00", did_not_work: true) fails e
      and e.message.contains("you keep the guarantee")
    correct(ben, "23:00", "23:00")
    expect waiting_for(ben)?.pay.paid() == 240
  })
}
