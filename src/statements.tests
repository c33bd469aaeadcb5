// Which shifts each screen counts, by their stage.
import calls { Seen }
import test_tabs { BrowserTab, css }
import server/scenarios { wait }
import ./exits
import ./helpers {
  accept_corrections, accept_waiting, correct, hand_in, hub, invite_flo, march, send_home,
  wait_until, waiting,
}
import ./main { play }
import ./people
import ./review

with scenarios

test "each screen counts just the stages that it's about" with test_tabs {
  play(() => {
    (dee, [ana, ben, cy, _, ed, gus]) =
      hub(["Ana", "Ben", "Cy", "Di", "Ed", "Gus"], supervisor: "Dee") else never
    flo = invite_flo(dee)
    wait_until(2, "09:00")
    for sorter in [ana, gus] { hand_in(sorter, "22:00", "04:00") }
    accept_waiting(dee)
    correct(gus, "22:00", "04:00", did_not_work: true)
    accept_corrections(dee)
    hand_in(cy, "22:00", "04:00")
    dee.send(Server.review.send_back(Seen.of(waiting(dee)[0]), "Check the finish"))
    hand_in(ben, "22:00", "04:00")
    dee.send(Server.exits.mark_absent(march(1), ed.id))
    dee.send(Server.people.withdraw(flo.id))

    tab = dee.open_tab("/schedule/2027-03-01")
    expect tab.texts(css(".stats dd"))[3] == "1 of 4"
    expect ["Ana", "Ben", "Cy", "Di", "Ed", "Gus", "Flo"].map(name => marks_of(tab, name)) == [
      "Accepted",
      "Handed in",
      "Returned",
      "Mark absent Not handed in",
      "Absent Undo",
      "Not worked",
      "Invitation withdrawn",
    ]

    tab.visit("/sheets")
    expect tab.texts(css(".waiting a")) == ["Ben"]
    expect tab.texts(css(".outstanding a")) == ["Cy", "Di"]
    for address in ["/hours", "/runs?last_night=2027-03-01"] {
      tab.visit(address)
      expect tab.texts(css(".stats dd"))[0] == "6h" and tab.count(css(".alert")) == 1
      expect tab.has_text(css(".alert"), "This leaves out 3 shifts with no accepted sheet")
    }
  })
}

// The badges and buttons in their row, among those who aren't at work.
fn marks_of(tab: BrowserTab, name: Str) -> Text {
  row = tab.texts(css(".gone strong")).find(name) else panic("they aren't listed")
  copy tab.texts(css(".gone .marks"))[row]
}

test "while a sending home can be undone, a row shows a withdrawn invitation but no missing sheet"
    with test_tabs {
  play(() => {
    (dee, [_, ben, _]) = hub(["Ana", "Ben", "Cy"], supervisor: "Dee") else never
    flo = invite_flo(dee)
    wait_until(1, "23:00")
    dee.send(Server.exits.let_go(march(1), [send_home(flo), send_home(ben)]))
    wait_until(1, "23:02")
    dee.send(Server.people.withdraw(flo.id))
    tab = dee.open_tab("/tonight")
    expect tab.texts(css(".stats dd"))[3] == "3h"
    expect marks_of(tab, "Ben") == "Sent home 11:00 PM Undo"
    expect marks_of(tab, "Flo") == "Sent home 11:00 PM Undo Invitation withdrawn"

    wait_until(1, "23:05")
    tab.click("Undo for Flo")
    expect marks_of(tab, "Flo") == "Invitation withdrawn"
    expect tab.texts(css(".others strong")) == ["Ana", "Cy"]
    wait_until(1, "23:11")
    tab.reload()
    expect marks_of(tab, "Ben") == "Sent home 11:00 PM Not handed in"
  })
}
