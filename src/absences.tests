// Marking someone absent, and what they're then shown.
import test_tabs { BrowserTab, css }
import server/scenarios { wait }
import ./account { signed_in }
import ./exits
import ./helpers { hub, march, wait_until }
import ./main { play }
import ./shifts

with scenarios

// They sign in again, since a session lasts 30 days.
fn absences_listed(login: Str) -> List<Text> {
  tab = signed_in(login).open_tab("/shifts")
  listed = tab.texts(css(".absences li"))
  tab.close()
  listed
}

fn check_asks_about_ana(tab: BrowserTab) {
  expect tab.texts(css("dialog h2")) == ["Mark Ana absent on Mon, Mar 1?"]
  expect tab.has_text(css("dialog"), "That shift will pay nothing.")
}

const march_1_absence =
  "Mon, Mar 1 This shift pays nothing. If that's wrong, ask a supervisor to undo it. Absent"

test "Mark absent asks first, and My shifts lists the absence until it's old or undone"
    with test_tabs {
  play(() => {
    (dee, sorters) = hub(["Ana", "Ben", "Cy"], supervisor: "Dee")
    wait_until(2, "09:00")
    (office, phone) = (dee.open_tab("/schedule/2027-03-01"), sorters[0].client.open_tab("/shifts"))
    office.click("Mark Ana absent")
    check_asks_about_ana(office)
    office.click("Cancel")
    wait(3s)
    expect phone.is_visible("Hand in Mon, Mar 1")

    office.click("Mark Ana absent")
    office.click("Mark them absent")
    wait(3s)
    expect phone.texts(css(".absences li")) == [march_1_absence]
    expect not phone.is_visible("Hand in Mon, Mar 1") and absences_listed("ben").is_empty()
    if each(true, false) {
      wait_until(3, "09:00")
      office.click("Undo for Ana")
      wait(3s)
      expect phone.is_visible("Hand in Mon, Mar 1") and phone.count(css(".absences")) == 0
    } else {
      for tab in [office, phone] { tab.close() }
      for (day, is_listed) in [(29, true), (31, false)] {
        wait_until(day, "12:00")
        expect absences_listed("ana").size == if is_listed { 1 } else { 0 }
        expect absences_listed("ben").is_empty()
      }
    }
  })
}

test "Mark absent asks first from the line, and is answered even if the night ends meanwhile"
    with test_tabs {
  play(() => {
    (dee, _) = hub(["Ana", "Ben", "Cy"], supervisor: "Dee")
    wait_until(2, "03:58")
    office = dee.open_tab("/schedule/2027-03-01")
    for answer in ["Cancel", "Mark them absent"] {
      expect absences_listed("ana").is_empty()
      office.click("More for Ana")
      office.click("Mark absent")
      check_asks_about_ana(office)
      if answer != "Cancel" { wait(each(0s, 5m)) }
      office.click(answer)
    }

    expect absences_listed("ana") == [march_1_absence]
  })
}

test "an absence is listed for four weeks from when it was marked, however old its night is" {
  play(() => {
    (_, [ana]) = hub(["ana"]) else never
    wait(24h * 100, jumps: 1)
    signed_in("admin").send(Server.exits.mark_absent(march(1), ana.id))
    wait(24h * 28 - 1m, jumps: 1)
    expect signed_in("ana").send(Server.shifts.absences()) == [march(1)]
    wait(1m)
    expect signed_in("ana").send(Server.shifts.absences()).is_empty()
  })
}
