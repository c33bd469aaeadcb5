// What's only listed for four weeks.
import test_tabs { css }
import server/scenarios { TestClient }
import ./exits
import ./helpers { hub, march, wait_until }
import ./main { play }

with scenarios

fn texts_at(client: TestClient, address: Str, selector: Str) -> List<Text> {
  tab = client.open_tab(address)
  texts = tab.texts(css(selector))
  tab.close()
  texts
}

test "a night's four weeks end at midnight, and an absence's at the time that it was marked"
    with test_tabs {
  play(() => {
    (dee, [ana, ben, _]) = hub(["Ana", "Ben", "Cy"], supervisor: "Dee") else never
    wait_until(2, "09:00")
    dee.send(Server.exits.mark_absent(march(1), ben.id))

    wait_until(29, "23:59")
    expect texts_at(dee, "/sheets", ".outstanding a") == ["Ana", "Cy"]
    expect texts_at(dee, "/turns", ".turns tbody tr > :first-child") == ["Ana", "Ben", "Cy"]
    wait_until(30, "00:01")
    expect texts_at(dee, "/sheets", ".outstanding a").is_empty()
    expect dee.open_tab("/turns").is_visible("No nights have been worked lately.")

    wait_until(30, "08:59")
    expect texts_at(ben.client, "/shifts", ".absences strong") == ["Mon, Mar 1"]
    wait_until(30, "09:01")
    expect texts_at(ben.client, "/shifts", ".absences strong").is_empty()

    // These have no such limit.
    expect texts_at(ana.client, "/shifts", ".sheets strong") == ["Mon, Mar 1"]
    expect texts_at(dee, "/runs?last_night=2027-03-01", ".alert")
      == ["This leaves out 2 shifts with no accepted sheet. Go to the sheets"]
  })
}
