// The order of names, in the line and in every list. It comes from `account.alphabetical`.
import calls { Edit }
import random
import test_tabs { BrowserTab, css }
import unicode
import server/scenarios { wait }
import ./account
import ./crews
import ./helpers { TestSorter, accept_waiting, correct, hand_in, hub, march, tick, wait_until }
import ./main { play }
import ./people { invited_as }
import ./renaming

with scenarios

test "a tie in the line goes alphabetically, whatever a name's capitals, accents or outer spaces"
    with test_tabs {
  play(() => {
    (dee, _) = hub(["Ana", "Ben", "Cy"], supervisor: "Dee")
    var added = List<TestSorter>()
    for number, name in ["Zoe", " Yan", "Émile", "DeShawn", "Dean", "bo"] {
      (client, id) = invited_as("new{number}", name)
      dee.send(Server.crews.add(march(1), id))
      added.push(TestSorter { client, id })
    }

    wait_until(1, "23:00")
    tab = dee.open_tab("/tonight")
    expect tab.texts(css(".others strong"))
      == ["Ana", "Ben", "bo", "Cy", "Dean", "DeShawn", "Émile", "Yan", "Zoe"]
    tab.type("How many can go", "3")
    expect tab.texts(css(".who dd")) == ["Ana, Ben, and bo"]
      and tab.texts(css(".cost .main dd")) == ["9h"]

    tick([added[0]])
    wait(3s)
    expect tab.texts(css(".who dd")) == ["Zoe", "Ana and Ben"]
      and tab.texts(css(".cost .main dd")) == ["6h"]
  })
}

// Put in order by hand.
const alphabetical: [Str] = [
  "ana", " Åsa", "Ben ", "de Souza", "Dean", "DeShawn", "Émile", "E\u{301}va", "Łukasz", "olga",
  "Øyvind", "\u{a0}Pia", " Yan", "Zoe", "Ωμέγα", "анна", "Яна", "王",
]

fn names_in(tab: BrowserTab, cells: Str) -> List<Text> {
  tab.texts(css(cells)).map(cell => Text(unicode.trim(cell)))
}

test "every list that goes by name is alphabetical" (seed: u64) with test_tabs {
  set_time_limit(5m)
  play(() => {
    var rng = random.new(seed), drawn = alphabetical.map(name => Text(name))
    rng.shuffle(edit drawn)
    drawn.truncate(5)
    (boss, sorters) = hub(["a", "b", "c", "d", "e"])
    for i, sorter in sorters {
      was = sorter.client.send(Server.account.me()).name
      _ = boss.send(Server.renaming.rename(sorter.id, Edit.of(was, drawn[i])))
    }

    expected = alphabetical.filter(name => drawn.has(name)).map(name => Text(unicode.trim(name)))
    tab = boss.open_tab("/schedule")
    tab.click("Plan nights")
    expect names_in(tab, "[name=crew_ids] label") == expected
    tab.visit("/tonight")
    expect names_in(tab, ".others strong") == expected

    wait_until(2, "09:00")
    tab.visit("/schedule/2027-03-01")
    expect names_in(tab, ".gone strong") == expected
    for sorter in sorters { hand_in(sorter, "22:00", "04:00") }
    for address in ["/turns", "/sheets"] { check_table(tab, address, expected) }
    accept_waiting(boss)
    for sorter in sorters { correct(sorter, "22:00", "03:00") }
    check_table(tab, "/sheets", expected)
    tab.visit("/people")
    people = names_in(tab, "tbody tr > :first-child").filter(cell => not cell.ends_with("Admin"))
    for i, name in expected { expect people[i].ends_with(name) }  // It follows their initials.
    tab.visit("/hours")
    expect names_in(tab, ".report tbody tr > :first-child") == expected
    tab.visit("/runs?last_night=2027-03-01")
    expect names_in(tab, ".next-run tbody tr > :first-child") == expected
  })
}

// It's in that order as it comes, and once it's sorted by its first column.
fn check_table(tab: BrowserTab, address: Str, expected: [Text]) {
  tab.visit(address)
  expect names_in(tab, "tbody tr > :first-child") == expected
  tab.click("Sorter")
  expect names_in(tab, "tbody tr > :first-child") == expected
}
