// What the page's tables have in common.
import test_tabs { BrowserTab, css }
import server/scenarios
import ./helpers { accept_waiting, correct, hand_in, hub, wait_until }
import ./main { play }

with scenarios

// This leaves the second page open.
fn check_pages(tab: BrowserTab, address: Str, table: Str, names: [Text]) {
  tab.visit(address)
  cells = css("{table} tbody tr > :first-child")
  expect tab.texts(cells) == names[..25]
  tab.click("Next page")
  expect tab.texts(cells) == names[25..]
}

test "a table has 25 rows to a page, and its totals and Accept cover every page" with test_tabs {
  set_time_limit(5m)
  play(() => {
    names = List.filled_by(26, i => "s{(i + 1).zero_pad(2)}")
    (dee, sorters) = hub(names.map(name => name[..]), supervisor: "Dee")
    wait_until(2, "09:00")
    for sorter in sorters { hand_in(sorter, "22:00", "04:00") }
    tab = dee.open_tab("/")
    check_pages(tab, "/sheets", ".waiting", names)
    tab.click("Accept 26 with nothing to check")
    expect tab.has_text(css("dialog"), "They pay 156h in all")
    tab.click("Accept them")
    expect tab.is_visible("No sheets are waiting.")

    for sorter in sorters { correct(sorter, "22:00", "04:10") }
    check_pages(tab, "/turns", ".turns", names)
    check_pages(tab, "/sheets", ".corrections", names)
    check_pages(tab, "/hours", ".report", names)
    expect tab.texts(css(".stats dd"))[0] == "156h"
    check_pages(tab, "/runs?last_night=2027-03-01", ".next-run", names)
    expect tab.texts(css(".stats dd"))[0] == "156h"
  })
}

test "waiting sheets sort by what they pay, and corrections by the difference" with test_tabs {
  play(() => {
    (boss, sorters) = hub(["Ana", "Ben", "Cy"])
    wait_until(2, "09:00")
    for i, ends in ["08:00", "03:00", "04:00"] { hand_in(sorters[i], "22:00", ends) }
    tab = boss.open_tab("/sheets")
    tab.click("Pays")
    expect tab.texts(css(".pays strong")) == ["5h", "6h", "10h"]
    tab.click("Accept Ben's sheet for Mon, Mar 1")
    expect tab.texts(css(".pays strong")) == ["6h", "10h"]

    accept_waiting(boss)
    for i, ends in ["08:30", "05:00", "03:00"] { correct(sorters[i], "22:00", ends) }
    tab.reload()
    tab.click("Difference")
    expect tab.texts(css(".difference")) == ["-1h", "+30m", "+2h"]
  })
}
