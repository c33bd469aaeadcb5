// "Plan nights", which is site/src/plan_dialog.stet. What the server will plan is in nights.tests.
import calls { Edit, Seen }
import random
import test_tabs { BrowserTab, css }
import time { Date }
import server/scenarios { TestClient, wait }
import ./account { signed_in }
import ./crews
import ./floor
import ./helpers {
  TestSorter, clock, hub, invite_sorters, line_on, march, plan_nights, terms, wait_until,
}
import ./main { play }
import ./nights { Terms, planning_refusal }
import ./people { invited }

with scenarios

// ## What it offers

test "a supervisor plans a week, and the next starts out like it" with test_tabs {
  play(() => {
    tab = signed_in("admin").open_tab("/schedule")
    tab.click("Plan nights")
    tab.click("Fri, Mar 5")
    tab.type("Starts", "23:30")
    tab.type("Guarantee", "3h 30m")
    tab.click("Add to the schedule")
    expect tab.texts(css(".week li:not(.unplanned) h2"))
      == ["Mon, Mar 1", "Tue, Mar 2", "Wed, Mar 3", "Thu, Mar 4"]
    expect tab.count(css(".week li", showing: "11:30 PM – 4:00 AM")) == 4
    expect tab.count(css(".week li", showing: "3h 30m guaranteed")) == 4

    tab.click("Next week")
    expect tab.is_visible("Mar 8 – Mar 14, 2027")
    tab.click("Plan nights")
    expect tab.value("Starts") == "23:30"
  })
}

test "Plan nights offers the dates that are still free, and the latest night's crew"
    with test_tabs {
  play(() => {
    (boss, (_, ann_id), _) = (signed_in("admin"), invited("ann"), invited("bo"))
    plan_nights(boss, [6], [ann_id])
    wait_until(5, "12:00")
    tab = boss.open_tab("/schedule")
    tab.click("Plan nights")
    expect tab.texts(css("[name=dates] label")) == ["Thu, Mar 4", "Fri, Mar 5", "Sun, Mar 7"]
    expect tab.is_checked("ann") and not tab.is_checked("bo")
  })
}

test "a night that nobody planned can still be added after midnight" with test_tabs {
  play(() => {
    boss = signed_in("admin")
    wait_until(3, "00:30")
    tab = boss.open_tab("/schedule")
    tab.click("Plan nights")

    // It couldn't be canceled afterward, so it's only planned if it's asked for.
    expect not tab.is_checked("Tue, Mar 2") and tab.is_checked("Wed, Mar 3")
    tab.click("Tue, Mar 2")
    tab.click("Add to the schedule")
    expect boss.send(Server.floor.night(march(2))).night.phase is :under_way
  })
}

test "Plan nights offers any date that the server would plan" (seed: u64) with test_tabs {
  play(() => {
    var rng = random.new(seed)
    wait_until(4, "00:00")
    wait(1h * rng.below(24), jumps: 1)
    boss = signed_in("admin")
    tab = boss.open_tab("/schedule")
    tab.click("Plan nights")
    offered = tab.texts(css("[name=dates] label"))
    time_zone = ["Etc/GMT+12", "America/Chicago", "UTC", "Pacific/Kiritimati"][rng.below(4)]
    for date in march(1).through(march(7)) {
      is_planned = planning_refusal(boss, date, terms("23:59", "13:59"), time_zone) == ""
      expect offered.has(nights.name(date)) or not is_planned
    }
  })
}

// ## While it's open

// What the open form shows, apart from its dates.
data Choices { starts: Text, ends: Text, guarantee: Text, time_zone: Text, crew: List<Text> }

fn ticked_in(tab: BrowserTab, group: Str) -> List<Text> {
  tab.texts(css("[name={group}] label")).filter(label => tab.is_checked(label))
}

fn choices_in(tab: BrowserTab) -> Choices {
  Choices {
    starts: tab.value("Starts"),
    ends: tab.value("Ends"),
    guarantee: tab.value("Guarantee"),
    time_zone: tab.value("The hub's time zone"),
    crew: ticked_in(tab, "crew_ids"),
  }
}

fn as_planned(supervisor: TestClient, day: Int) -> Choices {
  night = supervisor.send(Server.floor.night(march(day))).night
  Terms { starts, ends, guarantee } = night.terms
  Choices {
    starts: starts.text().first_bytes(5),
    ends: ends.text().first_bytes(5),
    guarantee: "{guarantee}",
    time_zone: night.zone.replace("_", " "),
    crew: line_on(supervisor, day),
  }
}

test "Plan nights stays as it was while someone else changes the latest night" with test_tabs {
  play(() => {
    (eli, sorters) = hub(["Ana", "Ben", "Cy"], supervisor: "Eli")
    (dee, _) = invited("Dee", :supervisor)
    usual = Choices {
      starts: "22:00",
      ends: "04:00",
      guarantee: "240",
      time_zone: "UTC",
      crew: ["Ana", "Ben", "Cy"],
    }

    tab = dee.open_tab("/schedule")
    tab.click("Plan nights")
    expect choices_in(tab) == usual
    eli.send(Server.crews.remove(march(1), sorters[0].id))
    eli.send(Server.nights.plan([march(20)], terms("20:00", "02:00", 60), "UTC", [sorters[1].id]))
    wait(1m)
    expect choices_in(tab) == usual
    expect ticked_in(tab, "dates") == ["Tue, Mar 2", "Wed, Mar 3", "Thu, Mar 4", "Fri, Mar 5"]
    tab.click("Add to the schedule")
    for day in 2..=5 { expect as_planned(dee, day) == usual }

    tab.click("Plan nights")
    expect choices_in(tab)
      == Choices { ..usual, starts: "20:00", ends: "02:00", guarantee: "60", crew: ["Ben"] }
  })
}

type OwnEdit = starts | ends | guarantee | time_zone | tick_ana

fn make_edit(tab: BrowserTab, edit chosen: Choices, own_edit: OwnEdit) {
  match own_edit {
    :starts => {
      tab.type("Starts", "21:00")
      chosen.starts = "21:00"
    }
    :ends => {
      tab.type("Ends", "05:00")
      chosen.ends = "05:00"
    }
    :guarantee => {
      tab.type("Guarantee", "3h")
      chosen.guarantee = "180"
    }
    :time_zone => {
      tab.type("The hub's time zone", "lisbon")
      tab.click("Europe/Lisbon")
      chosen.time_zone = "Europe/Lisbon"
    }
    :tick_ana => {
      tab.click("Ana")
      others = chosen.crew.filter(name => name != "Ana")
      chosen.crew = if chosen.crew.has("Ana") { others } else { (others + ["Ana"]).sorted() }
    }
  }
}

type Meanwhile =
  | plan_later
  | plan_wednesday
  | change_latest
  | cancel_latest
  | take_ana_off
  | add_cy
  | invite_flo
  | disable_ben
  | enable_ben

// Some of these are refused, as when there's no latest night.
fn happen(what: Meanwhile, boss: TestClient, sorters: [TestSorter]) {
  [ana, ben, cy] = sorters else never
  (other_terms, bens) = (terms("20:00", "02:00", 60), [ben.id])
  night = boss.send(Server.nights.schedule(march(10))).days[2].night
  _ = boss.post_call(match what {
    :plan_later => Server.nights.plan([march(20)], other_terms, "Europe/Berlin", bens)
    :plan_wednesday => Server.nights.plan([march(3)], other_terms, "UTC", bens)
    :change_latest => {
      changing = Server.nights.change(march(10), Edit.of(terms(), other_terms))
      _ = boss.post_call(changing)
      return
    }
    :cancel_latest => Server.nights.cancel(Seen.of(night else return))
    :take_ana_off => Server.crews.remove(march(10), ana.id)
    :add_cy => Server.crews.add(march(10), cy.id)
    :invite_flo => Server.people.invite("Flo", "flo@example.com", :sorter)
    :disable_ben => Server.people.set_disabled(ben.id, true)
    :enable_ben => Server.people.set_disabled(ben.id, false)
  })
}

test "whatever others do, Plan nights shows and saves what its user chose" (
  has_latest_night: Bool,
  steps: [(OwnEdit?, Meanwhile); 5],
) with test_tabs {
  set_time_limit(5m)
  play(() => {
    (boss, sorters) = (signed_in("admin"), invite_sorters(["Ana", "Ben", "Cy"]))
    if has_latest_night { plan_nights(boss, [10], [sorters[0].id, sorters[1].id]) }
    tab = invited("Dee", :supervisor).0.open_tab("/schedule")
    tab.click("Plan nights")
    var chosen = choices_in(tab), days: List<Int> = [1, 2, 3, 4, 5], is_ben_disabled = false
    var expected = copy chosen
    for (own_edit, what) in steps {
      if own_edit is some(it) { make_edit(tab, edit chosen, it) }
      happen(what, boss, sorters)
      wait(5s)
      if what is :plan_wednesday and not is_ben_disabled { days.retain(day => day != 3) }
      if what is :disable_ben | :enable_ben { is_ben_disabled = what is :disable_ben }
      expected = copy chosen
      if is_ben_disabled { expected.crew.retain(name => name != "Ben") }
      expect choices_in(tab) == expected
      expect ticked_in(tab, "dates") == days.map(day => nights.name(march(day)))
    }

    tab.click("Add to the schedule")
    for day in days { expect as_planned(boss, day) == expected }
  })
}

test "Plan nights keeps its week when the schedule behind it moves on to the next" with test_tabs {
  play(() => {
    wait_until(7, "23:50")
    boss = signed_in("admin")
    tab = boss.open_tab("/schedule")
    tab.click("Plan nights")
    tab.click("Sun, Mar 7")
    wait(15m)
    expect ticked_in(tab, "dates") == ["Sun, Mar 7"]
    tab.click("Add to the schedule")
    expect boss.send(Server.floor.night(march(7))).night.phase is :under_way
  })
}

// ## Nights that would be fixed at once

test "Plan nights warns of each night that would be fixed at once, and still plans it"
    with test_tabs {
  play(() => {
    boss = signed_in("admin")
    wait_until(1, "17:30")
    tab = boss.open_tab("/schedule")
    tab.click("Plan nights")
    (warning, monday) = (css("dialog .alert strong"), "Mon, Mar 1 would be fixed at once.")
    for (starts, is_fixed) in [("21:31", false), ("21:30", true), ("22:00", false)] {
      tab.type("Starts", starts)
      expect tab.is_visible(warning) == is_fixed
    }

    // It's 18:30 in Berlin. Escape takes back what was typed afterward.
    tab.type("The hub's time zone", "berlin")
    tab.click("Europe/Berlin")
    tab.type("The hub's time zone", "new")
    for _ in 0..2 { tab.press("escape") }
    expect tab.texts(warning) == [monday]
    tab.click("Mon, Mar 1")
    expect not tab.is_visible(warning)
    tab.click("Mon, Mar 1")

    // It's 01:30 on Tuesday in Hong Kong.
    tab.type("The hub's time zone", "asia/hong kong")
    tab.type("Starts", "05:30")
    expect tab.texts(warning) == ["Mon, Mar 1 and Tue, Mar 2 would be fixed at once."]
    tab.type("Starts", "22:00")
    tab.click("Add to the schedule")
    expect tab.texts(css(".week .badge"))[..2] == ["Under way", "Planned"]
  })
}

test "Plan nights' warning copes with an unfinished form, and with the ends of the calendar" {
  play(() => {
    boss = signed_in("admin")
    (first, last) = (Date { year: 0, month: 1, day: 1 }, Date { year: 9999, month: 12, day: 31 })
    (starts, far_zone) = (clock(each("00:00", "23:59")), each("Pacific/Kiritimati", "Etc/GMT+12"))
    expect boss.send(Server.nights.fixed_at_once([first, last], starts, far_zone)) == [first]
    expect boss.send(Server.nights.fixed_at_once([first], none, "UTC")).is_empty()
    expect boss.send(Server.nights.fixed_at_once([first], starts, "Mars")).is_empty()
  })
}
