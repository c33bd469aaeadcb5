import random
import test_tabs { BrowserTab, css }
import server/scenarios { TestClient, becomes_true, wait }
import ./account { joined, signed_in }
import ./helpers { clock, hub, march, plan_nights, terms, tick, wait_until }
import ./main { play }
import ./people { invited }
import ./crews
import ./fairness
import ./floor
import ./review
import ./shifts

with scenarios

// Returns why that night isn't planned, or "" if it is.
pub fn planning_refusal(
  supervisor: TestClient,
  date: Date,
  asked: Terms,
  time_zone: Str = "UTC",
) -> Text {
  supervisor.send(Server.nights.plan([date], asked, time_zone, [])) catch e { return e.message }
  ""
}

test "a night that can't be worked is refused, with the reason" {
  play(() => {
    boss = signed_in("admin")
    plan_nights(boss, [3])
    expect planning_refusal(boss, march(3), terms()) == "Wed, Mar 3 has been planned already."
    expect planning_refusal(boss, march(1), terms("01:00", "07:00"))
      == "Mon, Mar 1 would be over already."
    expect planning_refusal(boss, march(4), terms("03:59", "09:00"))
      == "Thu, Mar 4 would overlap Wed, Mar 3."
    expect planning_refusal(boss, march(5), terms("18:00", "08:01"))
      == "A night can last up to 14 hours."
    expect planning_refusal(boss, march(5), terms("22:00", "22:00"))
      == "A night can last up to 14 hours."
    expect planning_refusal(boss, march(5), terms("22:00", "01:00"))
      == "The guarantee can't be longer than the night, which is 3h."
    expect planning_refusal(boss, march(5), terms(), "Mars/Olympus")
      == "Choose a time zone from the list."
    expect planning_refusal(boss, Date { year: 9999, month: 12, day: 31 }, terms())
      == "A night can be planned up to a year ahead."
    expect planning_refusal(boss, Date { year: 0, month: 1, day: 1 }, terms())
      .ends_with("over already.")
    expect planning_refusal(boss, march(4), terms("04:00", "08:00")) == ""
  })
}

test "a night can't overlap one that's two dates away, in a distant time zone" {
  play(() => {
    boss = signed_in("admin")
    expect planning_refusal(boss, march(3), terms("23:00", "05:00"), "Pacific/Pago_Pago") == ""
    expect planning_refusal(boss, march(5), terms("05:59", "11:00"), "Pacific/Kiritimati")
      == "Fri, Mar 5 would overlap Wed, Mar 3."
    expect planning_refusal(boss, march(5), terms("06:00", "11:00"), "Pacific/Kiritimati") == ""
  })
}

test "a night can be planned at either end of its date, in the zones furthest from UTC" {
  play(() => {
    time_zone = each("Pacific/Kiritimati", "Etc/GMT+12")
    asked = each(terms("00:00", "14:00"), terms("23:59", "13:59"))
    expect planning_refusal(signed_in("admin"), march(5), asked, time_zone) == ""
  })
}

test "if one of several nights is refused, none is planned" {
  play(() => {
    boss = signed_in("admin")
    plan_nights(boss, [3])
    expect plan_nights(boss, [2, 3]) fails _
    expect boss.send(Server.nights.schedule(none)).days.count(day => day.night is not none) == 1
  })
}

test "the night that the clocks go forward is an hour shorter" {
  play(() => {
    boss = signed_in("admin")
    boss.send(Server.nights.plan([march(12), march(13)], terms(), "America/Chicago", []))
    days = boss.send(Server.nights.schedule(march(13))).days
    expect days.filter_map(day => day.night?.length) == [360, 300]
  })
}

test "Sunday's week stays on the screen until its night ends on Monday" {
  play(() => {
    boss = signed_in("admin")
    plan_nights(boss, [7])
    wait_until(8, "03:59")
    expect boss.send(Server.nights.schedule(none)).monday == march(1)
    wait_until(8, "04:00")
    expect boss.send(Server.nights.schedule(none)).monday == march(8)
  })
}

test "a sorter can't plan a night" {
  play(() => {
    expect plan_nights(joined("ann"), [2]) fails e and e.kind is :forbidden
  })
}

test "a night that has begun isn't changed or canceled" {
  play(() => {
    boss = signed_in("admin")
    plan_nights(boss, [1])
    seen = boss.send(Server.floor.night(march(1))).night
    wait_until(1, "22:00")
    lowering = Server.nights.change(march(1), Edit.of(terms(), terms(guarantee: 60)))
    expect boss.send(lowering) fails e and e.message.contains("This night has begun")
    expect boss.send(Server.nights.cancel(Seen.of(seen))) fails e
      and e.message.contains("has begun")
  })
}

// Returns why Monday's night isn't given those terms, or "" if it is.
fn change_refusal(supervisor: TestClient, asked: Terms) -> Text {
  shown_terms = supervisor.send(Server.floor.night(march(1))).night.terms
  _ = supervisor.send(Server.nights.change(march(1), Edit.of(shown_terms, asked))) catch e {
    return e.message
  }

  ""
}

test "from 4 hours before a night starts, it isn't changed or canceled, and keeps its crew" {
  play(() => {
    ((boss, sorters), (_, eve_id)) = (hub(["ana", "ben", "cy", "di"]), invited("eve"))
    [ana, ben, cy, _] = sorters else never
    wait_until(1, "17:59")
    expect change_refusal(boss, terms(guarantee: 180)) == ""
    seen = boss.send(Server.floor.night(march(1))).night

    wait_until(1, each("18:00", "21:59"))
    fixed = "This night is fixed, as each is from 4 hours before it starts."
    for guarantee in [0, 120, 240] {
      expect change_refusal(boss, terms(guarantee: guarantee)) == fixed
    }

    for call in [Server.nights.cancel(Seen.of(seen)), Server.crews.remove(march(1), ben.id)] {
      expect boss.send(call) fails e and e.message == fixed
    }

    boss.send(Server.crews.add(march(1), eve_id))
    tick([ana])
    boss.send(Server.people.set_disabled(cy.id, true))
    board = boss.send(Server.floor.night(march(1)))
    expect board.night.terms == terms(guarantee: 180)
    expect board.at_work.map(row => (row.sorter.name, row.sorter.is_volunteer()))
      == [("ana", true), ("ben", false), ("di", false), ("eve", false)]
  })
}

test "a night isn't moved to start within 4 hours, or in the past" {
  play(() => {
    boss = signed_in("admin")
    plan_nights(boss, [1])
    wait_until(1, "12:00")
    for asked in [terms("16:00", "22:00"), terms("11:00", "17:00")] {
      expect change_refusal(boss, asked) == "The new start has to be more than 4 hours away."
    }

    expect change_refusal(boss, terms("16:01", "22:00")) == ""
  })
}

test "a supervisor changes a night's hours, and then cancels it" with test_tabs {
  play(() => {
    boss = signed_in("admin")
    plan_nights(boss, [1, 2], [invited("ann").1])
    tab = boss.open_tab("/")
    tab.click("Change hours")
    tab.type("Ends", "03:00")
    tab.type("Guarantee", "3h")
    tab.click("Save")
    expect tab.has_text(css("hgroup"), "10:00 PM – 3:00 AM · 3h guaranteed")

    tab.click("Cancel night")
    tab.click("Cancel the night")
    expect tab.texts(css(".week li:not(.unplanned) h2")) == ["Tue, Mar 2"]
  })
}

test "the screens say when a night is fixed, and stop offering to change it" with test_tabs {
  play(() => {
    (boss, (ana, ana_id)) = (signed_in("admin"), invited("ana"))
    boss.send(Server.nights.plan([march(2), march(3)], terms("01:00", "07:00"), "America/Chicago", [
      ana_id,
    ]))
    wait_until(2, "02:59")  // It's 20:59 on Monday at the hub.
    (office, phone) = (boss.open_tab("/"), ana.open_tab("/"))
    offers: [Str] = ["Change hours", "Cancel night", "Take off the crew"]
    office.click("More for ana")
    expect offers.all(offer => office.is_visible(offer))
    expect office.is_visible(
      "This night can be changed until it's fixed, at 9:00 PM on Mon, Mar 1."
    )
    expect not phone.is_visible("The hours and the guarantee are fixed.")

    wait(2m)
    expect office.has_text(css(".cutoff"), "This night has been fixed since 9:00 PM on Mon, Mar 1.")
    expect office.is_visible("History") and not office.is_visible("Mark absent")
    expect not offers.any(offer => office.is_visible(offer))
    expect phone.is_visible("The hours and the guarantee are fixed.")
    office.visit("/schedule")
    expect office.texts(css(".week .badge")) == ["Fixed", "Planned"]
  })
}

test "a night's times are the hub's, wherever the sorter's phone thinks it is" with test_tabs {
  play(() => {
    (ann, _) = invited("ann")
    office = signed_in("admin").open_tab("/schedule")
    office.click("Plan nights")
    office.type("The hub's time zone", "new york")
    office.click("America/New York")
    office.click("Add to the schedule")

    // New York is five hours behind UTC, which the phone is set to.
    wait_until(2, "02:59")
    phone = ann.open_tab("/")
    expect phone.is_visible("Next shift") and phone.is_visible("10:00 PM – 4:00 AM · 4h guaranteed")
    expect becomes_true(2m, () => phone.is_visible("Under way"))
  })
}

test "a night isn't canceled from a screen that hasn't had its new hours" {
  play(() => {
    boss = signed_in("admin")
    plan_nights(boss, [1])
    seen = boss.send(Server.floor.night(march(1))).night
    _ = boss.send(Server.nights.change(march(1), Edit.of(terms(), terms(ends: "03:00"))))
    expect boss.send(Server.nights.cancel(Seen.of(seen))) fails e and e.code == "changed_elsewhere"
  })
}

test "tonight stays on everyone's screen when a later night is in another time zone" {
  play(() => {
    (boss, [ann]) = hub(["ann"], days: [20]) else never
    boss.send(Server.nights.plan([march(1)], terms(), "America/Los_Angeles", [ann.id]))
    wait_until(2, "02:00")  // It's 18:00 on Monday at the hub.
    expect ann.client.send(Server.shifts.ahead()).map(shift => shift.date) == [march(1), march(20)]
    expect boss.send(Server.floor.tonight())?.night.date == march(1)
  })
}

data Planned { date: Date, starts: Moment, ends: Moment }

// None of these changes its clocks in the first week of March.
const zones_and_offsets: List<(Text, Duration)> = [
  ("Pacific/Pago_Pago", -11h),
  ("America/Los_Angeles", -8h),
  ("UTC", 0h),
  ("Pacific/Kiritimati", 14h),
]

test "every night is shown as coming until it ends, and then as owing a sheet" (seed: u64) {
  set_time_limit(5m)
  play(() => {
    (boss, (ann, ann_id)) = (signed_in("admin"), invited("ann"))
    var rng = random.new(seed), planned = List<Planned>()
    for date in march(3).through(march(6)) {
      ((time_zone, offset), hour) = (zones_and_offsets[rng.below(4)], 1h * rng.below(24))
      midnight = clock("00:00")
      asked = Terms { starts: midnight.plus(hour), ends: midnight.plus(hour + 6h), guarantee: 240 }
      starts = date.start_of_day() + hour - offset
      if planned.any(other => (other.starts - starts).abs() < 6h) { continue }
      boss.send(Server.nights.plan([date], asked, time_zone, [ann_id]))
      planned.push(Planned { date, starts, ends: starts + 6h })
    }

    planned.sort_by(night => night.starts)
    for moment in planned
        .flat_map(night => [night.starts - 1m, night.ends - 1m, night.ends])
        .sorted() {
      wait(max(0s, moment - Clock.now()), jumps: 1)
      coming = planned.filter(night => moment < night.ends).map(night => night.date)
      worked = planned.filter(night => night.ends <= moment).map(night => night.date).sorted()
      expect ann.send(Server.shifts.ahead()).map(shift => shift.date) == coming
      expect boss.send(Server.floor.tonight())?.night.date == coming.first()
      expect boss.send(Server.review.queue()).outstanding.map(shift => shift.date) == worked
      expect boss.send(Server.fairness.records()).flat_map(it => it.marks.map(mark => mark.date))
        == worked
    }
  })
}

test "the date that Samoa skipped is refused like any other in the past" {
  play(() => {
    skipped = Date { year: 2011, month: 12, day: 30 }
    expect planning_refusal(signed_in("admin"), skipped, terms(), "Pacific/Apia")
      == "Fri, Dec 30 would be over already."
  })
}

test "around any leap of a zone's clocks, a night is refused or starts and ends as was asked" {
  for time_zone in tzdata.names() {
    clocks = tzdata.load(time_zone) else never
    var since = Moment.epoch()
    while clocks.next_change(since) is some(change) and change < march(1).start_of_day() {
      leap = clocks.offset_at(change).seconds - clocks.offset_at(since).seconds
      since = change
      if leap.abs() <= 3600 { continue }
      for date in time.date(change - 48h).through(time.date(change + 48h)) {
        night = checked_night(
          State(),
          change - 120h,
          date,
          terms("20:00", "08:00"),
          time_zone,
        ) catch _ {
          continue
        }

        expect shown(date, night, change).terms == terms("20:00", "08:00")
      }
    }
  }
}
