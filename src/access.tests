import calls { Edit, Seen }
import server/access_test { Customer }
import server/scenarios { TestClient, anonymous }
import server/two_worlds
import ./account { joined, signed_in }
import ./correction_review { Amendment, Request }
import ./entries { Entry }
import ./exits { Pick, ShownExit }
import ./statements { ShownSheet }
import ../share/pay { Pay }
import ./helpers {
  TestSorter, accept_waiting, clock, close_run, hand_in, hub, march, release, terms, tick,
  wait_until, waiting,
}
import ./main { play }
import ./people { invited }
import ./renaming
import ./sheets
import ./history
import ./review { Submission }
import ./runs { Proposal }
import ./nights { ShownNight }
import ./crews
import ./shifts
import ./corrections

// This fails if a user can see or change what's another's, or use what's only for staff. It finds
// each export by itself.
test "each route keeps users apart" with scenarios {
  set_time_limit(5m)
  access_test.run(play_with_nights, set_up_users, [
    :shared("/_calls/account/join"),
    :shared("/_calls/reset/*"),
    // A volunteer is meant to see their place among the others. The tests below check the rest.
    :shared_reply("/_calls/shifts/ahead"),
  ])
}

// A sorter and a visitor make the calls that `two_worlds` can't make up arguments for, with guesses
// at what `other_id` has. It's played in both worlds, so a refusal that confirms one is noticed.
fn pry(sorter: TestSorter, other_id: Str) {
  (date, entry) = (march(1), Entry { starts: clock("22:00"), ends: clock("22:30") })
  night = sorter.client.send(Server.sheets.mine(date)).statement.night
  sheet = ShownSheet {
    entry: whole_night(),
    ending: :regular,
    pay: Pay { worked: 360 },
    concerns: [],
    reason: none,
  }

  submission = Submission { date, sorter_id: other_id, sheet }
  amendment = Amendment { date, sorter_id: other_id, accepted: sheet, corrected: sheet }
  proposal = Proposal { number: 1, last_night: date, rows: 1, paid: 360, fingerprint: "" }
  exit = ShownExit { kind: :released, at: date.at(clock("23:00")), time: clock("23:00") }
  for (outsider, refusal) in [(sorter.client, 403), (anonymous(), 401)] {
    for call in [
      Server.exits.undo(date, other_id, Seen.of(exit)),
      Server.nights.plan([march(2)], terms(), "UTC", [other_id]),
      Server.nights.cancel(Seen.of(night)),
      Server.review.accept(Seen.of([submission])),
      Server.review.send_back(Seen.of(submission), "Check the finish"),
      Server.runs.close(Seen.of(proposal)),
      Server.correction_review.ask(date, other_id, "Check the finish"),
      Server.correction_review.drop_request(Seen.of(Request {
        date,
        sorter_id: other_id,
        reason: "No",
      })),
      Server.correction_review.accept(Seen.of(amendment)),
      Server.correction_review.decline(Seen.of(amendment), "Check the finish"),
    ] {
      expect outsider.post_call(call).status() == refusal
    }

    lowering = Server.nights.change(date, Edit.of(terms(), terms(guarantee: 0)))
    expect outsider.post_call(lowering).status() == refusal
    for id in [Text(other_id), sorter.id] {
      expect outsider.post_call(Server.renaming.rename(id, Edit.of("ann", "Anna"))).status()
        == refusal
    }

    warning = Server.nights.fixed_at_once([date], clock("22:00"), "UTC")
    expect outsider.post_call(warning).status() == refusal
    expect outsider.post_call(Server.review.statement(date, other_id)).status() == refusal
    _ = outsider.post_call(Server.history.of_shift(date, other_id))
  }

  own = sorter.client.send(Server.sheets.preview(date, entry)).sheet else never
  hand_in(sorter, "22:00", "22:30")
  sorter.client.send(Server.sheets.take_back(date, Seen.of(own)))
  expect anonymous().post_call(Server.sheets.preview(date, entry)).status() == 401
  for (outsider, refusal) in [(sorter.client, 404), (anonymous(), 401)] {
    expect outsider.post_call(Server.corrections.take_back(date, Seen.of(sheet))).status()
      == refusal
    expect outsider.post_call(Server.corrections.hand_in(date, Edit.of(entry, entry))).status()
      == refusal
  }
}

fn whole_night() -> Entry { Entry { starts: clock("22:00"), ends: clock("04:00") } }

// The next tests each play a scene twice, changing only a secret, and fail if any route then sends
// an outsider something different.
test "only a supervisor can tell what a sorter's email address is" with scenarios {
  set_time_limit(5m)
  two_worlds.run(play, worlds => {
    (admin, [bo]) = hub(["bo"]) else never
    wait_until(1, "23:00")
    _ = worlds.secretly_either(
      owner: admin,
      outsiders: [bo.client, anonymous()],
      () => admin.post_call(Server.people.invite("Ann", "ann@example.com", :sorter)),
      () => admin.post_call(Server.people.invite("Ann", "amy@example.com", :sorter)),
    )

    pry(bo, bo.id)
  })
}

test "a sorter can't tell what times another has handed in" with scenarios {
  set_time_limit(5m)
  two_worlds.run(play, worlds => {
    (_, [ann, bo]) = hub(["ann", "bo"]) else never
    wait_until(2, "09:00")
    on_the_form = whole_night()
    left_early = Entry { ..on_the_form, ends: clock("23:00"), chose_to_leave: true, note: "Unwell" }
    _ = worlds.secretly_either(
      owner: ann.client,
      outsiders: [bo.client, anonymous()],
      () => ann.client.post_call(
        Server.sheets.hand_in(march(1), Edit.of(on_the_form, on_the_form))
      ),
      () => ann.client.post_call(Server.sheets.hand_in(march(1), Edit.of(on_the_form, left_early))),
    )

    _ = bo.client.send(Server.sheets.preview(march(1), left_early))
    hand_in(bo, "22:00", "04:00")
    expect bo.client.send(Server.history.of_shift(march(1), ann.id)) fails _
    expect bo.client.send(Server.review.statement(march(1), ann.id)) fails _
    pry(bo, ann.id)
  })
}

test "a volunteer can tell how many others there are, but not who" with scenarios {
  set_time_limit(5m)
  two_worlds.run(play, worlds => {
    (boss, [ann, bo, cy]) = hub(["ann", "bo", "cy"]) else never
    tick([cy])
    wait_until(1, "23:00")
    volunteering = Server.shifts.set_volunteer(march(1), true)
    _ = worlds.secretly_either(
      owner: boss,
      outsiders: [cy.client, anonymous()],
      () => ann.client.post_call(volunteering),
      () => bo.client.post_call(volunteering),
    )

    pry(cy, ann.id)
  })
}

test "a sorter can't tell whether another was released or sent home" with scenarios {
  set_time_limit(5m)
  two_worlds.run(play, worlds => {
    (boss, [ann, bo]) = hub(["ann", "bo"]) else never
    tick([ann, bo])
    wait_until(1, "23:00")
    _ = worlds.secretly_either(
      owner: boss,
      outsiders: [bo.client, anonymous()],
      () => boss.post_call(Server.exits.let_go(march(1), [release(ann)])),
      () => boss.post_call(Server.exits.let_go(march(1), [
        Pick { ..release(ann), way: :send_home },
      ])),
    )

    hand_in(bo, "22:00", "23:00")
    pry(bo, ann.id)
  })
}

test "a sorter can't tell when another is marked absent" with scenarios {
  set_time_limit(5m)
  two_worlds.run(play, worlds => {
    (boss, [ann, bo]) = hub(["ann", "bo"], days: [1, 2]) else never
    wait_until(3, "09:00")
    _ = worlds.secretly_either(
      owner: boss,
      outsiders: [bo.client, anonymous()],
      () => boss.post_call(Server.exits.mark_absent(march(1), ann.id)),
      () => boss.post_call(Server.exits.mark_absent(march(2), ann.id)),
    )

    pry(bo, ann.id)
  })
}

test "a sorter can't tell what a run has sent for another" with scenarios {
  set_time_limit(5m)
  two_worlds.run(play, worlds => {
    (boss, [ann, bo]) = hub(["ann", "bo"], days: [1, 2]) else never
    wait_until(3, "09:00")
    for day in [1, 2] { hand_in(ann, "22:00", "04:00", day: day) }
    accept_waiting(boss)
    closings = [1, 2].map(day => {
      Server.runs.close(Seen.of(boss.send(Server.runs.next(march(day))).proposal))
    })

    _ = worlds.secretly_either(
      owner: boss,
      outsiders: [bo.client, anonymous()],
      () => boss.post_call(closings[0]),
      () => boss.post_call(closings[1]),
    )

    pry(bo, ann.id)
  })
}

// The first test can't try this, since a shift is named by its date and has no id of its own.
test "someone who has been disabled can't reach the shifts that they could before" with scenarios {
  play(() => {
    ((boss, sorters), (sue, sue_id)) = (hub(["ann"]), invited("sue", :supervisor))
    (leaver, leaver_id) = each((sorters[0].client, sorters[0].id), (sue, sue_id))
    wait_until(1, "23:00")
    reading = Server.history.of_shift(march(1), sorters[0].id)
    expect leaver.send(reading).size == 1
    boss.send(Server.people.set_disabled(leaver_id, true))
    expect leaver.send(reading) fails e and e.kind is :signed_out
    expect leaver.send(Server.shifts.set_volunteer(march(1), true)) fails e
      and e.kind is :signed_out
    expect leaver.send(Server.exits.mark_absent(march(1), sorters[0].id)) fails e
      and e.kind is :signed_out
  })
}

// List what a lower role may use after `except`, so that a route that's added later is refused too.
const only_for_admins = """
  /_calls/people/* except /_calls/people/list /_calls/people/invite /_calls/people/withdraw
  /_calls/people/set_disabled /_calls/people/shifts_awaiting /_calls/people/disabled_ids
  """

// The first night is over, the second is under way, and the third hasn't begun.
fn play_with_nights(scene: fn()) {
  play(() => {
    planning = Server.nights.plan([1, 2, 3].map(march), terms("06:00", "12:00"), "UTC", [])
    signed_in("admin").send(planning) catch e { panic("{e}") }
    wait_until(2, "09:00")
    scene()
  })
}

// This is called for each of two users, on one server. If the test can't make an export work, it
// prints a line to add here, and a release waits for that.
fn set_up_users(name: Str) -> Customer {
  ((user, user_id), signed_out, admin) = (invited(name), joined("old-{name}"), signed_in("admin"))
  expect signed_out.post("/_calls/sign_out", "").status() == 204
  ((clerk, _), (leaver, leaver_id)) = (invited("clerk-{name}", :supervisor), invited("left-{name}"))
  (old_clerk, old_clerk_id) = invited("old-clerk-{name}", :supervisor)
  sorters = [TestSorter { client: user, id: user_id }, TestSorter { client: leaver, id: leaver_id }]
  for sorter in sorters {
    for day in [1, 2, 3] { admin.send(Server.crews.add(march(day), sorter.id)) }
    use_each_route(sorter.client, name)
    hand_in(sorter, "06:00", "12:00", note: "from {name}")
  }

  admin.send(Server.review.accept(Seen.of(waiting(admin).filter(it => it.date == march(1)))))
  for sorter in sorters { use_corrections(sorter, name) }
  close_run(admin, day: 1)

  Customer {
    people: [user],
    staff: [copy admin, copy clerk],  // They may see every user's data.
    staff_only: [
      "/_calls/people/*", "/_calls/nights/*", "/_calls/crews/*", "/_calls/floor/*",
      "/_calls/exits/*", "/_calls/review/*", "/_calls/fairness/*", "/_calls/hours/everyone",
      "/payroll/*", "/_calls/runs/*", "/run-files/*", "/_calls/correction_review/*",
      "/_calls/renaming/*",
    ],
    refused: [(signed_out, "/_calls/account/me"), (clerk, only_for_admins)],
    leavers: [
      (leaver, admin.new_call(Server.people.set_disabled(leaver_id, true))),
      (old_clerk, admin.new_call(Server.people.set_disabled(old_clerk_id, true))),
    ],
  }
}

fn use_each_route(sorter: TestClient, name: Str) {
  sorter.send(Server.shifts.set_volunteer(march(3), true))
  on_the_form = sorter.send(Server.sheets.mine(march(2))).entry else never
  entry = Entry {
    starts: clock("06:00"),
    starts_pass: :first,
    ends: clock("08:00"),
    ends_pass: :first,
    note: "from {name}",
  }

  sheet = sorter.send(Server.sheets.preview(march(2), entry)).sheet else never
  handing_in = Server.sheets.hand_in(march(2), Edit.of(on_the_form, entry))
  _ = sorter.send(handing_in)
  sorter.send(Server.sheets.take_back(march(2), Seen.of(sheet)))
  _ = sorter.send(handing_in)
  _ = sorter.send(Server.history.of_shift(march(2), none))
}

fn use_corrections(sorter: TestSorter, name: Str) {
  on_the_form = sorter.client.send(Server.sheets.mine(march(1))).correction else never
  entry = Entry { ..on_the_form, starts_pass: :first, ends_pass: :first, note: "again from {name}" }
  sheet = sorter.client.send(Server.sheets.preview(march(1), entry)).sheet else never
  handing_in = Server.corrections.hand_in(march(1), Edit.of(on_the_form, entry))
  _ = sorter.client.send(handing_in)
  sorter.client.send(Server.corrections.take_back(march(1), Seen.of(sheet)))
  _ = sorter.client.send(handing_in)
}
