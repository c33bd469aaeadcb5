// Runs three nights of random calls on both the server and a plain model, which is written from
// the rules in NOTES.md and README.md, and shares no code with it. The proofs would pass a server
// that refused everything, so this checks that just the right calls are refused, and what everyone
// is then shown.
import calls { Edit, Seen }
import random
import server/scenarios { TestClient, kill, start, wait }
import ./correction_review { Amendment, Request }
import ./corrections
import ./runs
import ./entries { Entry }
import ./exits { Pick }
import ./helpers { TestSorter, clock, close_run, hub, march, report_rows, run_rows, wait_until }
import ./main { play }
import ./renaming
import ./review { Submission }
import ./shifts { Place }
import ./state { ExitKind }

// Saturday, Sunday and Monday, so that they're in two weeks. Each is from 22:00 to 04:00.
const days = [6, 7, 8]
const logins: [Str] = ["ann", "bo", "cy"]  // These are their names too, until they're renamed.
const new_names: [Str] = ["Ábe", " bo", "Zoe"]

table plainly(name: Str) -> Str {
  "Ábe" => "abe"
  " bo" => "bo"
  "Zoe" => "zoe"
  else  => name
}

type Action =
  | tick
  | untick
  | release
  | send_home
  | mark_absent
  | undo
  | hand_in
  | take_back
  | accept
  | send_back
  | correct
  | deny_work
  | take_back_correction
  | accept_correction
  | decline
  | ask
  | drop_request

// Those that lead somewhere come more often.
const actions: List<Action> = [
  :tick, :tick, :tick, :untick, :release, :release, :send_home, :mark_absent, :undo, :hand_in,
  :hand_in, :hand_in, :take_back, :accept, :accept, :send_back,
]

// For once the nights are over.
const later_actions: List<Action> = [
  :hand_in, :accept, :accept, :correct, :correct, :correct, :deny_work, :take_back_correction,
  :accept_correction, :accept_correction, :accept_correction, :decline, :ask, :drop_request,
]

data Step { action: Action, minutes: Int, chose_to_leave: Bool, reason: Text }

type Paper = not_in | handed_in | returned | accepted

data ModelShift {
  day: Int,
  who: Int,
  name: Text,
  ticked: Moment? = none,
  left: (ExitKind, Moment)? = none,
  paper: Paper = :not_in,
  worked: Int = 0,
  chose_to_leave: Bool = false,
  last_reason: Text? = none,
  did_not_work: Bool = false,
  is_asked: Bool = false,
  correction: Step? = none,
  sent: (Int, Int)? = none,  // the minutes worked and added, in all the runs
}

fn ModelShift.starts(self) -> Moment { march(@day).at(clock("22:00")) }
fn ModelShift.is_at_work(self) -> Bool { @left is none and @paper is :not_in }

fn ModelShift.allows(self, step: Step, now: Moment) -> Bool {
  (has_begun, is_over) = (@starts() <= now, @starts() + 6h <= now)
  may_write = has_begun and @left?.0 != :absent and @paper is not :accepted
  match step.action {
    :tick => @ticked is not none or (@is_at_work() and not is_over)
    :untick => @ticked is none or (@is_at_work() and not is_over)
    :release => @is_at_work() and has_begun and not is_over and @ticked is not none
    :send_home => @is_at_work() and has_begun and not is_over
    :mark_absent => @is_at_work() and has_begun
    :undo =>
      @paper is :not_in and @left is some((kind, at)) and (kind is :absent or now <= at + 10m)
    :hand_in => may_write and @starts() + 1m * step.minutes <= now
    :take_back => may_write and @paper is not :not_in
    :accept | :send_back => @paper is :handed_in
    :correct => @paper is :accepted and @starts() + 1m * step.minutes <= now
    :deny_work => @paper is :accepted and @left?.0 != :sent_home
    :take_back_correction | :accept_correction | :decline => @correction is not none
    :ask => @paper is :accepted and @correction is none and not @is_asked
    :drop_request => @is_asked
  }
}

fn ModelShift.apply(edit self, step: Step, now: Moment) {
  match step.action {
    :tick => @ticked = @ticked else now
    :untick => @ticked = none
    :release => @left = (:released, now)
    :send_home => @left = (:sent_home, now)
    :mark_absent => @left = (:absent, now)
    :undo => {
      if @left?.0 == :sent_home { @ticked = none }
      @left = none
    }
    :hand_in => {
      @paper = :handed_in
      @worked = step.minutes
      @chose_to_leave = step.chose_to_leave and @left is none
    }
    :take_back => @paper = :not_in
    :accept => @paper = :accepted
    :send_back => {
      @paper = :returned
      @last_reason = step.reason
    }
    :correct | :deny_work => {
      @correction = step
      @is_asked = false
    }
    :accept_correction => {
      accepted = @correction.take() else never
      @did_not_work = accepted.action is :deny_work
      @worked = if @did_not_work { 0 } else { accepted.minutes }
      @chose_to_leave = accepted.chose_to_leave and @left is none
    }
    :take_back_correction | :decline => @correction = none
    :ask => @is_asked = true
    :drop_request => @is_asked = false
  }
}

fn ModelShift.paid(self) -> Int {
  if @paper is not :accepted or @did_not_work { return 0 }
  if @left?.0 == :released or @chose_to_leave { @worked } else { max(@worked, 240) }
}

// Who is still at work that night, in turn.
fn line_in(model: [ModelShift], day: Int) -> List<ModelShift> {
  model.filter(shift => shift.day == day and shift.is_at_work()).sorted_by(shift => {
    kind: ExitKind = if shift.ticked is none { :sent_home } else { :released }
    turns = model.filter(other => other.who == shift.who and other.left?.0 == kind)
    last_turn = turns.filter_map(other => other.left?.1).max() else Moment.epoch()
    (
      shift.ticked is none,
      last_turn,
      shift.ticked else Moment.epoch(),
      (Text(plainly(shift.name)), shift.who),
    )
  })
}

// Makes the call as an up-to-date screen would, and returns whether it was accepted.
fn attempt(step: Step, boss: TestClient, sorter: TestSorter, shift: ModelShift) -> Bool {
  (date, sorter_id, was_volunteer) = (march(shift.day), sorter.id, shift.ticked is not none)
  shown = boss.send(Server.review.statement(date, sorter_id))
  reply = match step.action {
    :tick | :untick =>
      sorter.client.post_call(Server.shifts.set_volunteer(date, step.action is :tick))
    :release => boss.post_call(Server.exits.let_go(date, [
      Pick { sorter_id, way: :release, was_volunteer: true },
    ]))
    :send_home => boss.post_call(Server.exits.let_go(date, [
      Pick { sorter_id, way: :send_home, was_volunteer },
    ]))
    :mark_absent => boss.post_call(Server.exits.mark_absent(date, sorter_id))
    :undo =>
      boss.post_call(Server.exits.undo(date, sorter_id, Seen.of(shown.exit else return false)))
    :hand_in => {
      ends = clock("22:00").plus(1m * step.minutes)
      entry = Entry { starts: clock("22:00"), ends, chose_to_leave: step.chose_to_leave }
      on_the_form = sorter.client.send(Server.sheets.mine(date)).entry else entry
      sorter.client.post_call(Server.sheets.hand_in(date, Edit.of(on_the_form, entry)))
    }
    :take_back =>
      sorter.client.post_call(Server.sheets.take_back(date, Seen.of(shown.sheet else return false)))
    :accept | :send_back => {
      submission = Submission { date, sorter_id, sheet: shown.sheet else return false }
      if step.action is :accept {
        boss.post_call(Server.review.accept(Seen.of([submission])))
      } else {
        boss.post_call(Server.review.send_back(Seen.of(submission), step.reason))
      }
    }
    :correct | :deny_work => {
      on_the_form = sorter.client.send(Server.sheets.mine(date)).correction else return false
      entry = Entry {
        starts: clock("22:00"),
        ends: clock("22:00").plus(1m * step.minutes),
        chose_to_leave: step.chose_to_leave,
        note: step.reason,
        did_not_work: step.action is :deny_work,
      }

      sorter.client.post_call(Server.corrections.hand_in(date, Edit.of(on_the_form, entry)))
    }
    :take_back_correction | :accept_correction | :decline => {
      some(:waiting(corrected)) = shown.correction else return false
      seen = Seen.of(Amendment { date, sorter_id, accepted: shown.sheet else never, corrected })
      match step.action {
        :accept_correction => boss.post_call(Server.correction_review.accept(seen))
        :decline => boss.post_call(Server.correction_review.decline(seen, step.reason))
        else => sorter.client.post_call(Server.corrections.take_back(date, Seen.of(corrected)))
      }
    }
    :ask => boss.post_call(Server.correction_review.ask(date, sorter_id, step.reason))
    :drop_request => {
      some(:requested(reason)) = shown.correction else return false
      boss.post_call(Server.correction_review.drop_request(Seen.of(Request {
        date,
        sorter_id,
        reason,
      })))
    }
  }

  expect reply.status() is 200 | 400
  reply.status() == 200
}

fn check_lines(model: [ModelShift], boss: TestClient, sorters: [TestSorter]) {
  for day in days {
    if march(day + 1).at(clock("04:00")) <= Clock.now() { continue }
    line = line_in(model, day)
    expect boss.send(Server.floor.night(march(day))).at_work.map(row => row.sorter.id)
      == line.map(shift => sorters[shift.who].id)

    volunteers = line.filter(shift => shift.ticked is not none)
    for who, sorter in sorters {
      shown =
        sorter.client.send(Server.shifts.ahead()).first_where(shift => shift.date == march(day))
      expect shown is some(shift)
        and shift.place == volunteers
          .find_where(other => other.who == who)
          .map(ahead => Place { position: ahead + 1, volunteers: volunteers.size })
    }
  }
}

fn check_returns(shift: ModelShift, boss: TestClient, sorter: TestSorter) {
  concerns = boss.send(Server.review.statement(march(shift.day), sorter.id)).sheet?.concerns else []
  expect concerns.filter(concern => concern.starts_with("Returned"))
    == if shift.paper is :handed_in and shift.last_reason is some(reason) {
      ["Returned before: “{reason}”"]
    } else {
      []
    }
}

fn check_absences(model: [ModelShift], sorters: [TestSorter]) {
  for who, sorter in sorters {
    expect sorter.client.send(Server.shifts.absences())
      == model.filter(it => it.who == who and it.left?.0 == :absent).map(it => march(it.day))
  }
}

fn check_pay(model: [ModelShift], boss: TestClient, sorters: [TestSorter]) {
  for monday in [1, 8] {
    week = model.filter(shift => monday <= shift.day < monday + 7)
    owed = [0, 1, 2].map(who => week.filter(shift => shift.who == who).sum(shift => shift.paid()))
    report = boss.send(Server.hours.everyone(march(monday)))
    expect report.total.paid() == owed.sum()
    for who, sorter in sorters {
      expect sorter.client.send(Server.hours.mine(march(monday))).total.paid() == owed[who]
      expect report.sorters.first_where(row => row.id == sorter.id)?.total.paid() == owed[who]
    }

    rows = report_rows(boss, day: monday)
      .map(row => row.split(',').list())
      .map(cells => "{cells[0]} {cells[1]} {cells[8]}")
    expect rows.sorted()
      == week
        .filter(shift => shift.paper is :accepted and not shift.did_not_work)
        .map(shift => "{march(shift.day)} {shift.name} {shift.paid()}")
        .sorted()
  }
}

// Closes a run up to that day if there should be one, and adds its rows to `files`.
fn check_run(
  edit model: List<ModelShift>,
  edit files: List<List<Text>>,
  boss: TestClient,
  sorters: [TestSorter],
  last_day: Int,
) {
  var rows = List<Text>(), totals = [0, 0, 0]
  for edit shift in model {
    if shift.day > last_day or shift.paper is not :accepted { continue }
    (sent_worked, sent_added) = shift.sent else (0, 0)
    (worked, added) = (shift.worked - sent_worked, shift.paid() - shift.worked - sent_added)
    if worked == 0 and added == 0 { continue }
    (login, kind) = (logins[shift.who], if shift.sent is none { "sheet" } else { "correction" })
    rows.push(
      "{files.size + 1},{march(shift.day)},{shift.name},{login}@example.com,{kind},{worked},{added},{worked + added}"
    )
    totals[shift.who] += worked + added
    shift.sent = (shift.worked, shift.paid() - shift.worked)
  }

  (shown, covered) =
    (boss.send(Server.runs.next(march(last_day))), model.filter(it => it.day <= last_day))
  expect shown.proposal.paid == totals.sum()
  for who, sorter in sorters {
    expect shown.sorters.filter(it => it.id == sorter.id).sum(it => it.worked + it.top_up)
      == totals[who]
  }

  expect shown.corrections == covered.count(it => it.correction is not none)
  expect shown.unaccepted
    == covered.count(it => it.paper is not :accepted and it.left?.0 != :absent)
  if rows.is_empty() {
    expect close_run(boss, day: last_day) fails e and e.message.contains("nothing to send")
  } else {
    close_run(boss, day: last_day)
    files.push(rows)
  }

  for index, file in files { expect run_rows(boss, index + 1) == file }
}

fn take_step(
  edit shift: ModelShift,
  edit rng: random.Rng,
  choices: [Action],
  boss: TestClient,
  sorters: [TestSorter],
) {
  step = Step {
    action: choices[rng.below(choices.size)],
    minutes: [45, 240, 241, 360][rng.below(4)],
    chose_to_leave: rng.below(2) == 0,
    reason: "Reason {rng.below(1000)}",
  }

  now = Clock.now()
  is_allowed = shift.allows(step, now)
  expect attempt(step, boss, sorters[shift.who], shift) == is_allowed
  if is_allowed { shift.apply(step, now) }
  check_returns(shift, boss, sorters[shift.who])
  wait(1s)
}

// Now and then it's a sorter who tries, or the form is an old one.
fn try_renaming(
  edit model: List<ModelShift>,
  edit rng: random.Rng,
  boss: TestClient,
  sorters: [TestSorter],
) {
  ModelShift { who, name: present, .. } = copy model[rng.below(model.size)]
  (typed, is_by_sorter, is_old) = (new_names[rng.below(3)], rng.below(5) == 0, rng.below(5) == 0)
  on_the_form: Text = if is_old { logins[who] } else { present }
  caller = if is_by_sorter { sorters[rng.below(3)].client } else { boss }
  reply = caller.post_call(Server.renaming.rename(sorters[who].id, Edit.of(on_the_form, typed)))
  status = if is_by_sorter { 403 } else if on_the_form == present { 200 } else { 400 }
  expect reply.status() == status
  for edit shift in model {
    if status == 200 and shift.who == who { shift.name = typed }
  }
}

test "the server agrees with a plain model of three nights" (seed: u64) with scenarios {
  set_time_limit(5m)
  play(() => {
    (boss, sorters) = hub(logins, days: days)
    var rng = random.new(seed), files = List<List<Text>>()
    var model =
      days.flat_map(day => [0, 1, 2].map(who => ModelShift { day, who, name: logins[who] }))
    for night, day in days {
      // The third is just too late to undo what was done at the second.
      for time in ["21:00", "23:00", "23:11", "03:00", "04:00"] {
        wait_until(if time < "12:00" { day + 1 } else { day }, time)
        for _ in 0..6 {
          at = if rng.below(4) == 0 { rng.below(model.size) } else { night * 3 + rng.below(3) }
          take_step(edit model[at], edit rng, actions, boss, sorters)
        }

        try_renaming(edit model, edit rng, boss, sorters)
        check_lines(model, boss, sorters)
        check_absences(model, sorters)
      }

      kill()
      start([])
      check_pay(model, boss, sorters)
      check_run(edit model, edit files, boss, sorters, days[rng.below(3)])
    }

    for _ in 0..6 {
      at = rng.below(model.size)
      for _ in 0..12 {
        take_step(edit model[at], edit rng, later_actions, boss, sorters)
      }

      try_renaming(edit model, edit rng, boss, sorters)
      check_run(edit model, edit files, boss, sorters, days[rng.below(3)])
    }

    check_pay(model, boss, sorters)
  })
}
