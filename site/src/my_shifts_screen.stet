// A sorter's first screen, where they tick the nights that they'd like to leave early.
import icons { Icon }
import locale
import time { Date }
import ../../share/minutes
import ../../src/corrections
import ../../src/exits { ShownExit }
import ../../src/sheets
import ../../src/shifts { OwnShift, Place }
import ../../src/statements { Statement }
import ./layout { Shell }
import ./night_parts { guarantee_text, hours_text, short_date }
import ./pay_parts { CorrectionBadge, StageBadge }

view MyShiftsScreen() at "/shifts" in Shell {
  live ahead = await Server.shifts.ahead()
  live unsettled = await Server.sheets.unsettled()
  live corrected = await Server.corrections.current()
  live absences = await Server.shifts.absences()

  <title>"My shifts"</title>
  <h1>"My shifts"</h1>
  if @ahead.first() is some(next) {
    <NextShift key={next.date} shift={next}/>
  } else {
    <div class="empty">
      <Icon name={icons.moon_star}/>
      <p>"You have no shifts coming up. They'll appear here when your supervisor plans them."</p>
    </div>
  }
  if not @unsettled.is_empty() {
    <section>
      <h2>"Your sheets"</h2>
      <ul class="list sheets">
        for statement in @unsettled key statement.date { <SheetRow statement={statement}/> }
      </ul>
    </section>
  }
  if not @absences.is_empty() {
    <section>
      <h2>"Absences"</h2>
      <ul class="list absences">
        for date in @absences key date { <AbsenceRow date={date}/> }
      </ul>
    </section>
  }
  if not @corrected.is_empty() {
    <section>
      <h2>"Corrections"</h2>
      <ul class="list corrections">
        for statement in @corrected key statement.date { <CorrectionRow statement={statement}/> }
      </ul>
    </section>
  }
  if @ahead.size > 1 {
    <section>
      <h2>"Later shifts"</h2>
      <ul class="list later">
        for shift in @ahead[1..] { <LaterShift shift={shift}/> }
      </ul>
    </section>
  }
}

view SheetRow(statement: Statement) {
  live date = short_date(statement.date)

  <li>
    <div>
      <strong>{@date}</strong>
      if statement.sheet is some(sheet) {
        <small>
          {sheet.reason else "Pays {minutes.text(sheet.pay.paid())} once it's accepted"}
        </small>
      }
    </div>
    <StageBadge stage={statement.stage}/>
    verb = match statement.stage {
      :due => "Hand in"
      :returned => "Correct"
      else => "Open"
    }
    <a
      class="button"
      class.primary={statement.stage.is_chased}
      href="/shifts/{statement.date}"
      aria-label="{verb} {@date}"
    >
      {verb}
    </a>
  </li>
}

view AbsenceRow(date: Date) {
  <li>
    <div>
      <a href="/shifts/{date}"><strong>{short_date(date)}</strong></a>
      <small>"This shift pays nothing. If that's wrong, ask a supervisor to undo it."</small>
    </div>
    <StageBadge stage={:absent}/>
  </li>
}

view CorrectionRow(statement: Statement) {
  live date = short_date(statement.date)

  correction = statement.correction else return

  <li>
    <div>
      <strong>{@date}</strong>
      <small>
        match correction {
          :requested(reason) | :declined(reason) => "{reason}"
          :waiting(sheet) => "Pays {minutes.text(sheet.pay.paid())} once it's accepted"
        }
      </small>
    </div>
    <CorrectionBadge correction={correction}/>
    is_asked = correction is :requested(_)
    verb = if is_asked { "Correct" } else { "Open" }
    <a
      class="button"
      class.primary={is_asked}
      href="/shifts/{statement.date}"
      aria-label="{verb} {@date}"
    >
      {verb}
    </a>
  </li>
}

view NextShift(shift: OwnShift) {
  live guarantee = minutes.text(shift.night.terms.guarantee)

  <article class="next dark">
    <div>
      <p class="when">
        if shift.night.phase is :under_way { "Under way" } else { "Next shift" }
      </p>
      <h2>"{locale.date(shift.date, :weekday)}, {locale.date(shift.date, :month_and_day)}"</h2>
      <p>"{hours_text(shift.night.terms)} · {guarantee_text(shift.night.terms)}"</p>
      if shift.night.is_fixed { <p>"The hours and the guarantee are fixed."</p> }
    </div>
    <div class="choice">
      if shift.exit is some(exit) {
        <News exit={exit} guarantee={@guarantee}/>
      } else if shift.has_sheet {
        <h3>"You've handed in your sheet"</h3>
      } else {
        <Choice shift={shift} guarantee={@guarantee}/>
        if shift.night.phase is :under_way {
          <a href="/shifts/{shift.date}">"Left already? Hand in your times"</a>
        }
      }
    </div>
  </article>
}

view Choice(shift: OwnShift, guarantee: Str) {
  if shift.is_tick_cleared {
    <h3 role="status">"Your tick was cleared"</h3>
    <p>
      "You were sent home, and then that was undone. You can only be released if you tick again."
    </p>
  }
  <Tick shift={shift}>"I'd like to leave early"</Tick>
  if shift.place is some(place) { <LinePicture place={place}/> }
  <p>
    if shift.is_volunteer {
      "If you're released, you're paid only for the minutes that you've worked. You can untick until then."
    } else {
      "You're paid for at least {guarantee}, even if you're sent home. A volunteer who is released gives that up."
    }
  </p>
}

view LinePicture(place: Place) {
  <div class="line">
    <strong>{place_text(place)}</strong>
    for position in 1..=place.volunteers {
      <span class="spot" class.mine={position == place.position}></span>
    }
  </div>
}

fn place_text(place: Place) -> Text { "Number {place.position} of {place.volunteers} in line" }

view News(exit: ShownExit, guarantee: Str) {
  live time = locale.time(exit.time)

  match exit.kind {
    :released => {
      <h3 role="status">"You were released at {@time}"</h3>
      <p>"You volunteered, so you're paid for the minutes that you worked."</p>
    }
    :sent_home => {
      <h3 role="status">"You were sent home at {@time}"</h3>
      <p>"That wasn't your choice, so you're paid for at least {guarantee}."</p>
    }
    :absent => {
      <h3 role="status">"You're marked absent"</h3>
      <p>"If that's wrong, ask your supervisor to undo it."</p>
    }
  }
}

view LaterShift(shift: OwnShift) {
  <li>
    <div>
      <strong>{short_date(shift.date)}</strong>
      <small>"{hours_text(shift.night.terms)} · {guarantee_text(shift.night.terms)}"</small>
    </div>
    if shift.place is some(place) {
      <span class="badge released wide-only">{place_text(place)}</span>
    }
    <Tick shift={shift}>
      "Leave early"<span class="sr-only">" on {short_date(shift.date)}"</span>
    </Tick>
  </li>
}

// The box follows the finger at once, but someone who has unticked needs to know when that counts.
view Tick(shift: OwnShift, children: view()) {
  live being_saved = Server.shifts.set_volunteer.pending_for(shift.date)?.is_volunteer

  <div class="tick">
    <label>
      <input
        type="checkbox"
        checked={@being_saved else shift.is_volunteer}
        on.change={Server.shifts.set_volunteer(shift.date, checked)}
      />
      <span>children()</span>
    </label>
    <small role="status">
      if @being_saved is not none { "Not saved yet…" }
    </small>
  </div>
}
