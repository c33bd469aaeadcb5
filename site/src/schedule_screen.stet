// A week of nights, for a supervisor to look over and plan.
import icons { Icon }
import time { Date }
import ../../src/crews
import ../../src/nights { Day }
import ./layout { Shell }
import ./night_parts { PhaseBadge, WeekLinks, guarantee_text, hours_text, short_date, week_text }
import ./plan_dialog { PlanDialog }

view ScheduleScreen(week: Date? = none) at "/schedule" in Shell {
  live schedule = await Server.nights.schedule(week)
  live sorters = await Server.crews.sorters()
  var is_planning = false

  <title>"Schedule"</title>
  <header>
    <hgroup><h1>"Schedule"</h1><p>{week_text(@schedule.monday)}</p></hgroup>
    <WeekLinks section="schedule" monday={@schedule.monday}/>
    if @schedule.days.any(day => day.may_plan) {
      <button class="primary" on.click={@is_planning = true}>
        <Icon name={icons.plus}/>"Plan nights"
      </button>
    }
  </header>
  <ul class="week">
    for day in @schedule.days { <DayRow day={day}/> }
  </ul>
  if @is_planning {
    <PlanDialog schedule={@schedule} sorters={@sorters} on.close={@is_planning = false}/>
  }
}

view DayRow(day: Day) {
  <li class.unplanned={day.night is none}>
    if day.night is some(night) {
      <h2><a href="/schedule/{day.date}">{short_date(day.date)}</a></h2>
      <p>{hours_text(night.terms)}<small>{guarantee_text(night.terms)}</small></p>
      <p>{day.crew_size.with_noun("sorter", "sorters")}</p>
      <PhaseBadge night={night}/>
    } else {
      <h2>{short_date(day.date)}</h2>
      <p>"No night planned"</p>
    }
  </li>
}
