// The form that plans some of a week's nights. It starts out like the latest night.
import locale
import time { Date, TimeOfDay }
import widgets/combobox { Option }
import widgets/dialog
import ../../src/crews { Sorter }
import ../../src/nights { Day, Schedule }
import ./layout { Field }
import ./night_parts { GuaranteeOptions, short_date }

// The parameters follow other people's changes and the clock, so each choice is a var, which takes
// only its first value from them.
pub view PlanDialog(schedule: Schedule, sorters: [Sorter], on.close) {
  var opened_on = schedule
  var ticked = Set.of(schedule.days.filter(is_usual).map(day => day.date))
  var starts: TimeOfDay? = schedule.pattern?.terms.starts else TimeOfDay.parse("22:00")
  var ends: TimeOfDay? = schedule.pattern?.terms.ends else TimeOfDay.parse("04:00")
  var guarantee: Int = schedule.pattern?.terms.guarantee else 240
  var typed_zone = schedule.pattern?.zone else (locale.zone_name() else "UTC")
  var crew_ids = Set.of(
    sorters.map(sorter => sorter.id).filter(id => schedule.pattern?.crew_ids.has(id) else true)
  )

  // The schedule behind the form may move on to the next week.
  live week = Server.nights.schedule(@opened_on.monday)
  live days = (@week else @opened_on).days.filter(day => day.may_plan)
  live dates = @days.map(day => day.date).filter(date => @ticked.has(date))

  <dialog.Dialog aria-label="Plan nights" class="roomy" on.close={on.close()}>
    // allow(unchecked-edit): the latest night only suggests the terms, and nothing is replaced.
    <form
      on.submit={
        await Server.nights.plan(form)
        await on.close()
      }
    >
      <h2>"Plan nights"</h2>
      <fieldset name="dates" class="choices">
        <legend>"Nights"</legend>
        for day in @days {
          <label>
            <input
              type="checkbox"
              name="dates"
              value={day.date}
              checked={@ticked.has(day.date)}
              on.change={
                if checked { @ticked.add(day.date) } else { @ticked.swap_remove(day.date) }
              }
            />
            {short_date(day.date)}
          </label>
        }
      </fieldset>
      <div class="fields">
        <Field label="Starts" name="starts" type="time" value={edit @starts} required/>
        <Field label="Ends" name="ends" type="time" value={edit @ends} required/>
        <label>
          "Guarantee"
          <select name="guarantee" value={edit @guarantee}>
            <GuaranteeOptions/>
          </select>
        </label>
      </div>
      <ZoneField typed_zone={edit @typed_zone}/>
      <CrewChoices sorters={sorters} ticked={edit @crew_ids}/>
      <FixedWarning dates={@dates} starts={@starts} typed_zone={@typed_zone}/>
      <footer>
        <button type="button" on.click={on.close()}>"Cancel"</button>
        <button class="primary">"Add to the schedule"</button>
      </footer>
    </form>
  </dialog.Dialog>
}

fn is_usual(day: Day) -> Bool { day.may_plan and day.date.weekday() <= 5 and not day.is_past }

view FixedWarning(dates: [Date], starts: TimeOfDay?, typed_zone: Str) {
  live fixed = Server.nights.fixed_at_once(dates, starts, typed_zone)

  if @fixed is some(soon) and not soon.is_empty() {
    <div class="alert warning" role="status">
      <p>
        <strong>"{locale.list(soon.map(short_date))} would be fixed at once. "</strong>
        "From 4 hours before a night starts, it can't be changed or canceled, and nobody can be taken off its crew."
      </p>
    </div>
  }
}

view CrewChoices(sorters: [Sorter], edit ticked: Set<Text>) {
  <fieldset name="crew_ids" class="choices">
    <legend>"Crew"</legend>
    for sorter in sorters {
      <label>
        <input
          type="checkbox"
          name="crew_ids"
          value={sorter.id}
          checked={@ticked.has(sorter.id)}
          on.change={if checked { @ticked.add(sorter.id) } else { @ticked.swap_remove(sorter.id) }}
        />
        {sorter.name}
      </label>
    }
    if sorters.is_empty() { <p class="muted">"No sorters have been invited yet."</p> }
  </fieldset>
}

view ZoneField(edit typed_zone: Text) {
  var initial = zone_option(@typed_zone)
  var search = ""
  live found = Server.nights.zones(@search)

  <div class="zone">
    <label for="time-zone">"The hub's time zone"</label>
    <combobox.SearchableSelect
      id="time-zone"
      name="time_zone"
      options={@found.map(names => names.map(zone_option))}
      initial={@initial}
      required
      on.search={
        @search = value
        @typed_zone = value
      }
      on.change={@typed_zone = value}
      on.keyup.escape={@typed_zone = value}
    />
  </div>
}

fn zone_option(name: Str) -> Option { Option { value: name, label: name.replace("_", " ") } }
