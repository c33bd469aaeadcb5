// The form that plans some of a week's nights. It starts out like the latest night.
import locale
import widgets/combobox { Option }
import widgets/dialog
import ../../src/crews { Sorter }
import ../../src/nights { Day, Pattern }
import ./layout { Field }
import ./night_parts { GuaranteeOptions, short_date }

pub view PlanDialog(days: [Day], pattern: Pattern?, sorters: [Sorter], on.close) {
  <dialog.Dialog aria-label="Plan nights" class="roomy" on.close={on.close()}>
    // allow(unchecked-edit): the latest night only suggests the terms, and nothing is replaced.
    <form
      on.submit={
        await Server.nights.plan(form)
        await on.close()
      }
    >
      <h2>"Plan nights"</h2>
      <fieldset name="dates" class="choices">
        <legend>"Nights"</legend>
        for day in days {
          is_usual = day.date.weekday() <= 5 and not day.is_past
          <label>
            <input type="checkbox" name="dates" value={day.date} checked={is_usual}/>
            {short_date(day.date)}
          </label>
        }
      </fieldset>
      <div class="fields">
        <Field
          label="Starts"
          name="starts"
          type="time"
          value="{pattern?.terms.starts.text() else "22:00"}"
          required
        />
        <Field
          label="Ends"
          name="ends"
          type="time"
          value="{pattern?.terms.ends.text() else "04:00"}"
          required
        />
        <label>
          "Guarantee"
          <select name="guarantee" value={pattern?.terms.guarantee else 240}>
            <GuaranteeOptions/>
          </select>
        </label>
      </div>
      <ZoneField initial={pattern?.zone else (locale.zone_name() else "UTC")}/>
      <CrewChoices sorters={sorters} pattern={pattern}/>
      <footer>
        <button type="button" on.click={on.close()}>"Cancel"</button>
        <button class="primary">"Add to the schedule"</button>
      </footer>
    </form>
  </dialog.Dialog>
}

view CrewChoices(sorters: [Sorter], pattern: Pattern?) {
  <fieldset name="crew_ids" class="choices">
    <legend>"Crew"</legend>
    for sorter in sorters {
      <label>
        <input
          type="checkbox"
          name="crew_ids"
          value={sorter.id}
          checked={pattern?.crew_ids.has(sorter.id) else true}
        />
        {sorter.name}
      </label>
    }
    if sorters.is_empty() { <p class="muted">"No sorters have been invited yet."</p> }
  </fieldset>
}

view ZoneField(initial: Str) {
  var search = ""
  live found = Server.nights.zones(@search)

  <div class="zone">
    <label for="time-zone">"The hub's time zone"</label>
    <combobox.SearchableSelect
      id="time-zone"
      name="time_zone"
      options={@found.map(names => names.map(zone_option))}
      initial={zone_option(initial)}
      required
      on.search={@search = value}
    />
  </div>
}

fn zone_option(name: Str) -> Option { Option { value: name, label: name.replace("_", " ") } }
