// Changing a night's terms and its crew, or canceling it.
import calls
import editing { Draft }
import icons { Icon }
import router
import time { Date }
import widgets/dialog
import widgets/menus
import ../../src/crews
import ../../src/nights { ShownNight }
import ./layout { Field }
import ./night_parts { GuaranteeOptions, short_date }

pub view NightButtons(night: ShownNight) {
  live decision = calls.deciding_on(night)
  var is_editing = false

  <button on.click={@is_editing = true}>"Change hours"</button>
  <button
    class="ghost"
    on.click={
      is_sure = await dialog.confirm(
        "Cancel {short_date(night.date)}?",
        detail: "Its crew will no longer see it, and nobody is paid for it.",
        accept: "Cancel the night",
        decline: "Keep it",
        is_destructive: true,
      )

      if is_sure {
        week = night.date
        await Server.nights.cancel(@decision.seen)
        router.push("/schedule?week={week}")
      }
    }
  >
    "Cancel night"
  </button>
  if @is_editing {
    <TermsDialog night={night} on.close={@is_editing = false}/>
  }
}

view TermsDialog(night: ShownNight, on.close) {
  var draft = Draft.of(night.terms)

  <dialog.Dialog aria-label="Change hours" class="roomy" on.close={on.close()}>
    <form
      edits={edit @draft}
      key={night.date}
      on.submit={
        await Server.nights.change(night.date, form)
        await on.close()
      }
    >
      <h2>"Hours for {short_date(night.date)}"</h2>
      <div class="fields">
        <Field label="Starts" type="time" value={edit @draft.starts} required/>
        <Field label="Ends" type="time" value={edit @draft.ends} required/>
        <label>
          "Guarantee" <select value={edit @draft.guarantee}><GuaranteeOptions/></select>
        </label>
      </div>
      <footer>
        <button type="button" on.click={on.close()}>"Cancel"</button>
        <button class="primary">"Save"</button>
      </footer>
    </form>
  </dialog.Dialog>
}

pub view AddToCrew(date: Date, crew_ids: [Text]) {
  live sorters = Server.crews.sorters()
  live others = (@sorters else []).filter(sorter => not crew_ids.has(sorter.id))

  if not @others.is_empty() {
    <menus.Menu>
      view label() { <Icon name={icons.user_plus}/> "Add to the crew" }
      for sorter in @others {
        <menus.MenuItem on.click={await Server.crews.add(date, sorter.id)}>
          {sorter.name}
        </menus.MenuItem>
      }
    </menus.Menu>
  }
}
