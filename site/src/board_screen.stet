// One night, for its supervisor.
import icons { Icon }
import locale
import time { Date }
import ../../src/floor { Board, Gone }
import ../../share/minutes
import ./crew_lists { GoneList, Line }
import ./layout { Shell }
import ./night_controls { AddToCrew, NightButtons }
import ./night_parts { PhaseBadge, guarantee_text, hours_text, short_date }
import ./planner { Plan, Planner }

view TonightScreen() at "/tonight" in Shell {
  live found = await Server.floor.tonight()

  <title>"Tonight"</title>
  if @found is some(board) {
    <NightBoard key={board.night.date} board={board}/>
  } else {
    <h1>"Tonight"</h1>
    <div class="empty">
      <Icon name={icons.moon_star}/>
      <p>"No night is coming up. Invite your sorters, and then plan their nights."</p>
      <div class="row">
        <a class="button" href="/people">"Invite sorters"</a>
        <a class="button primary" href="/schedule">"Go to the schedule"</a>
      </div>
    </div>
  }
}

view NightScreen(date: Date) at "/schedule/{date}" in Shell {
  live board = await Server.floor.night(date)

  <title>{locale.date(date, :full)}</title>
  <NightBoard board={@board}/>
}

view NightBoard(board: Board) {
  live night = board.night
  live crew_ids = board.at_work.map(row => row.sorter.id) + board.gone.map(row => row.id)
  var plan = Plan {}

  <header>
    <hgroup>
      <h1>{locale.date(@night.date, :full)}</h1>
      <p>
        <PhaseBadge night={@night}/>
        " {hours_text(@night.terms)} · {guarantee_text(@night.terms)}"
      </p>
    </hgroup>
    if not @night.is_fixed { <NightButtons night={@night}/> }
  </header>
  if @night.phase is :upcoming { <Cutoff board={board}/> }
  if @night.phase is :over {
    <Outcome gone={board.gone}/>
    <GoneList date={@night.date} gone={board.gone} heading="The crew"/>
    <div><AddToCrew date={@night.date} crew_ids={@crew_ids}/></div>
    return
  }
  <Figures board={board}/>
  <div class="beside">
    <div class="side"><Planner board={board} plan={edit @plan}/></div>
    <div class="stack crew">
      <Line board={board} plan={edit @plan}/>
      if not board.gone.is_empty() {
        <GoneList date={@night.date} gone={board.gone} heading="Not at work"/>
      }
      <div><AddToCrew date={@night.date} crew_ids={@crew_ids}/></div>
    </div>
  </div>
}

view Cutoff(board: Board) {
  live when = "{locale.time(board.fixed_from.time)} on {short_date(board.fixed_from.date)}"

  <p class="muted cutoff">
    if board.night.is_fixed {
      "This night has been fixed since {@when}. It can't be changed or canceled, and nobody can be taken off its crew."
    } else {
      "This night can be changed until it's fixed, at {@when}."
    }
  </p>
}

fn guarantee_cost(gone: [Gone]) -> Text {
  minutes.text(gone.filter_map(row => row.pay).sum(pay => pay.top_up))
}

view Outcome(gone: [Gone]) {
  <dl class="stats">
    <div><dt>"Released"</dt><dd>"{gone.count(row => row.exit?.kind == :released)}"</dd></div>
    <div><dt>"Sent home"</dt><dd>"{gone.count(row => row.exit?.kind == :sent_home)}"</dd></div>
    <div><dt>"Guarantee cost"</dt><dd>{guarantee_cost(gone)}</dd></div>
    <div>
      <dt>"Sheets accepted"</dt>
      <dd>
        "{gone.count(row => row.stage.is_paid())} of {gone.count(row => row.stage.is_payable)}"
      </dd>
    </div>
  </dl>
}

view Figures(board: Board) {
  <dl class="stats">
    <div>
      <dt>
        if board.night.phase is :upcoming { "On the crew" } else { "At work" }
      </dt>
      <dd>"{board.at_work.size}"</dd>
    </div>
    <div>
      <dt>"Volunteers waiting"</dt>
      <dd>"{board.at_work.count(row => row.sorter.is_volunteer())}"</dd>
    </div>
    if board.night.phase is not :upcoming {
      <div><dt>"Into the night"</dt><dd>{minutes.text(board.minutes_in)}</dd></div>
      <div>
        <dt>"Guarantee cost so far"</dt>
        <dd>{guarantee_cost(board.gone)}</dd>
      </div>
    }
  </dl>
}
