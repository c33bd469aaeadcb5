// One night, for its supervisor.
import avatar { Avatar }
import icons { Icon }
import locale
import time { Date }
import ../../src/floor { Board }
import ../../src/crews
import ./layout { Shell }
import ./night_controls { AddToCrew, NightButtons }
import ./night_parts { PhaseBadge, guarantee_text, hours_text }

view TonightScreen() at "/tonight" in Shell {
  live found = await Server.floor.tonight()

  <title>"Tonight"</title>
  if @found is some(board) {
    <NightBoard key={board.night.date} board={board}/>
  } else {
    <h1>"Tonight"</h1>
    <div class="empty">
      <Icon name={icons.moon_star}/>
      <p>"No night is coming up. Invite your sorters, and then plan their nights."</p>
      <div class="row">
        <a class="button" href="/people">"Invite sorters"</a>
        <a class="button primary" href="/schedule">"Go to the schedule"</a>
      </div>
    </div>
  }
}

view NightScreen(date: Date) at "/schedule/{date}" in Shell {
  live board = await Server.floor.night(date)

  <title>{locale.date(date, :full)}</title>
  <NightBoard board={@board}/>
}

view NightBoard(board: Board) {
  live night = board.night

  <header>
    <hgroup>
      <h1>{locale.date(@night.date, :full)}</h1>
      <p>
        <PhaseBadge phase={@night.phase}/>
        " {hours_text(@night.terms)} · {guarantee_text(@night.terms)}"
      </p>
    </hgroup>
    if @night.phase is :upcoming { <NightButtons night={@night}/> }
  </header>
  <ul class="list">
    for row in board.at_work key row.sorter.id {
      member = row.sorter
      <li>
        <Avatar name={member.name}/>
        <div>{member.name}</div>
        if @night.phase is :upcoming {
          <button
            aria-label="Take {member.name} off the crew"
            on.click={await Server.crews.remove(@night.date, member.id)}
          >
            "Take off the crew"
          </button>
        }
      </li>
    }
  </ul>
  <AddToCrew
    date={@night.date}
    crew_ids={board.at_work.map(row => row.sorter.id) + board.gone.map(row => row.id)}
  />
}
