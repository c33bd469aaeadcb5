// A night's crew: those who are at work, in turn, and those who have gone.
import avatar { Avatar }
import calls
import icons { Icon }
import locale
import time { Date }
import widgets/dialog
import widgets/menus
import ../../share/minutes
import ../../src/crews
import ../../src/exits { ShownExit }
import ../../src/floor { AtWork, Board, Gone }
import ./night_parts { short_date }
import ./pay_parts { ExitBadge, StageBadge }
import ./planner { Plan }

pub view Line(board: Board, edit plan: Plan) {
  live volunteer_count = board.at_work.count(row => row.sorter.is_volunteer())
  live leaving_ids = @plan.leavers(board).map(sorter => sorter.id)

  for is_volunteer in [true, false] {
    rows = board.at_work.filter(row => row.sorter.is_volunteer() == is_volunteer)
    if rows.is_empty() and not is_volunteer { continue }
    <section class={if is_volunteer { "volunteers" } else { "others" }}>
      if is_volunteer {
        <h2>"Volunteers" <small>"Longest wait first"</small></h2>
        if @volunteer_count == 0 { <p class="muted">"No volunteers are waiting."</p> }
      } else {
        <h2>"Would rather stay" <small>"Longest since being sent home first"</small></h2>
      }
      <ol class="list">
        for row in rows key row.sorter.id {
          <LineRow
            board={board}
            row={row}
            is_leaving={@leaving_ids.has(row.sorter.id)}
            plan={edit @plan}
          />
        }
      </ol>
    </section>
  }
}

view LineRow(board: Board, row: AtWork, is_leaving: Bool, edit plan: Plan) {
  live sorter = row.sorter
  live way = @plan.way_for(@sorter)

  <li
    class.released={is_leaving and @way is :release}
    class.sent-home={is_leaving and @way is :send_home}
  >
    <input
      type="checkbox"
      aria-label="Let {@sorter.name} go"
      checked={is_leaving}
      on.change={@plan.set_leaving(board, @sorter.id, checked)}
    />
    <span class="position"></span>
    <Avatar name={@sorter.name}/>
    <div><strong>{@sorter.name}</strong><small>{last_turn_text(row)}</small></div>
    if is_leaving {
      match @way {
        :release => <span class="badge released">"Release"</span>
        :send_home => <span class="badge sent_home">"Send home"</span>
      }
    }
    <menus.Menu class="ghost icon" aria-label="More for {@sorter.name}">
      view label() { <Icon name={icons.ellipsis}/> }
      <menus.MenuLink href="/sheets/{board.night.date}/{@sorter.id}">"History"</menus.MenuLink>
      if not board.night.is_fixed {
        <menus.MenuItem on.click={await Server.crews.remove(board.night.date, @sorter.id)}>
          "Take off the crew"
        </menus.MenuItem>
      } else if board.night.phase is not :upcoming {
        <menus.MenuItem
          on.click={await ask_and_mark_absent(board.night.date, @sorter.id, @sorter.name)}
        >
          "Mark absent"
        </menus.MenuItem>
      }
    </menus.Menu>
  </li>
}

fn ask_and_mark_absent(date: Date, take sorter_id: Text, name: Str) {
  is_sure = await dialog.confirm(
    "Mark {name} absent on {short_date(date)}?",
    detail: "That shift will pay nothing. They can't hand in a sheet for it unless this is undone.",
    accept: "Mark them absent",
    is_destructive: true,
  )

  if is_sure { await Server.exits.mark_absent(date, sorter_id) }
}

fn last_turn_text(row: AtWork) -> Text {
  what = if row.sorter.is_volunteer() { "released" } else { "sent home" }
  date = row.last_turn_on else return "Never {what}"
  "Last {what} {locale.date(date, :month_and_day)}"
}

pub view GoneList(date: Date, gone: [Gone], heading: Str) {
  <section class="gone">
    <h2>{heading}</h2>
    <ul class="list">
      for row in gone { <GoneRow date={date} row={row}/> }
    </ul>
  </section>
}

view GoneRow(date: Date, row: Gone) {
  <li>
    <Avatar name={row.name}/>
    <div>
      <a href="/sheets/{date}/{row.id}"><strong>{row.name}</strong></a>
      if row.pay is some(pay) {
        <small>"{minutes.text(pay.paid())} for {minutes.text(pay.worked)} worked"</small>
      }
    </div>
    <span class="row marks">
      if row.exit is some(exit) {
        <ExitBadge exit={exit}/>
        if row.may_undo { <UndoButton date={date} row={row} exit={exit}/> }
      } else if row.stage is :due {
        <button
          class="ghost small"
          aria-label="Mark {row.name} absent"
          on.click={await ask_and_mark_absent(date, row.id, row.name)}
        >
          "Mark absent"
        </button>
      }
      if shows_stage(row) { <StageBadge stage={row.stage}/> }
    </span>
  </li>
}

fn shows_stage(row: Gone) -> Bool {
  match row.stage {
    :absent => false          // Its exit's badge says that already.
    :due => not row.may_undo  // They may yet come back, so it's too soon to say "Not handed in".
    else => true
  }
}

view UndoButton(date: Date, row: Gone, exit: ShownExit) {
  live decision = calls.deciding_on(exit)

  <button
    class="ghost small"
    aria-label="Undo for {row.name}"
    on.click={await Server.exits.undo(date, row.id, @decision.seen)}
  >
    "Undo"
  </button>
}
