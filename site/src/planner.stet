// Deciding who goes on a light night. The app suggests the first in line, and the supervisor may
// tick other people instead.
import icons { Icon }
import locale
import widgets/dialog
import widgets/toasts
import ../../share/line
import ../../share/line { Cost, Waiting }
import ../../share/minutes
import ../../src/exits { Pick }
import ../../src/floor { Board }

// A suggestion follows the line as people tick and untick.
pub type Choice = suggested(count: Size) | by_hand(ids: List<Text>)

pub data Plan { choice: Choice = :suggested(0), sends_volunteers_home: Bool = false }

fn crew_of(board: Board) -> List<Waiting> { board.at_work.map(row => row.sorter) }

pub fn Plan.leavers(self, board: Board) -> List<Waiting> {
  match @choice {
    :suggested(count) => line.suggest(crew_of(board), count)
    :by_hand(ids) => crew_of(board).filter(sorter => ids.has(sorter.id))
  }
}

pub fn Plan.way_for(self, sorter: Waiting) -> line.Way {
  if sorter.is_volunteer() and not @sends_volunteers_home { :release } else { :send_home }
}

pub fn Plan.set_leaving(edit self, board: Board, id: Str, is_leaving: Bool) {
  var ids = @leavers(board).map(sorter => sorter.id).filter(other => other != id)
  if is_leaving { ids.push(id) }
  @choice = :by_hand(ids)
}

// Those whose turn it is, but who have been left out.
fn Plan.passed_over(self, board: Board) -> List<Text> {
  leavers = @leavers(board)
  line.suggest(crew_of(board), leavers.size)
    .filter(sorter => not leavers.has(sorter))
    .map(sorter => sorter.name)
}

pub view Planner(board: Board, edit plan: Plan) {
  live leavers = @plan.leavers(board)
  live count = @leavers.size
  live released =
    @leavers.filter(sorter => @plan.way_for(sorter) is :release).map(sorter => sorter.name)
  live sent_home =
    @leavers.filter(sorter => @plan.way_for(sorter) is :send_home).map(sorter => sorter.name)
  live passed_over = @plan.passed_over(board)
  live cost = line.cost(
    @leavers.map(sorter => @plan.way_for(sorter)),
    board.minutes_in,
    board.night.length,
    board.night.terms.guarantee,
  )

  var typed: Size? = 0

  // The field follows the buttons and the ticks, but may be left blank on the way to a number.
  task follow_count {
    restart on @count

    if @count != (@typed else 0) { @typed = @count }
  }

  fn let_go() {
    // The picks are fixed before the question is asked, so the server is sent just what was agreed
    // to, and refuses it if someone has changed their mind meanwhile.
    picks = @leavers.map(sorter => Pick {
      sorter_id: sorter.id,
      way: @plan.way_for(sorter),
      was_volunteer: sorter.is_volunteer(),
    })

    (date, people) = (board.night.date, picks.size.with_noun("sorter", "sorters"))
    detail = summary(@released, @sent_home, @cost)
    if not await dialog.confirm("Let {people} go now?", detail: detail, accept: "Let them go") {
      return
    }

    await Server.exits.let_go(date, picks)
    @plan = Plan {}
    toasts.show("{people} let go. You can undo that for 10 minutes.", kind: :success)
  }

  <aside class="card stack planner" aria-label="Light night">
    <h2>"Light night?"</h2>
    <div class="stepper">
      <span>"How many can go"</span>
      <button
        class="icon"
        aria-label="One fewer"
        disabled={@count == 0}
        on.click={@plan.choice = :suggested(max(0, @count - 1))}
      >
        <Icon name={icons.minus}/>
      </button>
      <input
        aria-label="How many can go"
        inputmode="numeric"
        data-never-store=""
        value={edit @typed}
        on.input={@plan.choice = :suggested(min(@typed else 0, board.at_work.size))}
        on.change={@typed = @count}
      />
      <button
        class="icon"
        aria-label="One more"
        disabled={@count == board.at_work.size}
        on.click={@plan.choice = :suggested(@count + 1)}
      >
        <Icon name={icons.plus}/>
      </button>
    </div>
    if @count == 0 {
      <p class="muted">"Choose a number to see whose turn it is, and what it would cost."</p>
    } else {
      <dl class="who">
        if not @released.is_empty() {
          <div><dt class="badge released">"Release"</dt><dd>{locale.list(@released)}</dd></div>
        }
        if not @sent_home.is_empty() {
          <div><dt class="badge sent_home">"Send home"</dt><dd>{locale.list(@sent_home)}</dd></div>
        }
      </dl>
      if not @passed_over.is_empty() {
        <div class="alert warning" role="status">
          <p>
            "This passes over {locale.list(@passed_over)}. "
            <button class="link" on.click={@plan.choice = :suggested(@count)}>"Go by turn"</button>
          </p>
        </div>
      }
      <CostLines cost={@cost}/>
      if @leavers.any(sorter => sorter.is_volunteer()) {
        <label>
          <input type="checkbox" checked={edit @plan.sends_volunteers_home}/>
          "Send volunteers home too, with their guarantee"
        </label>
      }
      if board.night.phase is :under_way {
        <button class="primary" on.click={await let_go()}>"Let {@count} go now"</button>
      } else {
        <p>
          "That's if they go at {locale.time(board.night.terms.starts)}. You can let people go from then on."
        </p>
      }
    }
    <small class="muted">
      if board.minutes_in < board.night.terms.guarantee {
        "From {locale.time(board.guarantee_ends)}, sending someone home costs no guaranteed hours."
      } else {
        "The guarantee has been worked, so sending someone home costs no guaranteed hours."
      }
    </small>
  </aside>
}

view CostLines(cost: Cost) {
  <dl class="cost" aria-live="polite">
    <div class="main" class.costly={cost.pay.top_up > 0}>
      <dt>"Cost in guaranteed hours"<small>"Paid, but not worked"</small></dt>
      <dd>{minutes.text(cost.pay.top_up)}</dd>
    </div>
    <div>
      <dt>"Guarantee that volunteers give up"</dt><dd>{minutes.text(cost.pay.given_up)}</dd>
    </div>
    <div><dt>"Paid hours saved"</dt><dd>{minutes.text(cost.saved)}</dd></div>
  </dl>
}

fn summary(released: [Text], sent_home: [Text], cost: Cost) -> Text {
  var text = ""
  if not released.is_empty() {
    text += "{locale.list(released)} will be released, and paid for the minutes worked. "
  }

  if not sent_home.is_empty() {
    text += "{locale.list(sent_home)} will be sent home, with the guarantee. "
  }

  text + "That costs {minutes.text(cost.pay.top_up)} in guaranteed hours."
}
