// The frames that go around the screens.
import avatar { Avatar }
import icons { Icon }
import router
import widgets/dialog
import widgets/toasts
import ../../src/account
import ../../src/review
import ./sign_in { SignInAgain }

// Goes around every screen, including the sign-in form.
pub view Layout(children: view()) {
  <title>"Sent Home Early"</title>
  if Server.session_ended { <SignInAgain/> }

  // An invisible screen keeps its typing and its scroll position.
  <div class.signed-out={Server.session_ended}>children()</div>
  <dialog.ConfirmDialog/>
  <toasts.ToastList/>

  // The last title wins, and the screen's may be private.
  if Server.session_ended { <title>"Sign in again"</title> }
}

// Goes around the screens that a visitor uses.
pub view Doorway(children: view()) in Layout { <main class="flow narrow">children()</main> }

// Goes around the screens that need an account.
pub view Shell(children: view()) in Layout {
  live me = await Server.account.me()

  task live { await Server.follow_changes() }

  <div class="shell">
    <header class="dark">
      <a class="brand" href="/" aria-label="Sent Home Early">
        <Icon name={icons.moon_star}/><span>"Sent Home Early"</span>
      </a>
      <nav>
        if @me.is_supervisor {
          <NavLink section="tonight"><Icon name={icons.moon}/>"Tonight"</NavLink>
          <NavLink section="schedule"><Icon name={icons.calendar_days}/>"Schedule"</NavLink>
          <NavLink section="sheets">
            <Icon name={icons.clipboard_check}/>"Sheets"<WaitingCount/>
          </NavLink>
          <NavLink section="hours"><Icon name={icons.clock}/>"Hours"</NavLink>
          <NavLink section="runs"><Icon name={icons.banknote}/>"Pay runs"</NavLink>
          <NavLink section="turns"><Icon name={icons.scale}/>"Turns"</NavLink>
          <NavLink section="people"><Icon name={icons.users}/>"People"</NavLink>
        } else {
          <NavLink section="shifts"><Icon name={icons.moon}/>"My shifts"</NavLink>
          <NavLink section="my-hours"><Icon name={icons.clock}/>"My hours"</NavLink>
        }
      </nav>
      <div class="row">
        <a href="/account" class="me" aria-label="Your account">
          <Avatar name={@me.name}/>
          <span class="wide-only">{@me.name}</span>
        </a>
        <button
          class="ghost icon"
          aria-label="Sign out"
          title="Sign out"
          on.click={Server.sign_out("/")}
        >
          <Icon name={icons.log_out}/>
        </button>
      </div>
    </header>
    <main class="flow">children()</main>
  </div>
}

view WaitingCount() {
  live waiting = Server.review.waiting_count()

  if @waiting is some(count) and count > 0 {
    <span class="count">"{count}"<span class="sr-only">" waiting"</span></span>
  }
}

view NavLink(section: Str, children: view()) {
  <a href="/{section}" aria-current={if router.segments().first() == section { "page" }}>
    children()
  </a>
}

// An input and its label. If what's typed is refused, Stet puts the reason after the label, inside
// the div.
pub view Field(label: Str, ...input) {<div><label>{label} <input .../></label></div>}
