// What the screens share.
import avatar { Avatar }
import drafts
import icons { Icon }
import router
import widgets/dialog
import widgets/toasts
import ../../src/account
import ../../src/rounds
import ./sign_in { SignInAgain }

pub const app_name = "Missed If It Were Gone"

// Goes around every screen, including the sign-in form.
pub view Layout(children: view()) {
  <title>{app_name}</title>
  if Server.session_ended { <SignInAgain/> }

  // An invisible screen keeps its typing and its scroll position.
  <div class.signed-out={Server.session_ended}>
    children()
    <dialog.ConfirmDialog/>
    <toasts.ToastList/>
  </div>

  // The last title wins, and the screen's may be private.
  if Server.session_ended { <title>"Sign in again"</title> }
}

// Goes around the screens that need no account.
pub view Doorstep(children: view()) in Layout { <main class="flow narrow">children()</main> }

// Goes around the screens that need an account.
pub view Shell(children: view()) in Layout {
  live name = await Server.account.my_name()
  live is_on_team = await Server.account.is_on_team()
  live is_lead = await Server.account.is_lead()
  live round = await Server.rounds.current()

  task live { await Server.follow_changes() }

  <div class="shell side">
    <header>
      <a class="brand" href="/"><Icon name={icons.puzzle}/>{app_name}</a>
      <div class="wide-only"><CurrentRound name={@round.name}/></div>
      <nav aria-label="Main">
        <NavLink to="/"><Icon name={icons.list_checks}/>"Answers"</NavLink>
        <NavLink to="/decisions"><Icon name={icons.signpost}/>"Decisions"</NavLink>
        if @is_lead {
          <NavLink to="/results"><Icon name={icons.chart_bar_stacked}/>"Results"</NavLink>
        }
        if @is_on_team {
          <NavLink to="/features"><Icon name={icons.layers}/>"Features"</NavLink>
          <NavLink to="/departments"><Icon name={icons.building}/>"Departments"</NavLink>
          <NavLink to="/people"><Icon name={icons.users}/>"People"</NavLink>
        }
      </nav>
      <div class="row account">
        <a href="/account" aria-label="Your account">
          <Avatar name={@name}/>
          <span class="wide-only">{@name}</span>
        </a>
        <button class="ghost icon" aria-label="Sign out" on.click={sign_out()}>
          <Icon name={icons.log_out}/>
        </button>
      </div>
    </header>
    <main class="flow">
      <div class="narrow-only"><CurrentRound name={@round.name}/></div>
      <drafts.UnsavedDrafts/>
      children()
    </main>
  </div>
}

// Nothing that was begun stays on the device. `erase_unsent_at_sign_out` would also erase it when a
// session merely ends.
fn sign_out() {
  for draft in copy drafts.all { drafts.discard(draft) }
  Server.sign_out("/")
}

view CurrentRound(name: Str) {
  <p class="current-round">"Current round: " <strong>{name}</strong></p>
}

// It's marked as current on the screens under its address too.
view NavLink(to: Href, children: view()) {
  live is_current = to.text() == "/{router.segments().first() else ""}"

  <a href={to} aria-current={if @is_current { "page" }}>
    children()
  </a>
}

// An input and its label. If what's typed is refused, Stet puts the reason after the label, inside
// the div.
pub view Field(label: Str, ...input) {<div><label>{label} <input .../></label></div>}
