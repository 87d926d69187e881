// What goes around the screens.
import avatar { Avatar }
import icons { Icon }
import router
import widgets/dialog
import widgets/toasts
import ../../src/account
import ../../src/roles { Role }
import ./sign_in { SignInAgain }

// Goes around every screen, including those for signing in.
pub view Layout(children: view()) {
  <title>"Enough Skippers to Publish"</title>
  if Server.session_ended { <SignInAgain/> }

  // An invisible screen keeps its typing and its scroll position.
  <div class.signed-out={Server.session_ended}>children()</div>

  // The last title wins, and the screen's may be private.
  if Server.session_ended { <title>"Sign in again"</title> }
}

// Goes around the screens that a visitor can open.
pub view VisitorLayout(children: view()) in Layout { <Doorway>children()</Doorway> }

pub view Doorway(children: view()) {
  <div class="doorway">
    <p class="wordmark"><Icon name={icons.ship}/>"Enough Skippers to Publish"</p>
    <main class="card stack">children()</main>
  </div>
}

// Goes around the screens that need an account.
pub view Shell(children: view()) in Layout {
  live me = await Server.account.me()

  task live { await Server.follow_changes() }

  <div class="shell side">
    <header class="dark">
      <a class="brand" href="/"><Icon name={icons.ship}/>"Enough Skippers"</a>
      <nav>
        <NavLink section="areas" href="/"><Icon name={icons.map}/>"Areas"</NavLink>
        <NavLink section="ask" href="/ask"><Icon name={icons.phone}/>"Who to ask"</NavLink>
        <NavLink section="owners" href="/owners"><Icon name={icons.contact}/>"Owners"</NavLink>
        <NavLink section="boats" href="/boats"><Icon name={icons.sailboat}/>"Boats"</NavLink>
        if @me.role is :lead {
          <NavLink section="releases" href="/releases"><Icon name={icons.send}/>"Releases"</NavLink>
          <NavLink section="activity" href="/activity">
            <Icon name={icons.scroll_text}/>"Activity"
          </NavLink>
          <NavLink section="limits" href="/limits"><Icon name={icons.scale}/>"Limits"</NavLink>
          <NavLink section="team" href="/team"><Icon name={icons.users}/>"Team"</NavLink>
        }
      </nav>
      <div class="row account">
        <a href="/account" class="row" aria-label="Your account">
          <Avatar name={@me.name}/>
          <span class="wide-only">{@me.name}<small>{role_label(@me.role)}</small></span>
        </a>
        <button class="ghost icon end" aria-label="Sign out" on.click={Server.sign_out("/")}>
          <Icon name={icons.log_out}/>
        </button>
      </div>
    </header>
    <main class="flow">children()</main>
  </div>
  <dialog.ConfirmDialog/>
  <toasts.ToastList/>
}

view NavLink(section: Str, children: view(), ...a) {
  live is_current = (router.segments().first() else "areas") == section

  <a aria-current={if @is_current { "page" }} ...>
    children()
  </a>
}

pub table role_label(role: Role) -> Str {
  :liaison => "Port liaison"
  :lead    => "Study lead"
}

// An input and its label. If what's typed is refused, Stet puts the reason after the label, inside
// the div.
pub view Field(label: Str, ...input) {<div><label>{label} <input .../></label></div>}
