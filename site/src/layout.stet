// What goes around the screens.
import avatar { Avatar }
import icons { Icon }
import router
import widgets/dialog
import widgets/toasts
import ../../src/account
import ../../src/roles { Role }
import ./sign_in { SignInAgain }

// Goes around every screen, including those for signing in.
pub view Layout(children: view()) {
  <title>"Enough Skippers to Publish"</title>
  if Server.session_ended { <SignInAgain/> }

  // An invisible screen keeps its typing and its scroll position.
  <div class.signed-out={Server.session_ended}>children()</div>

  // The last title wins, and the screen's may be private.
  if Server.session_ended { <title>"Sign in again"</title> }
}

// Goes around the screens that a visitor can open.
pub view Doorway(children: view()) in Layout {
  <main class="flow narrow doorway">
    <p class="wordmark"><Icon name={icons.ship}/>"Enough Skippers to Publish"</p>
    children()
  </main>
}

// Goes around the screens that need an account.
pub view Shell(children: view()) in Layout {
  live me = await Server.account.me()

  task live { await Server.follow_changes() }

  <div class="shell side">
    <header class="dark">
      <a class="brand" href="/"><Icon name={icons.ship}/>"Enough Skippers"</a>
      <nav>
        <a href="/" aria-current={if is_in("areas") { "page" }}>
          <Icon name={icons.map}/>"Areas"
        </a>
        if @me.role is :lead {
          <a href="/team" aria-current={if is_in("team") { "page" }}>
            <Icon name={icons.users}/>"Team"
          </a>
        }
      </nav>
      <div class="row account">
        <a href="/account" class="row" aria-label="Your account">
          <Avatar name={@me.name}/>
          <span class="wide-only">{@me.name}<small>{role_label(@me.role)}</small></span>
        </a>
        <button class="ghost icon end" aria-label="Sign out" on.click={Server.sign_out("/")}>
          <Icon name={icons.log_out}/>
        </button>
      </div>
    </header>
    <main class="flow">children()</main>
  </div>
  <dialog.ConfirmDialog/>
  <toasts.ToastList/>
}

fn is_in(section: Str) -> Bool { (router.segments().first() else "areas") == section }

pub table role_label(role: Role) -> Str {
  :liaison => "Port liaison"
  :lead    => "Study lead"
}

// An input and its label. If what's typed is refused, Stet puts the reason after the label, inside
// the div.
pub view Field(label: Str, ...input) {<div><label>{label} <input .../></label></div>}
