// What the screens share.
import avatar { Avatar }
import icons { Icon }
import router
import widgets/dialog
import widgets/toasts
import ../../src/account
import ./sign_in { SignInAgain }

// Goes around every screen.
pub view Layout(children: view()) {
  <title>"After the Storm"</title>
  if Server.session_ended { <SignInAgain/> }

  // An invisible screen keeps its typing and its scroll position.
  <div class.signed-out={Server.session_ended}>children()</div>

  // The last title wins, and the screen's may be private.
  if Server.session_ended { <title>"Sign in again"</title> }
}

pub view VisitorLayout(children: view()) in Layout { <main class="flow narrow">children()</main> }

// Goes around the screens that need an account.
pub view Shell(children: view()) in Layout {
  live me = await Server.account.me()
  live section = router.segments().first() else ""

  // Reports and warnings appear as they come in.
  task live { await Server.follow_changes() }

  <div class="shell">
    <header>
      <a class="brand" href="/"><Icon name={icons.dam}/>"After the Storm"</a>
      if @me.is_engineer {
        <nav>
          <a href="/" aria-current={if @section is "" | "storms" { "page" }}>
            <Icon name={icons.cloud_rain}/>"Storms"
          </a>
          <a href="/dams" aria-current={if @section == "dams" { "page" }}>
            <Icon name={icons.list}/>"Dams"
          </a>
          <a href="/people" aria-current={if @section == "people" { "page" }}>
            <Icon name={icons.users}/>"People"
          </a>
          if @me.owns_dams {
            <a href="/your-dams" aria-current={if @section == "your-dams" { "page" }}>
              <Icon name={icons.clipboard_check}/>"Your dams"
            </a>
          }
        </nav>
      }
      <div class="row end">
        <a class="account-link" href="/account" aria-label="Your account">
          <Avatar name={@me.name}/>
          <span class="wide-only">{@me.name}</span>
        </a>
        <button class="ghost small" on.click={Server.sign_out("/")}>"Sign out"</button>
      </div>
    </header>
    <main class="flow">children()</main>
  </div>
  <dialog.ConfirmDialog/>
  <toasts.ToastList/>
}

// An input and its label. If what's typed is refused, Stet puts the reason after the label, inside
// the div.
pub view Field(label: Str, ...input) {<div><label>{label} <input .../></label></div>}
