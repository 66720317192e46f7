// What the screens share.
import avatar { Avatar }
import icons { Icon }
import widgets/dialog
import ../../src/account
import ./sign_in { SignInAgain }

// Goes around every screen.
pub view Layout(children: view()) {
  <title>"Two Photographers, One Roll"</title>
  if Server.session_ended { <SignInAgain/> }

  // An invisible screen keeps its typing and its scroll position.
  <div class.signed-out={Server.session_ended}>
    <main class="flow narrow">children()</main>
  </div>

  // The last title wins, and the screen's may be private.
  if Server.session_ended { <title>"Sign in again"</title> }
}

// Goes around the screens that need an account.
pub view Shell(children: view()) in Layout {
  live name = await Server.account.my_name()

  task live { await Server.follow_changes() }

  <div class="row">
    <a href="/account" aria-label="Your account"><Avatar name={@name}/></a>
    <button class="ghost" on.click={Server.sign_out("/")}>
      <Icon name={icons.log_out}/>"Sign out"
    </button>
  </div>
  children()
  <dialog.ConfirmDialog/>
}

// An input and its label. If what's typed is refused, Stet puts the reason after the label, inside
// the div.
pub view Field(label: Str, ...input) {<div><label>{label} <input .../></label></div>}

pub view DialogButtons(accept: Str, on.cancel) {
  <footer>
    <button class="primary">{accept}</button>
    <button type="button" on.click={on.cancel()}>"Cancel"</button>
  </footer>
}
