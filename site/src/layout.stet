// What the screens share.
import avatar { Avatar }
import form_state
import icons { Icon }
import router
import widgets/dialog
import widgets/toasts
import ../../src/account
import ./sign_in { SignInAgain }

// Goes around every screen.
pub view Layout(children: view()) {
  <title>"Two Photographers, One Roll"</title>
  if Server.session_ended { <SignInAgain/> }

  // An invisible screen keeps its typing and its scroll position.
  <div class.signed-out={Server.session_ended}>children()</div>

  // The last title wins, and the screen's may be private.
  if Server.session_ended { <title>"Sign in again"</title> }
}

// Goes around the screens that need an account.
pub view Shell(children: view()) in Layout {
  live name = await Server.account.my_name()
  live is_staff = await Server.account.is_staff()
  live section = Text(router.segments().first() else "")

  // Shows what a partner or the lab has done meanwhile.
  task live { await Server.follow_changes() }

  <div class="shell">
    <header>
      <Brand/>
      <nav>
        <a href="/" aria-current={if @section is "" | "rolls" { "page" }}>
          <Icon name={icons.film}/>"Rolls"
        </a>
        <a href="/kit" aria-current={if @section == "kit" { "page" }}>
          <Icon name={icons.camera}/>"Kit"
        </a>
        if @is_staff {
          <a href="/lab" aria-current={if @section == "lab" { "page" }}>
            <Icon name={icons.flask_conical}/>"Lab desk"
          </a>
          <a href="/people" aria-current={if @section == "people" { "page" }}>
            <Icon name={icons.users}/>"People"
          </a>
        }
      </nav>
      <div class="row">
        <a class="account-link" href="/account" aria-label="Your account"><Avatar name={@name}/></a>
        <button class="ghost small" on.click={Server.sign_out("/")}>"Sign out"</button>
      </div>
    </header>
    <main class="flow">children()</main>
  </div>
  <dialog.ConfirmDialog/>
  <toasts.ToastList/>
}

// Goes around a lone form or message that needs no account.
pub view Notice(children: view()) {
  <main class="flow narrow">
    <Brand/>
    children()
  </main>
}

pub view Brand() {
  <a class="brand" href="/">
    <svg viewBox="0 0 32 20" width="32" height="20" aria-hidden="true">
      <circle class="first" cx="10" cy="10" r="10"/>
      <circle class="second" cx="22" cy="10" r="10"/>
    </svg>
    <span><span class="wide-only">"Two Photographers, "</span>"One Roll"</span>
  </a>
}

// An input and its label. If what's typed is refused, Stet puts the reason after the label, inside
// the div.
pub view Field(label: Str, ...input) {<div><label>{label} <input .../></label></div>}

// The id of the form in a `Modal`. Only one is open at a time.
pub const modal_form = "modal-form"

// A dialog that asks first if Escape or a click outside would lose what's been typed in its form.
pub view Modal(on.close, children: view(), ...dialog) {
  live has_typing = form_state.is_dirty(modal_form)

  action close() {
    skip if running

    if @has_typing {
      is_sure = await dialog.confirm(
        "Discard what you typed?",
        accept: "Discard it",
        decline: "Keep editing",
        is_destructive: true,
      )
      if not is_sure { return }
    }

    await on.close()
  }

  <dialog.Dialog on.close={close()} ...>children()</dialog.Dialog>
}

pub view DialogButtons(accept: Str, on.cancel) {
  <footer>
    <button class="primary">{accept}</button>
    <button type="button" on.click={on.cancel()}>"Cancel"</button>
  </footer>
}
