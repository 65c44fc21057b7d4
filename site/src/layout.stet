// What the screens share.
import avatar { Avatar }
import calls { CallError }
import icons { Icon }
import router
import widgets/dialog
import widgets/toasts
import ../../src/account
import ./names { Name }
import ./session_watch { SessionWatch }
import ./sign_in { SignInAgain }

// Goes around every screen, including the sign-in form.
pub view Layout(children: view()) {
  <title>"Sweet Spot"</title>
  if session_watch.has_ended { <SignInAgain/> }

  // An invisible screen keeps its typing and its scroll position.
  <div class.signed-out={session_watch.has_ended}>children()</div>

  // The last title wins, and the screen's may be private.
  if session_watch.has_ended { <title>"Sign in again"</title> }
}

pub view NarrowLayout(children: view()) in Layout { <main class="flow narrow">children()</main> }

// Goes around the screens that need an account.
pub view Shell(children: view()) in Layout {
  live name = await Server.account.my_name()
  live is_teacher = await Server.account.is_teacher()
  live section = router.segments().first() else ""

  task live { await Server.follow_changes() }

  <div class="shell">
    <header>
      <a class="brand" href="/"><Icon name={icons.target}/>"Sweet Spot"</a>
      <nav>
        <a href="/" aria-current={if @section is not ("people" | "account") { "page" }}>
          <Icon name={icons.school}/>"Classes"
        </a>
        if @is_teacher {
          <a href="/people" aria-current={if @section == "people" { "page" }}>
            <Icon name={icons.users}/>"People"
          </a>
        }
        <a href="/account" aria-current={if @section == "account" { "page" }}>
          <Icon name={icons.key_round}/>"Account"
        </a>
      </nav>
      <div class="row">
        <Avatar name={@name}/>
        <span class="wide-only"><Name name={@name}/></span>
        <button class="ghost" on.click={Server.sign_out("/")}>"Sign out"</button>
      </div>
    </header>
    <main class="flow page">children()</main>
  </div>
  <SessionWatch/>
  <dialog.ConfirmDialog/>
  <toasts.ToastList/>
}

// An input and its label. If what's typed is refused, Stet puts the reason after the label, inside
// the div.
pub view Field(label: Str, ...input) {<div><label>{label} <input .../></label></div>}

pub view LongField(label: Str, ...textarea) {
  <div><label>{label} <textarea ...></textarea></label></div>
}

// The children are the label of the button that sends the form.
pub view FormButtons(on.cancel, children: view()) {
  <footer>
    <button type="button" on.click={on.cancel()}>"Cancel"</button>
    <button class="primary">children()</button>
  </footer>
}

// Stands in for a part of a screen whose query is on its way, or was refused.
pub view Loading(failure: CallError?) {
  if failure is some(error) {
    <p class="alert danger">{error.message}</p>
  } else {
    <div class="skeleton" style.height="8rem" aria-busy="true"></div>
  }
}
