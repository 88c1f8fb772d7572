// The frames that go around the screens.
import avatar { Avatar }
import icons { Icon }
import router
import widgets/dialog
import widgets/toasts
import ../../src/account
import ./sign_in { SignInAgain }

// Goes around every screen.
pub view Layout(children: view()) {
  <title>"Which Fix to Try First"</title>
  if Server.session_ended { <SignInAgain/> }

  // An invisible screen keeps its typing and its scroll position.
  <div class.signed-out={Server.session_ended}>children()</div>

  // The last title wins, and the screen's may be private.
  if Server.session_ended { <title>"Sign in again"</title> }
}

// Goes around the screens that need no account.
pub view Doorway(children: view()) in Layout { <Welcome>children()</Welcome> }

pub view Welcome(children: view()) {
  <div class="doorway">
    <aside>
      <Icon name={icons.wrench}/>
      <strong>"Which Fix to Try First"</strong>
      <p>
        "The line is down. See which of your colleagues' fixes is the best bet, and what to make safe before you start."
      </p>
    </aside>
    <main class="stack">children()</main>
  </div>
}

// Goes around the screens that need an account.
pub view Shell(children: view()) in Layout {
  live name = await Server.account.my_name()
  live is_lead = await Server.account.is_lead()
  live section = router.segments().first() else ""

  // Several people work on one breakdown, and each has to see what the others have done.
  task live { await Server.follow_changes() }

  <div class="shell">
    <header>
      <a class="brand" href="/"><Icon name={icons.wrench}/>"Which Fix First"</a>
      <nav>
        <a href="/" aria-current={if @section is "" | "faults" | "breakdowns" { "page" }}>
          <Icon name={icons.factory}/>
          "Board"
        </a>
        <a href="/history" aria-current={if @section == "history" { "page" }}>
          <Icon name={icons.history}/>
          "History"
        </a>
        <a href="/preparations" aria-current={if @section == "preparations" { "page" }}>
          <Icon name={icons.shield_check}/>
          "Preparations"
        </a>
        if @is_lead {
          <a href="/people" aria-current={if @section == "people" { "page" }}>
            <Icon name={icons.users}/>
            "People"
          </a>
        }
      </nav>
      <div class="row">
        <a class="button ghost" href="/account" aria-label="Your account">
          <Avatar name={@name}/>
          <span class="wide-only">{@name}</span>
        </a>
        <button class="ghost" on.click={Server.sign_out("/")}>"Sign out"</button>
      </div>
    </header>
    <main class="flow">children()</main>
  </div>
  <dialog.ConfirmDialog/>
  <toasts.ToastList/>
}

// An input and its label. If what's typed is refused, Stet puts the reason after the label, inside
// the div.
pub view Field(label: Str, ...input) {<div><label>{label} <input .../></label></div>}
