// The frames that go around the screens.
import avatar { Avatar }
import icons { Icon }
import router
import widgets/dialog
import widgets/toasts
import ../../src/account
import ../../src/pairs
import ./sign_in { SignInAgain }

// Goes around every screen.
pub view Layout(children: view()) {
  <title>"Which Sherds Belong Together"</title>
  if Server.session_ended { <SignInAgain/> }

  // An invisible screen keeps its typing and its scroll position.
  <div class.signed-out={Server.session_ended}>children()</div>
  <toasts.ToastList/>
  <dialog.ConfirmDialog/>

  // The last title wins, and the screen's may be private.
  if Server.session_ended { <title>"Sign in again"</title> }
}

// Goes around the screens that a visitor can open.
pub view Doorway(children: view()) in Layout { <main class="flow narrow">children()</main> }

// Goes around the screens that need an account.
pub view Shell(children: view()) in Layout {
  live me = await Server.account.me()

  // Shows what the rest of the team has done meanwhile.
  task live { await Server.follow_changes() }

  <div class="shell">
    <header>
      <a class="brand" href="/"><Icon name={icons.amphora}/>"Sherds Together"</a>
      <nav>
        if @me.may.has(:look) {
          <a href="/" aria-current={current("")}><Icon name={icons.shapes}/>"Bench"</a>
          <a href="/next" aria-current={current("next")}>
            <Icon name={icons.lightbulb}/>"Try next"
          </a>
          <a href="/trials" aria-current={current("trials")}>
            <Icon name={icons.history}/>"Trials"
          </a>
          <DisputesLink/>
          <a href="/sherds" aria-current={current("sherds")}><Icon name={icons.list}/>"Sherds"</a>
          <a href="/vessels" aria-current={current("vessels")}>
            <Icon name={icons.amphora}/>"Vessels"
          </a>
        }
        if @me.manages_people {
          <a href="/people" aria-current={current("people")}><Icon name={icons.users}/>"People"</a>
        }
      </nav>
      <div class="row">
        if @me.may.has(:report) {
          <a class="button" href="/report"><Icon name={icons.plus}/>"Report a fit"</a>
        }
        <a class="account-link" href="/account" aria-label="Your account">
          <Avatar name={@me.name}/>
        </a>
      </div>
    </header>
    <main class="flow">children()</main>
  </div>
}

view DisputesLink() {
  live count = Server.pairs.dispute_count()

  <a href="/disputes" aria-current={current("disputes")}>
    <Icon name={icons.scale}/>
    "Disputes"
    if @count is some(waiting) and waiting > 0 {
      <span class="badge dispute-count is-disputed">"{waiting}"</span>
    }
  </a>
}

fn current(section: Str) -> Literal? {
  if (router.segments().first() else "") == section { "page" } else { none }
}

// An input and its label. If what's typed is refused, Stet puts the reason after the label, inside
// the div.
pub view Field(label: Str, ...input) {<div><label>{label} <input .../></label></div>}
