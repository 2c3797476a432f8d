// What someone sees in place of a screen that they can't open.
import calls { CallError }
import icons { Icon }
import ./sign_in { SignInForm }

pub view Welcome() {
  <main class="welcome">
    <div class="stack">
      <h1>"Which sherds belong together?"</h1>
      <p class="muted">
        "Report your trial fits, and watch the vessels take shape. See which join to try next, and which fragile edges to leave alone."
      </p>
    </div>
    <SignInForm/>
  </main>
}

pub view Refusal(error: CallError) {
  // Someone who is waiting to be let in gets their screen as soon as they have been.
  task live { await Server.follow_changes() }

  <main class="refusal stack">
    <Icon name={icons.amphora}/>
    <h1>{error.message}</h1>
    <p class="row">
      <a class="button" href="/">"Go to the first screen"</a>
      <a class="button ghost" href="/account">"Your account"</a>
    </p>
  </main>
}
