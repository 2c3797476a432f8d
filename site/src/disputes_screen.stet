// The pairs that are waiting for the lead's ruling.
import calls { Seen }
import icons { Icon }
import ../../src/account
import ../../src/pairs { Docket }
import ./layout { Shell }
import ./moving_rows
import ./pair_case { Case, Choice }
import ./parts { PairLink }

view DisputesScreen() at "/disputes" in Shell {
  live cases = await Server.pairs.disputes()
  live me = await Server.account.me()
  live guard = moving_rows.guard(() => :disputes(@cases))

  fn rule(docket: Docket, choice: Choice) {
    await @guard.press(:dispute(docket), () => {
      // allow(unchecked-edit): the guard has stopped them if any record changed, even this one.
      await Server.pairs.rule(Seen.of(docket), choice.verdict, choice.reason)
    })
  }

  <title>"Disputes"</title>
  <header>
    <hgroup>
      <h1>"Disputes"</h1>
      <p>"Joins that were reported both ways, and rulings that have been contradicted since."</p>
    </hgroup>
  </header>
  if @cases.is_empty() {
    <div class="empty"><Icon name={icons.scale}/><p>"Nothing is waiting for a ruling."</p></div>
  }
  for history in @cases key history.docket.pair {
    <section on.pointermove={@guard.point_at(:dispute(history.docket))}>
      <h2><PairLink pair={history.docket.pair}/></h2>
      <Case
        history={history}
        may_rule={@me.may.has(:rule)}
        on.rule={await rule(history.docket, value)}
      />
    </section>
  }
}
