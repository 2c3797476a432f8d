// One pair's whole record, and the list of those that are waiting for the lead.
import calls { Seen }
import icons { Icon }
import widgets/dialog
import widgets/toasts
import ../../share/fit { Pair, Verdict }
import ../../share/sherd { Note, SherdNumber }
import ../../src/account
import ../../src/pairs { Docket, History }
import ./layout { Shell }
import ./moving_rows
import ./pair_history { Standing, Timeline, ruled }
import ./parts { PairLink, SherdCard }

data Choice { verdict: Verdict, reason: Note }

view PairScreen(first: SherdNumber, second: SherdNumber) at "/pairs/{first}/{second}" in Shell {
  live history = await Server.pairs.history(first, second)
  live me = await Server.account.me()
  live pair = @history.docket.pair
  live decision = calls.deciding_on(@history.docket)

  <title>"Sherds {@pair.title()}"</title>
  <header>
    <h1>"Sherds {@pair.title()}"</h1>
    if @me.may.has(:withdraw_ruling) { <WithdrawRulingButton history={@history}/> }
    <a class="button" href="/report?first={@pair.low}&second={@pair.high}">"Report on this pair"</a>
  </header>
  <Case
    history={@history}
    may_rule={@me.may.has(:rule)}
    on.rule={await Server.pairs.rule(@decision.seen, value.verdict, value.reason)}
  />
}

view DisputesScreen() at "/disputes" in Shell {
  live cases = await Server.pairs.disputes()
  live me = await Server.account.me()
  live guard = moving_rows.guard(() => :disputes(@cases))

  fn rule(docket: Docket, choice: Choice) {
    await @guard.press(:dispute(docket), () => {
      // allow(unchecked-edit): the guard has stopped them if any record changed, even this one.
      await Server.pairs.rule(Seen.of(docket), choice.verdict, choice.reason)
    })
  }

  <title>"Disputes"</title>
  <header>
    <hgroup>
      <h1>"Disputes"</h1>
      <p>"Joins that were reported both ways, and rulings that have been contradicted since."</p>
    </hgroup>
  </header>
  if @cases.is_empty() {
    <div class="empty"><Icon name={icons.scale}/><p>"Nothing is waiting for a ruling."</p></div>
  }
  for history in @cases key history.docket.pair {
    <section on.pointermove={@guard.point_at(:dispute(history.docket))}>
      <h2><PairLink pair={history.docket.pair}/></h2>
      <Case
        history={history}
        may_rule={@me.may.has(:rule)}
        on.rule={await rule(history.docket, value)}
      />
    </section>
  }
}

view Case(history: History, may_rule: Bool, on.rule: Choice) {
  <div class="columns case">
    <div class="stack">
      <SherdCard sherd={history.low}/>
      <SherdCard sherd={history.high}/>
      <Standing history={history}/>
    </div>
    <div class="stack">
      <Timeline history={history}/>
      if may_rule and not history.reports.is_empty() {
        <RulingForm pair={history.docket.pair} on.rule={await on.rule(value)}/>
      }
    </div>
  </div>
}

view RulingForm(pair: Pair, on.rule: Choice) {
  <form
    class="card"
    aria-label="Rule on {pair.title()}"
    on.submit={
      title = pair.title()
      await on.rule(form)
      form.reset()
      toasts.show("Your ruling on {title} has been saved.", kind: :success)
    }
  >
    // In a textarea, Enter can't press the first button and rule by accident.
    <div>
      <label>"Reason for your ruling (optional)" <textarea name="reason"></textarea></label>
    </div>
    <footer>
      <button name="verdict" value="joins"><Icon name={icons.link}/>"Rule that they join"</button>
      <button name="verdict" value="no_join"><Icon name={icons.ban}/>"Rule that they don't"</button>
    </footer>
  </form>
}

// This view stays while no ruling is in force, so that it notices every change to the record.
view WithdrawRulingButton(history: History) {
  live decision = calls.deciding_on(history.docket)
  live title = history.docket.pair.title()
  var is_asking = false

  if history.in_force is not none {
    <button on.click={@is_asking = true}>"Withdraw the ruling"</button>
  }
  if @is_asking {
    <dialog.Dialog aria-label="Withdraw the ruling on {@title}" on.close={@is_asking = false}>
      <form
        on.submit={
          await Server.pairs.withdraw_ruling(@decision.seen, form)
          form.reset()
          @is_asking = false
          toasts.show("The ruling on {@title} has been withdrawn.", kind: :success)
        }
      >
        <h2>"Withdraw the ruling on {@title}"</h2>
        if history.in_force is some(position) {
          ruling = history.rulings[position]
          <p class="in-force"><strong>{ruled(ruling.verdict)}</strong> " · {ruling.lead}"</p>
        }
        <p>"The ruling will decide nothing, but stays on record, struck out."</p>
        <div><label>"Reason" <textarea name="reason"></textarea></label></div>
        <footer>
          <button type="button" on.click={@is_asking = false}>"Cancel"</button>
          <button class="primary">"Withdraw it"</button>
        </footer>
      </form>
    </dialog.Dialog>
  }
}
