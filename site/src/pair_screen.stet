// One pair's whole record, where a lead can rule on it or withdraw a ruling.
import calls
import widgets/toasts
import ../../share/sherd { SherdNumber }
import ../../src/account
import ../../src/pairs { History }
import ./layout { Shell }
import ./pair_case { Case }
import ./pair_history { ruled }
import ./parts { report_address }
import ./reason_button { ReasonButton }

view PairScreen(first: SherdNumber, second: SherdNumber) at "/pairs/{first}/{second}" in Shell {
  live history = await Server.pairs.history(first, second)
  live me = await Server.account.me()
  live pair = @history.docket.pair
  live decision = calls.deciding_on(@history.docket)

  <title>"Sherds {@pair.title()}"</title>
  <header>
    <h1>"Sherds {@pair.title()}"</h1>
    if @me.may.has(:withdraw_ruling) { <WithdrawRulingButton history={@history}/> }
    <a class="button" href={report_address(@pair)}>"Report on this pair"</a>
  </header>
  <Case
    history={@history}
    may_rule={@me.may.has(:rule)}
    on.rule={await Server.pairs.rule(@decision.seen, value.verdict, value.reason)}
  />
}

// This view stays while no ruling is in force, so that it notices every change to the record.
view WithdrawRulingButton(history: History) {
  live decision = calls.deciding_on(history.docket)
  live title = history.docket.pair.title()

  <ReasonButton
    label="Withdraw the ruling"
    dialog_label="Withdraw the ruling on {@title}"
    confirm_label="Withdraw it"
    is_offered={history.in_force is not none}
    on.confirm={
      await Server.pairs.withdraw_ruling(@decision.seen, value.reason)
      toasts.show("The ruling on {@title} has been withdrawn.", kind: :success)
    }
  >
    <h2>"Withdraw the ruling on {@title}"</h2>
    if history.in_force is some(position) {
      ruling = history.rulings[position]
      <p class="in-force"><strong>{ruled(ruling.verdict)}</strong> " · {ruling.lead}"</p>
    }
    <p>"The ruling will decide nothing, but stays on record, struck out."</p>
  </ReasonButton>
}
