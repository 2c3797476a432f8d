// A pair's sherds and record, with the form for ruling on it. Its screen and Disputes use this.
import icons { Icon }
import widgets/toasts
import ../../share/fit { Pair, Verdict }
import ../../share/sherd { Note }
import ../../src/pairs { History }
import ./pair_history { Standing, Timeline }
import ./parts { SherdCard }

pub data Choice { verdict: Verdict, reason: Note }

pub view Case(history: History, may_rule: Bool, on.rule: Choice) {
  <div class="columns case">
    <div class="stack">
      <SherdCard sherd={history.low}/>
      <SherdCard sherd={history.high}/>
      <Standing history={history}/>
    </div>
    <div class="stack">
      <Timeline history={history}/>
      if may_rule and not history.reports.is_empty() {
        <RulingForm pair={history.docket.pair} on.rule={await on.rule(value)}/>
      }
    </div>
  </div>
}

view RulingForm(pair: Pair, on.rule: Choice) {
  <form
    class="card"
    aria-label="Rule on {pair.title()}"
    on.submit={
      title = pair.title()
      await on.rule(form)
      form.reset()
      toasts.show("Your ruling on {title} has been saved.", kind: :success)
    }
  >
    // In a textarea, Enter can't press the first button and rule by accident.
    <div>
      <label>"Reason for your ruling (optional)" <textarea name="reason"></textarea></label>
    </div>
    <footer>
      <button name="verdict" value="joins"><Icon name={icons.link}/>"Rule that they join"</button>
      <button name="verdict" value="no_join"><Icon name={icons.ban}/>"Rule that they don't"</button>
    </footer>
  </form>
}
