// Reporting a trial fit. What's known about the pair shows as soon as both numbers are typed, so
// this is also where to check before trying two edges together.
import calls
import widgets/combobox { Combobox }
import widgets/toasts
import ../../share/fit { Finding, Pair }
import ../../share/sherd { SherdNumber }
import ../../share/spelling { number_in }
import ../../src/pairs { History }
import ../../src/sherds { SherdRow }
import ./layout { Shell }
import ./pair_history { Standing, Timeline }
import ./parts { SherdCard, particulars }

table hint(finding: Finding) -> Str {
  :joins      => "The edges lock together."
  :might_join => "It looks likely, but isn't certain."
  :no_join    => "I tried them without success."
}

view ReportScreen(edit first: Text = "", edit second: Text = "") at "/report" in Shell {
  live known = Server.pairs.look_up(number_in(@first), number_in(@second))
  live history = @known?.history

  <title>"Report a fit"</title>
  <header>
    <hgroup>
      <h1>"Report a fit"</h1>
      <p>"Enter both numbers before you try them, to see whether someone already has."</p>
    </hgroup>
  </header>
  <form
    class="report"
    on.submit={
      numbers = (required_number(@first, "first"), required_number(@second, "second"))

      // allow(unchecked-edit): this only adds a report, and replaces nothing.
      status = await Server.pairs.report(numbers.0, numbers.1, form)
      form.reset()
      toasts.show("Saved. The pair is now {status.name}.", kind: :success)
    }
  >
    <div class="pickers">
      <SherdPicker label="First sherd" name="first" text={edit @first}/>
      <SherdPicker label="Second sherd" name="second" text={edit @second}/>
    </div>
    <aside class="known" aria-label="What's known">
      if @history is some(found) {
        <Standing history={found}/>
        <Timeline history={found}/>
      } else {
        <p class="empty">"Choose two sherds to see what's known about them."</p>
      }
    </aside>
    <FindingFields history={@history}/>
  </form>
}

// The form could read the field itself, but then might save a pair that wasn't looked up.
fn required_number(text: Str, field: Literal) -> SherdNumber {
  number_in(text) else fail calls.invalid("Enter a sherd number from 1 to 999,999.", field: field)
}

view SherdPicker(label: Str, name: HtmlName, edit text: Text) {
  live matches = Server.sherds.search(@text)
  live chosen = (@matches else []).first_where(it => it.number == number_in(@text))

  <div>
    <label for={name}>{label}</label>
    <Combobox
      id={name}
      name={name}
      placeholder="Number, or a word to search for"
      required
      text={@text}
      options={@matches else []}
      no_options={if @matches is none { "" } else { "No such sherd is registered." }}
      on.input={@text = value}
      on.pick={@text = "{value.number}"}
    >
      view row(sherd) {
        <span class="match">
          <b>"{sherd.number}"</b> " {sherd.description} " <small>{particulars(sherd)}</small>
        </span>
      }
    </Combobox>
    if @chosen is some(sherd) { <SherdCard sherd={sherd}/> }
  </div>
}

view FindingFields(history: History?) {
  var picked: Finding? = none

  <div class="stack findings">
    <fieldset name="finding">
      <legend>"What did you find?"</legend>
      for finding in Finding.all {
        <label class="choice">
          <input
            type="radio"
            name="finding"
            value={finding.name}
            aria-label={finding.label}
            required
            on.change={@picked = finding}
            on.reset={@picked = none}
          />
          <span><b>{finding.label}</b> <small>{hint(finding)}</small></span>
        </label>
      }
    </fieldset>
    if history is some(known) and would_dispute(known, @picked) {
      <p class="alert warning">
        "This contradicts an earlier report, so the pair will be disputed until the lead rules. Check the numbers first."
      </p>
    }
    <div>
      <label>
        "Note (optional)"
        <textarea name="note" placeholder="Which edges, and how well they met"></textarea>
      </label>
    </div>
    <div><button class="primary">"Save report"</button></div>
  </div>
}

fn would_dispute(history: History, finding: Finding?) -> Bool {
  history.in_force is none
    and (history.status, finding) is (:joined, some(:no_join)) | (:failed, some(:joins))
}
