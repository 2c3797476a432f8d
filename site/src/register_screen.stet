// Where the lead registers new sherds.
import widgets/toasts
import ../../share/sherd { SherdNumber }
import ../../src/sherds
import ./layout { Field, Shell }

view RegisterScreen() at "/register" in Shell {
  live next_number = await Server.sherds.next_number()

  <title>"Register sherds"</title>
  <header>
    <hgroup>
      <h1>"Register sherds"</h1>
      <p>"Give each its number, and the share of a full rim that it carries."</p>
    </hgroup>
    <a class="button ghost" href="/sherds">"See the register"</a>
  </header>
  <div class="columns">
    <div><NewSherdForm next_number={@next_number}/></div>
  </div>
}

view NewSherdForm(next_number: SherdNumber?) {
  // Sherds come by the bag, so these two carry over to the next one.
  var context = ""
  var tray = ""

  <form
    class="card"
    on.submit={
      number = await Server.sherds.register(form)
      form.reset()
      Window.focus("new-rim")
      toasts.show("Sherd {number} is registered.", kind: :success)
    }
  >
    <h2>"One at a time"</h2>
    <div class="field-pair">
      <Field label="Sherd number" name="number" inputmode="numeric" value={next_number} required/>
      <Field
        label="Rim (%)"
        id="new-rim"
        name="rim"
        inputmode="decimal"
        placeholder="0 if it has none"
        required
      />
      <Field label="Found in" name="context" placeholder="Trench or context" value={edit @context}/>
      <Field label="Kept in" name="tray" placeholder="Tray or box" value={edit @tray}/>
    </div>
    <Field label="Description" name="description" placeholder="Fabric, slip, decoration"/>
    <footer><button class="primary">"Register"</button></footer>
  </form>
}
